// A button that dials a number. It draws nothing if no number has been given.
import icons { Icon }

pub view CallLink(phone: Str, children: view()) {
  if address(phone) is some(href) {
    <a class="button" href={href}><Icon name={icons.phone}/>children()</a>
  }
}

// The plus sign is written out, since one in a hole would be escaped.
fn address(phone: Str) -> Href? {
  digits = phone.bytes.filter(byte => byte.is_digit()).utf8_lossy()
  if digits.is_empty() { return none }
  if phone.has('+') { "tel:+{digits}" } else { "tel:{digits}" }
}
