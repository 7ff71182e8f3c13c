// A phone as it was typed, so that it can always be dialed by hand, with a button if it's plainly
// one number. It draws nothing if no number has been given.
import icons { Icon }

// No one number is longer than this, even with its country's code.
const max_digits = 15

// Without a `label`, the button shows the number.
pub view CallLink(phone: Str, label: Text? = none) {
  if phone.is_blank() { return }

  <span class="row">
    if phone.bytes.count(byte => byte.is_digit()) <= max_digits and Href.tel(phone) is some(href) {
      <a class="button" href={href}>
        <Icon name={icons.phone}/>
        if label is some(words) { {words} } else { <bdi>{phone}</bdi> }
      </a>
      if label is not none { <bdi>{phone}</bdi> }
    } else {
      <Icon name={icons.phone}/>
      <span>
        if label is some(words) { "{words}: " }
        <bdi>{phone}</bdi>
      </span>
    }
  </span>
}
