// A button that dials a number. It draws nothing if no number has been given.
import icons { Icon }

pub view CallLink(phone: Str, children: view()) {
  live digits = phone.bytes.filter(byte => byte.is_digit() or byte == '+').utf8_lossy()

  if not @digits.is_empty() {
    <a class="button" href="tel:{@digits}"><Icon name={icons.phone}/>children()</a>
  }
}
