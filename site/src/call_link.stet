// A button that dials a number. Anything else, such as two numbers or one with an extension, is
// shown as it was typed, to be dialed by hand. It draws nothing if no number has been given.
import icons { Icon }

// Without a `label`, the button shows the number.
pub view CallLink(phone: Str, label: Text? = none) {
  if Href.tel(phone) is some(href) {
    <a class="button" href={href}><Icon name={icons.phone}/>{label else phone}</a>
  } else if not phone.is_blank() {
    <span class="row">
      <Icon name={icons.phone}/>
      <span>
        if label is some(words) { "{words}: " }
        <bdi>{phone}</bdi>
      </span>
    </span>
  }
}
