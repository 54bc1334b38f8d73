// Someone's name, and a link that dials their number.
import ../../share/phone_numbers
import ../../src/phones { Contact }

pub view ContactLine(contact: Contact) {
  {contact.name}
  if contact.phone is some(phone) {
    " "
    if dialing(phone) is some(link) {
      <a class="phone" href={link}>{phone}</a>
    } else {
      <span class="phone">{phone}</span>
    }
  }
}

// A plus sign has to be written in the address itself, or it would be escaped.
fn dialing(phone: Str) -> Href? {
  number = try phone_numbers.dialed(phone)
  link: Href = if number.strip_prefix("+") is some(digits) {
    "tel:+{digits}"
  } else {
    "tel:{number}"
  }

  link
}
