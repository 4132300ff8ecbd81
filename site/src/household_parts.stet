// How a household is shown, wherever it appears.
import icons { Icon }
import ../../share/phones
import ../../src/standing { Search }
import ../../src/tags { HouseholdTag }

// Each of these has its words, and the class that colors its badge.
pub table search_badge(search: Search) -> (Str, Literal) {
  :considering(_) => ("Considering", "warning")
  :waiting        => ("Waiting", "primary")
  :in_no_line     => ("In no line", "")
  :withdrawn      => ("Withdrawn", "")
  :adopted(_)     => ("Adopted", "success")
}

pub view HouseholdLink(household: HouseholdTag) {
  <a class="name" href="/households/{household.id}">{household.name}</a>
}

pub view PhoneLink(phone: Str) {
  if link_to(phone) is some(link) {
    <a class="phone" href={link}><Icon name={icons.phone}/>{phone}</a>
  } else {
    <PhoneText phone={phone}/>
  }
}

// An earlier release may have saved a Phone that isn't one full number.
const warning = "Check this number"

pub view PhoneText(phone: Str) {
  <span class="phone">
    {phone}
    if phones.parse(phone) is none { <span class="badge warning">{warning}</span> }
  </span>
}

// For where there can't be a badge.
pub fn phone_label(phone: Str) -> Text {
  if phones.parse(phone) is none { "{phone} ({warning})" } else { phone }
}

fn link_to(phone: Str) -> Href? { Href.tel(try phones.parse(phone)?.dialed) }

expect link_to("(555) 010-2233 ext. 4")?.text() == "tel:5550102233"
expect link_to("+1 555 (0)10 2233")?.text() == "tel:+15550102233"
expect link_to("(+44) 20 7946 0958")?.text() == "tel:+442079460958"
expect link_to("cell +1 555 010 2233") is none
