// How a household is shown, wherever it appears.
import icons { Icon }
import ../../src/standing { Search }
import ../../src/tags { HouseholdTag }

// Each of these has its words, and the class that colors its badge.
pub table search_badge(search: Search) -> (Str, Literal) {
  :considering(_) => ("Considering", "warning")
  :waiting        => ("Waiting", "primary")
  :in_no_line     => ("In no line", "")
  :withdrawn      => ("Withdrawn", "")
  :adopted(_)     => ("Adopted", "success")
}

pub view HouseholdLink(household: HouseholdTag) {
  <a class="name" href="/households/{household.id}">{household.name}</a>
}

pub view PhoneLink(phone: Str) {
  <a class="phone" href="tel:{dialed(phone)}"><Icon name={icons.phone}/>{phone}</a>
}

// The digits to dial. They stop before an extension or a remark, which would make a wrong number.
fn dialed(phone: Str) -> Text {
  var digits = ""
  for c in phone.chars {
    match c {
      '0'..='9' | '+' => digits.push_char(c)
      'a'..='z' | 'A'..='Z' | ',' | ';' | '#' if not digits.is_empty() => break
      else => {}
    }
  }

  digits
}

expect dialed("(555) 010-2233 ext. 4") == "5550102233"
expect dialed("cell +1 555 010 2233") == "+15550102233"
