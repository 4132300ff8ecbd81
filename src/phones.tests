// Draws what staff might type in a Phone field, from parts whose meaning is known.
import test_tabs { css }
import server/scenarios
import ./account { signed_in }
import ./lines
import ./main { play }
import ./records { Phone }
import ./shelter { add_animal, add_household }

with scenarios, test_tabs

table Line | area: Str | last_four: Str {
  home     | "503"     | "0141"
  neighbor | "503"     | "0142"
  far_away | "603"     | "0141"
  office   | "212"     | "0199"
}

type Style = dashes | bare | dots | brackets | slash | with_country | pasted

// Two extensions of one switchboard reach different people.
table Extension | text: Str       | digits: Str {
  without       | ""              | ""
  tight         | "x12"           | "12"
  short         | " Ext. 12"      | "12"
  hash          | " #7"           | "7"
  long          | ", extension 7" | "7"
}

table Opening | text: Str {
  plain       | ""
  label       | "cell:"
  hour        | "after 5pm "
  ordinal     | "No. 2: "
}

table Remark | text: Str {
  plain      | ""
  label      | " (José's)"
  hour       | " after 5"
  hours      | " 9am-5pm"
  bracketed  | " (9-5)"
  shifts     | " 10:00-12:00, 14:00-17:00"
}

table Divider | text: Str {
  word        | " or "
  slash       | "/"
  comma       | ", "
  ampersand   | " & "
}

data Drawn { line: Line, style: Style, extension: Extension, remark: Remark }
data Entry { opening: Opening, first: Drawn, second: (Divider, Drawn)? }
type Entries = List<Entry> where it.size <= 12

fn Drawn.text(self) -> Text {
  (area, last_four) = (@line.area, @line.last_four)
  number: Text = match @style {
    :dashes => "{area}-555-{last_four}"
    :bare => "{area}555{last_four}"
    :dots => "{area}.555.{last_four}"
    :brackets => "({area}) 555-{last_four}"
    :slash => "{area}/555-{last_four}"
    :with_country => "+1 {area} 555 {last_four}"
    :pasted => "\u{202a}{area}\u{a0}555\u{2011}{last_four}\u{202c}"
  }

  "{number}{@extension.text}{@remark.text}"
}

fn Entry.phone(self) -> Phone? {
  rest: Text = if @second is some((divider, drawn)) { "{divider.text}{drawn.text()}" } else { "" }
  Phone.of("{@opening.text}{@first.text()}{rest}")
}

fn Entry.numbers(self) -> List<Drawn> {
  if @second is some((_, drawn)) { [@first, drawn] } else { [@first] }
}

fn reach_same_people(one: Drawn, other: Drawn) -> Bool {
  one.line == other.line
    and (one.extension is :without
      or other.extension is :without
      or one.extension.digits == other.extension.digits)
}

test "a household is refused just when it has a number that's known" (entries: Entries) {
  play(() => {
    staff = signed_in("admin")
    var known = List<Drawn>()
    for entry in entries {
      phone = entry.phone() else continue  // The field refuses one that's this long.
      if entry.numbers().any(new => known.any(earlier => reach_same_people(new, earlier))) {
        expect add_household(staff, "Again", phone) fails e and e.message.contains("already been")
      } else {
        _ = add_household(staff, "New", phone)
        known.extend(entry.numbers())
      }
    }
  })
}

test "every link to a household dials the first number that was typed" (entry: Entry) {
  phone = entry.phone() else return
  country = if entry.first.style is :with_country { "+1" } else { "" }
  link: Text = "tel:{country}{entry.first.line.area}555{entry.first.line.last_four}"
  play(() => {
    staff = signed_in("admin")
    (animal, household) = (add_animal(staff, "Biscuit"), add_household(staff, "Abara", phone))
    staff.send(Server.lines.join(animal, household))
    screens: List<Text> = ["/", "/animals/{animal}", "/households/{household}"]
    for screen in screens {
      expect staff.open_tab(screen).attribute(css("a.phone"), "href") == link
    }
  })
}
