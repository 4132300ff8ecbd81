// Draws what staff might type in a Phone field, from parts whose meaning is known.
import test_tabs { css }
import server/scenarios { TestClient }
import ../share/phones
import ./account { signed_in }
import ./households { Details, not_one_number }
import ./lines
import ./main { play }
import ./records { Phone }
import ./shelter { add_animal, add_household, edit_household }

with scenarios, test_tabs

table Line | country: Str | area: Str | last_four: Str {
  home     | "1"          | "503"     | "0141"
  neighbor | "1"          | "503"     | "0142"
  far_away | "1"          | "603"     | "0141"
  office   | "1"          | "212"     | "0199"
  abroad   | "61"         | "41"      | "0141"
}

type Style = dashes | bare | dots | brackets | scattered | unbreakable
type Prefix = without | one | plus | bracketed_plus

// Two extensions of one switchboard reach different people.
table Extension | text: Str    | digits: Str {
  without       | ""           | ""
  tight         | "x12"        | "12"
  short         | " Ext. 12"   | "12"
  bracketed     | " (X 7)"     | "7"
  long          | "EXT123-456" | "123456"
}

data Drawn { line: Line, prefix: Prefix, style: Style, extension: Extension }

// With any of these around it, a number is no longer just one full number.
table Flaw     | opening: Str | remark: Str {
  label        | "cell:"      | ""
  hour_first   | "after 5pm " | ""
  ordinal      | "No. 2: "    | ""
  zero         | "0"          | ""
  unseen_marks | "\u{202a}"   | "\u{202c}"
  owner        | ""           | " (José's)"
  hour         | ""           | " after 5"
  hours        | ""           | " 9am-5pm"
  shifts       | ""           | " 10:00-12:00, 14:00-17:00"
  date         | ""           | " 2027-02-01"
  after_word   | ""           | " or 971-555-0100"
  after_slash  | ""           | "/971-555-0100"
  after_comma  | ""           | ", 971-555-0100"
  after_and    | ""           | " & 971-555-0100"
  after_space  | ""           | " 971-555-0100"
  hash         | ""           | " #7"
  spelled_out  | ""           | " extension 7"
  unfinished   | ""           | " x"
}

data Entry { number: Drawn, flaw: Flaw? }

// A step enters a household, unless it `edits` one that there is.
data Step { entry: Entry, edits: Position? }
type Position = Int where 0 <= it < 3
type Steps = List<Step> where it.size <= 12

fn Drawn.country_code(self) -> Text {
  match @prefix {
    :without if @line is not :abroad => ""
    :one if @line is not :abroad => "1"
    else => "+{@line.country}"
  }
}

fn Drawn.phone(self) -> Phone {
  (code, area, last_four) = (@country_code(), @line.area, @line.last_four)
  prefix: Text = if @prefix is :bracketed_plus { "({code})" } else { code }
  number: Text = match @style {
    :dashes => "{area}-555-{last_four}"
    :bare => "{area}555{last_four}"
    :dots => ".{area}.555.{last_four}"
    :brackets => " ({area}) 555-{last_four}"
    :scattered => " {area}5 5-5({last_four[..2]}) {last_four[2..]}. "
    :unbreakable => "{area}\u{a0}555\u{2011}{last_four}"
  }

  Phone("{prefix}{number}{@extension.text}")
}

fn Entry.phone(self) -> Phone {
  flaw = @flaw else return @number.phone()
  Phone("{flaw.opening}{@number.phone()}{flaw.remark}")
}

fn reach_same_people(one: Drawn, other: Drawn) -> Bool {
  one.line == other.line
    and (one.extension is :without
      or other.extension is :without
      or one.extension.digits == other.extension.digits)
}

fn save(staff: TestClient, position: Int, phone: Phone) {
  details = Details { name: "No. {position}", phone }
  if staff.send(Server.households.list()).get(position) is some(file) {
    edit_household(staff, file.id, details)
  } else {
    _ = staff.send(Server.households.add(details, []))
  }
}

test "a Phone is saved just when it's one full number that nobody else has" (steps: Steps) {
  play(() => {
    staff = signed_in("admin")
    var known = Map<Int, Drawn>()
    for step in steps {
      (entry, position) = (step.entry, min(step.edits else known.size, known.size))
      owner = known.keys()
        .first_where(other => other != position and reach_same_people(entry.number, known[other]))
      if entry.flaw is not none {
        expect save(staff, position, entry.phone()) fails e and e.message == not_one_number
      } else if owner is some(other) {
        expect save(staff, position, entry.phone()) fails e
          and e.message == "No. {other} has already been entered with this number."
      } else {
        save(staff, position, entry.phone())
        known[position] = entry.number
      }

      expect staff.send(Server.households.list()).map(file => file.details.phone)
        == known.values().map(number => number.phone())
    }
  })
}

test "every link to a household dials its number, however it was punctuated" (number: Drawn) {
  link: Text = "tel:{number.country_code()}{number.line.area}555{number.line.last_four}"
  play(() => {
    staff = signed_in("admin")
    animal = add_animal(staff, "Biscuit")
    household = add_household(staff, "Abara", number.phone())
    staff.send(Server.lines.join(animal, household))
    screens: List<Text> = ["/", "/animals/{animal}", "/households/{household}"]
    for screen in screens {
      expect staff.open_tab(screen).attribute(css("a.phone"), "href") == link
    }
  })
}

table Spelling  | text: Str                | dialed: Str {
  american      | "(503)5550141x12"        | "5035550141"
  american_zero | "+1555(0)102233"         | "+15550102233"
  french        | "+33123456789"           | "+33123456789"
  french_zero   | "+33(0)123456789"        | "+33123456789"
  british_zero  | "(+44)(0)2079460958ext7" | "+442079460958"
  italian       | "+39(06)69821234"        | "+390669821234"
}

table Gap            | text: Str {
  space              | " "
  hyphen             | "-"
  dot                | "."
  unbreakable_space  | "\u{a0}"
  narrow_space       | "\u{202f}"
  typeset_hyphen     | "\u{2010}"
  unbreakable_hyphen | "\u{2011}"
}

// Puts each of `gaps` before a character, and starts again when they run out.
fn Spelling.spread(self, gaps: [List<Gap>]) -> Text {
  var phone = ""
  for i in 0..@text.size {
    if not gaps.is_empty() { phone.add(gaps[i % gaps.size].map(gap => gap.text).join("")) }
    phone.add(@text[i..i + 1])
  }

  phone
}

test "spaces, hyphens and dots change no number, wherever they are" (
  spelling: Spelling,
  gaps: List<List<Gap>>,
) {
  phone = spelling.spread(gaps)
  number = phones.parse(phone) else panic("that's one full number")
  expect number.dialed == spelling.dialed and number == phones.parse(spelling.text)
  for other in Spelling.all {
    is_same = other.dialed == spelling.dialed
    expect number.is_in(other.text) == is_same and phones.parse(other.text)?.is_in(phone) == is_same
  }
}

test "a number in free text is known, with or without its (0)" (
  spelling: Spelling,
  gaps: List<List<Gap>>,
) {
  saved: Text = "home {spelling.spread(gaps)} evenings"
  for other in Spelling.all {
    expect phones.parse(other.text)?.is_in(saved) == (other.dialed == spelling.dialed)
  }
}
