// How share/phones.stet reads and compares numbers, alone and then through the server.
import test_tabs { css }
import server/scenarios { TestClient }
import ../share/phones
import ./account { signed_in }
import ./availability
import ./households { Details, not_one_number }
import ./lines
import ./main { play }
import ./people { invited }
import ./records { Phone }
import ./shelter { Family, add_animal, add_household, edit_household, open_shelter, seen_household }

with scenarios, test_tabs

// ## Reading a number

test "a full number has so many digits, and only certain first ones" {
  for first in 0..=9 {
    for count in 1..=17 {
      digits: Text = "{first}{"5".repeat(count - 1)}"
      (fits_alone, fits_after_plus) = match first {
        0 => (false, false)
        1 => (count == 11, count == 11)
        else => (count == 10, 8 <= count <= 15)
      }

      expect is_number(digits) == fits_alone and is_number("+{digits}") == fits_after_plus
      expect is_number("1 {digits}") == (first >= 2 and count == 10)
      expect is_number("+1 {digits}") == (first >= 2 and count == 10)
      expect is_number("503-555-0141 x{digits}") == (count <= 6)
    }
  }
}

test "a plus comes only first, and an extension only once and last" {
  expect not is_number(each("", "+", "x12", "++15035550141", "1+5035550141", "x12 5035550141"))
  for ending in ["+", " x1 x2", " xx1", " ex1", " xt1", " x+1", " x1a", "\n", " x١"] {
    expect not is_number("503-555-0141{ending}")
  }
}

fn is_number(phone: Str) -> Bool { phones.parse(phone) is not none }

// ## Comparing numbers

fn is_taken(phone: Str, by_phone: Str) -> Bool {
  (phones.parse(phone) else panic("that isn't one full number")).matches(by_phone)
}

test "the tenth digit from the end tells two numbers apart, and the eleventh doesn't" {
  expect not is_taken("503-555-0141", "603-555-0141")
  expect is_taken("1-503-555-0141", "+7-503-555-0141")
}

test "a number that's short, or is written in small groups, keeps all its digits" {
  expect is_taken("+290 55501 x2", "+29055501") and not is_taken("+290 55501", "+390 55501")
  expect is_taken("+33 6 12 34 56 78x2", "+33612345678")
}

test "a zero in parentheses doesn't make a known number new" {
  known = each("+61 412 345 678", "+61 0412 345 678")
  expect is_taken("+61 (0)412 345 678", known) and is_taken(known, "+61 (0)412 345 678")
}

test "free text that was saved keeps every number whose last ten digits it has in a row" {
  saved = "after 5pm: 503-555-0141 x12 or 971/555-0100"
  for phone in ["+1 503 555 0141", "503-555-0141 x13", "971-555-0100", "550-355-5014"] {
    expect is_taken(phone, saved)
  }

  expect not is_taken("503-555-0100", saved) and not is_taken("503-555-0141", "555-0141")
  expect not is_taken("503-555-0143", "503-555-0142 away until 2027-02-01")
}

test "a zero in parentheses doesn't make a number that's in saved free text new" {
  expect is_taken("+33 (0)1 23 45 67 89", "+33 1 23 45 67 89 evenings")
  expect is_taken("+33 1 23 45 67 89", "+33 ( 0 ) 1 23 45 67 89 evenings")
}

table Spelling  | text: Str                | dialed: Str {
  american      | "(503)5550141x12"        | "5035550141"
  american_zero | "+1555(0)102233"         | "+15550102233"
  french        | "+33123456789"           | "+33123456789"
  french_zero   | "+33(0)123456789"        | "+33123456789"
  british_zero  | "(+44)(0)2079460958ext7" | "+442079460958"
  italian       | "+39(06)69821234"        | "+390669821234"
}

table Gap            | text: Str {
  space              | " "
  hyphen             | "-"
  dot                | "."
  unbreakable_space  | "\u{a0}"
  narrow_space       | "\u{202f}"
  typeset_hyphen     | "\u{2010}"
  unbreakable_hyphen | "\u{2011}"
}

// Puts each of `gaps` before a character, and starts again when they run out.
fn Spelling.spread(self, gaps: [List<Gap>]) -> Text {
  var phone = ""
  for i in 0..@text.size {
    if not gaps.is_empty() { phone.add(gaps[i % gaps.size].map(gap => gap.text).join("")) }
    phone.add(@text[i..i + 1])
  }

  phone
}

test "spaces, hyphens and dots change no number, wherever they are" (
  spelling: Spelling,
  gaps: List<List<Gap>>,
) {
  phone = spelling.spread(gaps)
  number = phones.parse(phone) else panic("that's one full number")
  expect number.dialed == spelling.dialed and number == phones.parse(spelling.text)
  for other in Spelling.all {
    is_same = other.dialed == spelling.dialed
    expect number.matches(other.text) == is_same
      and phones.parse(other.text)?.matches(phone) == is_same
  }
}

test "a number in free text is known, with or without its (0)" (
  spelling: Spelling,
  gaps: List<List<Gap>>,
) {
  saved: Text = "home {spelling.spread(gaps)} evenings"
  for other in Spelling.all {
    expect phones.parse(other.text)?.matches(saved) == (other.dialed == spelling.dialed)
  }
}

// ## Entering and dialing them

test "a household can't be entered twice, however its number is written" {
  play(() => {
    (sam, _) = invited("sam")
    id = add_household(sam, "Alvarez", "(503) 555-0141")
    expect add_household(sam, "Ngozi", "+1 503.555.0141") fails e
      and e.message == "Alvarez has already been entered with this number."

    edit_household(sam, id, Details { name: "Ngozi", phone: "(503) 555-0141" })
    expect sam.send(Server.households.list()).map(file => file.details.name) == ["Ngozi"]
  })
}

test "punctuation, a country code or an extension doesn't make a known number new" {
  play(() => {
    staff = signed_in("admin")
    _ = add_household(staff, "Alvarez", "(503) 555-0141")
    for again in ["503.555.0141", "1-503-555-0141", "+1 503 555 0141", "5035550141 Ext. 12"] {
      expect add_household(staff, "Ngozi", Phone(again)) fails e
        and e.message == "Alvarez has already been entered with this number."
    }

    _ = add_household(staff, "Brooks", "503-555-0142 x12")
    _ = add_household(staff, "Chen", "503-555-0142 x13")
    expect add_household(staff, "Diaz", "503-555-0142") fails e
      and e.message == "Brooks has already been entered with this number."
  })
}

test "a Phone that isn't one full number adds no household, and no line grows" {
  play(() => {
    staff = signed_in("admin")
    biscuit = add_animal(staff, "Biscuit")
    alvarez = Details { name: "Alvarez", phone: "(503) 555-0141" }
    _ = staff.send(Server.households.add(alvarez, [biscuit]))
    refused: List<Phone> = [
      "(503) 555-0141 9-5",
      "555-0141",
      "503-555-0143 away until 2027-02-01",
      "503-555-0141 / 503-555-0142",
      "0412 345 678",
      "+1 503 555 0141 95",
      "503-555-0141 x",
    ]

    for phone in refused {
      expect staff.send(Server.households.add(Details { ..alvarez, phone }, [biscuit])) fails e
        and e.message == not_one_number
    }

    expect staff.send(Server.households.list()).size == 1
    expect staff.send(Server.lines.for_animal(biscuit)).size == 1
  })
}

test "an edit can't give a household another's number, until that one has given it up" {
  play(() => {
    shelter = open_shelter()
    (staff, brooks) = (shelter.supervisor, shelter.household(:brooks))

    // One of these was entered before Brooks, and the other after.
    for (phone, owner) in [("503.555.0101", "Alvarez"), ("(503) 555 0103", "Chen")] {
      expect edit_household(staff, brooks, Details { name: "Edited", phone: Phone(phone) }) fails e
        and e.message == "{owner} has already been entered with this number."
      expect staff.send(Server.households.file(brooks)).details == Family.brooks.details()
    }

    edit_household(staff, shelter.household(:alvarez), Details {
      name: "Edited",
      phone: "503-555-0199",
    })

    edit_household(staff, brooks, Details { name: "Edited", phone: "503-555-0101" })
    expect staff.send(Server.households.list()).map(file => file.details.phone)
      == ["503-555-0199", "503-555-0101", "503-555-0103"]
  })
}

test "a household that has adopted or withdrawn keeps its number" {
  play(() => {
    shelter = open_shelter()
    (staff, brooks) = (shelter.supervisor, shelter.household(:brooks))
    shelter.offer(:biscuit, :alvarez)
    shelter.adopt(:biscuit)
    staff.send(
      Server.availability.withdraw(seen_household(staff, shelter.household(:chen)), "Moving house")
    )
    phones: List<Phone> = ["503-555-0101", "503-555-0103"]
    for phone in phones {
      expect add_household(staff, "Diaz", phone) fails e and e.message.contains("already been")
      expect edit_household(staff, brooks, Details { name: "Edited", phone }) fails e
        and e.message.contains("already been")
    }
  })
}

test "spaces, hyphens and dots inside (0) don't let a number in twice" {
  play(() => {
    phone = Phone("+33 {each("(0)", "( 0 )", "(0 )", "(-0-)", "(\u{a0}0\u{a0})")} 1 23 45 67 89")
    shelter = open_shelter()
    _ = add_household(shelter.supervisor, "Dupont", "+33 1 23 45 67 89")
    tab = shelter.supervisor.open_tab("/households")
    for (opens, button) in [("Add a household", "Add household"), ("Edit", "Save")] {
      if opens == "Edit" { tab.click("Chen") }
      tab.click(opens)
      tab.type("Name", "Martin")
      tab.type("Phone", phone)
      tab.click(button)
      expect tab.texts(css(".pair > div:first-child .field-error"))
        == ["Dupont has already been entered with this number."]
      tab.click("Cancel")
    }

    expect shelter.supervisor.send(Server.households.list()).map(file => file.details.name)
      == ["Alvarez", "Brooks", "Chen", "Dupont"]
  })
}

test "a household's link dials its number, and nothing else" {
  play(() => {
    (phone, link) = each(
      ("+1 503-555-0141", "tel:+15035550141"),
      ("+44 (0)20 7946 0958", "tel:+442079460958"),
      ("+44 ( 0 ) 20 7946 0958", "tel:+442079460958"),
      ("+61 412 345 678", "tel:+61412345678"),
      ("503-555-0141 x12", "tel:5035550141"),
    )

    staff = signed_in("admin")
    tab = staff.open_tab("/households/{add_household(staff, "Alvarez", Phone(phone))}")
    expect tab.attribute(css("a.phone"), "href") == link and tab.texts(css("a.phone")) == [phone]
  })
}

// ## Drawn entries
// These draw what staff might type in a Phone field, from parts whose meaning is known.

table Line | country: Str | area: Str | last_four: Str {
  home     | "1"          | "503"     | "0141"
  neighbor | "1"          | "503"     | "0142"
  far_away | "1"          | "603"     | "0141"
  office   | "1"          | "212"     | "0199"
  abroad   | "61"         | "41"      | "0141"
}

type Style = dashes | bare | dots | brackets | scattered | unbreakable
type Prefix = without | one | plus | bracketed_plus

// Two extensions of one switchboard reach different people.
table Extension | text: Str    | digits: Str {
  without       | ""           | ""
  tight         | "x12"        | "12"
  short         | " Ext. 12"   | "12"
  bracketed     | " (X 7)"     | "7"
  long          | "EXT123-456" | "123456"
}

data Drawn { line: Line, prefix: Prefix, style: Style, extension: Extension }

// With any of these around it, a number is no longer just one full number.
table Flaw     | opening: Str | remark: Str {
  label        | "cell:"      | ""
  hour_first   | "after 5pm " | ""
  ordinal      | "No. 2: "    | ""
  zero         | "0"          | ""
  unseen_marks | "\u{202a}"   | "\u{202c}"
  owner        | ""           | " (José's)"
  hour         | ""           | " after 5"
  hours        | ""           | " 9am-5pm"
  shifts       | ""           | " 10:00-12:00, 14:00-17:00"
  date         | ""           | " 2027-02-01"
  after_word   | ""           | " or 971-555-0100"
  after_slash  | ""           | "/971-555-0100"
  after_comma  | ""           | ", 971-555-0100"
  after_and    | ""           | " & 971-555-0100"
  after_space  | ""           | " 971-555-0100"
  hash         | ""           | " #7"
  spelled_out  | ""           | " extension 7"
  unfinished   | ""           | " x"
}

data Entry { number: Drawn, flaw: Flaw? }

// A step enters a household, unless it `edits` one that there is.
data Step { entry: Entry, edits: Position? }
type Position = Int where 0 <= it < 3
type Steps = List<Step> where it.size <= 12

fn Drawn.country_code(self) -> Text {
  match @prefix {
    :without if @line is not :abroad => ""
    :one if @line is not :abroad => "1"
    else => "+{@line.country}"
  }
}

fn Drawn.phone(self) -> Phone {
  (code, area, last_four) = (@country_code(), @line.area, @line.last_four)
  prefix: Text = if @prefix is :bracketed_plus { "({code})" } else { code }
  number: Text = match @style {
    :dashes => "{area}-555-{last_four}"
    :bare => "{area}555{last_four}"
    :dots => ".{area}.555.{last_four}"
    :brackets => " ({area}) 555-{last_four}"
    :scattered => " {area}5 5-5({last_four[..2]}) {last_four[2..]}. "
    :unbreakable => "{area}\u{a0}555\u{2011}{last_four}"
  }

  Phone("{prefix}{number}{@extension.text}")
}

fn Entry.phone(self) -> Phone {
  flaw = @flaw else return @number.phone()
  Phone("{flaw.opening}{@number.phone()}{flaw.remark}")
}

fn reach_same_people(one: Drawn, other: Drawn) -> Bool {
  one.line == other.line
    and (one.extension is :without
      or other.extension is :without
      or one.extension.digits == other.extension.digits)
}

fn save(staff: TestClient, position: Int, phone: Phone) {
  details = Details { name: "No. {position}", phone }
  if staff.send(Server.households.list()).get(position) is some(file) {
    edit_household(staff, file.id, details)
  } else {
    _ = staff.send(Server.households.add(details, []))
  }
}

test "a Phone is saved just when it's one full number that nobody else has" (steps: Steps) {
  play(() => {
    staff = signed_in("admin")
    var known = Map<Int, Drawn>()
    for step in steps {
      (entry, position) = (step.entry, min(step.edits else known.size, known.size))
      owner = known.keys()
        .first_where(other => other != position and reach_same_people(entry.number, known[other]))
      if entry.flaw is not none {
        expect save(staff, position, entry.phone()) fails e and e.message == not_one_number
      } else if owner is some(other) {
        expect save(staff, position, entry.phone()) fails e
          and e.message == "No. {other} has already been entered with this number."
      } else {
        save(staff, position, entry.phone())
        known[position] = entry.number
      }

      expect staff.send(Server.households.list()).map(file => file.details.phone)
        == known.values().map(number => number.phone())
    }
  })
}

test "every link to a household dials its number, however it was punctuated" (number: Drawn) {
  link: Text = "tel:{number.country_code()}{number.line.area}555{number.line.last_four}"
  play(() => {
    staff = signed_in("admin")
    animal = add_animal(staff, "Biscuit")
    household = add_household(staff, "Abara", number.phone())
    staff.send(Server.lines.join(animal, household))
    screens: List<Text> = ["/", "/animals/{animal}", "/households/{household}"]
    for screen in screens {
      expect staff.open_tab(screen).attribute(css("a.phone"), "href") == link
    }
  })
}
