import tasks
import test_tabs { BrowserTab, css }
import server/saved_state
import server/scenarios
import ./account { signed_in }
import ./availability
import ./main { play }
import ./people { invited }
import ./roles { Role }
import ./shelter { Family, add_animal, add_household, edit_household, open_shelter, seen_household }
import ./lines

with scenarios, test_tabs

pub const not_one_number = "Enter one full number, such as 503-555-0141 x12 or +61 412 345 678. Remarks and second numbers belong in the notes."

fn expect_refused_at_field(tab: BrowserTab, phone: Str, button: Str) {
  tab.type("Phone", phone)
  tab.type("Email", "alvarez@example.com")
  tab.click(button)
  expect tab.has_text(css(".pair > div:first-child"), not_one_number)
  expect ["Name", "Phone", "Email"].map(label => tab.value(label))
    == ["Alvarez", phone, "alvarez@example.com"]
}

test "a household needs a number to call, which staff can correct" {
  play(() => {
    mistake = each("ask Sam", "(503) 555-0141 9-5")
    tab = invited("sam").0.open_tab("/households")
    tab.click("Add a household")
    tab.type("Name", "Alvarez")
    expect_refused_at_field(tab, mistake, "Add household")
    tab.type("Phone", "503-555-0101")
    tab.click("Add household")

    tab.click("Edit")
    expect_refused_at_field(tab, mistake, "Save")
    tab.type("Phone", "503-555-0199")
    tab.click("Save")
    expect tab.attribute(css("a.phone"), "href") == "tel:5035550199"
    tab.click("Households")
    expect tab.texts(css("td .name, td small")) == ["Alvarez", "503-555-0199"]
  })
}

test "a click beside a form doesn't lose what was typed in it, and Escape still cancels" {
  set_time_limit(2m)
  play(() => {
    tab = signed_in("admin").open_tab("/households")
    tab.click("Add a household")
    tab.type("Name", "Alvarez")
    tab.point_at(css("dialog"), -40.0, 40.0)
    tab.pointer_down()
    tab.pointer_up()
    expect tab.is_visible("New household") and tab.value("Name") == "Alvarez"
    tab.press("escape")
    expect not tab.is_visible("New household")
  })
}

test "a household's link dials its number, and nothing else" {
  play(() => {
    (phone, link) = each(
      ("+1 503-555-0141", "tel:+15035550141"),
      ("+44 (0)20 7946 0958", "tel:+442079460958"),
      ("+44 ( 0 ) 20 7946 0958", "tel:+442079460958"),
      ("+61 412 345 678", "tel:+61412345678"),
      ("503-555-0141 x12", "tel:5035550141"),
    )

    staff = signed_in("admin")
    tab = staff.open_tab("/households/{add_household(staff, "Alvarez", Phone(phone))}")
    expect tab.attribute(css("a.phone"), "href") == link and tab.texts(css("a.phone")) == [phone]
  })
}

test "the table and each file say what a household is waiting for" {
  play(() => {
    shelter = open_shelter()
    shelter.offer(:mochi, :alvarez)
    _ = add_household(shelter.supervisor, "Diaz")
    tab = shelter.supervisor.open_tab("/households")
    expect tab.texts(css("td .badge")) == ["Considering Mochi", "Waiting", "Waiting", "In no line"]
    tab.click("Alvarez")
    expect tab.texts(css(".line small")) == ["No. 1 of 3", "No. 1 of 3"]
    expect tab.texts(css(".line .name, .line .badge"))
      == ["Biscuit", "Considering Mochi", "Mochi", "Has the hold"]

    tab.click("Adopt Mochi")
    tab.click("Record the adoption")
    tab.click("Households")
    expect tab.texts(css("td .name, td.wrap"))
      == ["Brooks", "Biscuit", "Chen", "Biscuit", "Diaz", ""]
    tab.click("No longer looking")
    expect tab.texts(css("td .name, td .badge")) == ["Alvarez", "Adopted Mochi"]
  })
}

test "a household can't be entered twice, however its number is written" {
  play(() => {
    (sam, _) = invited("sam")
    id = add_household(sam, "Alvarez", "(503) 555-0141")
    expect add_household(sam, "Ngozi", "+1 503.555.0141") fails e
      and e.message == "Alvarez has already been entered with this number."

    edit_household(sam, id, Details { name: "Ngozi", phone: "(503) 555-0141" })
    expect sam.send(Server.households.list()).map(file => file.details.name) == ["Ngozi"]
  })
}

test "punctuation, a country code or an extension doesn't make a known number new" {
  play(() => {
    staff = signed_in("admin")
    _ = add_household(staff, "Alvarez", "(503) 555-0141")
    for again in ["503.555.0141", "1-503-555-0141", "+1 503 555 0141", "5035550141 Ext. 12"] {
      expect add_household(staff, "Ngozi", Phone(again)) fails e
        and e.message == "Alvarez has already been entered with this number."
    }

    _ = add_household(staff, "Brooks", "503-555-0142 x12")
    _ = add_household(staff, "Chen", "503-555-0142 x13")
    expect add_household(staff, "Diaz", "503-555-0142") fails e
      and e.message == "Brooks has already been entered with this number."
  })
}

test "a Phone that isn't one full number adds no household, and no line grows" {
  play(() => {
    staff = signed_in("admin")
    biscuit = add_animal(staff, "Biscuit")
    alvarez = Details { name: "Alvarez", phone: "(503) 555-0141" }
    _ = staff.send(Server.households.add(alvarez, [biscuit]))
    refused: List<Phone> = [
      "(503) 555-0141 9-5",
      "555-0141",
      "503-555-0143 away until 2027-02-01",
      "503-555-0141 / 503-555-0142",
      "0412 345 678",
      "+1 503 555 0141 95",
      "503-555-0141 x",
    ]

    for phone in refused {
      expect staff.send(Server.households.add(Details { ..alvarez, phone }, [biscuit])) fails e
        and e.message == not_one_number
    }

    expect staff.send(Server.households.list()).size == 1
    expect staff.send(Server.lines.for_animal(biscuit)).size == 1
  })
}

test "an edit can't give a household another's number, until that one has given it up" {
  play(() => {
    shelter = open_shelter()
    (staff, brooks) = (shelter.supervisor, shelter.household(:brooks))

    // One of these was entered before Brooks, and the other after.
    for (phone, owner) in [("503.555.0101", "Alvarez"), ("(503) 555 0103", "Chen")] {
      expect edit_household(staff, brooks, Details { name: "Edited", phone: Phone(phone) }) fails e
        and e.message == "{owner} has already been entered with this number."
      expect staff.send(Server.households.file(brooks)).details == Family.brooks.details()
    }

    edit_household(staff, shelter.household(:alvarez), Details {
      name: "Edited",
      phone: "503-555-0199",
    })

    edit_household(staff, brooks, Details { name: "Edited", phone: "503-555-0101" })
    expect staff.send(Server.households.list()).map(file => file.details.phone)
      == ["503-555-0199", "503-555-0101", "503-555-0103"]
  })
}

test "a household that has adopted or withdrawn keeps its number" {
  play(() => {
    shelter = open_shelter()
    (staff, brooks) = (shelter.supervisor, shelter.household(:brooks))
    shelter.offer(:biscuit, :alvarez)
    shelter.adopt(:biscuit)
    staff.send(
      Server.availability.withdraw(seen_household(staff, shelter.household(:chen)), "Moving house")
    )
    phones: List<Phone> = ["503-555-0101", "503-555-0103"]
    for phone in phones {
      expect add_household(staff, "Diaz", phone) fails e and e.message.contains("already been")
      expect edit_household(staff, brooks, Details { name: "Edited", phone }) fails e
        and e.message.contains("already been")
    }
  })
}

test "when several people enter one household at once, it's entered once" {
  play(() => {
    (staff, details) = (signed_in("admin"), Details { name: "Alvarez", phone: "503-555-0101" })
    replies = simulate(only: [], () => {
      tasks.map_index(3, _ => staff.post_call(Server.households.add(details, [])))
    })

    expect replies.map(reply => reply.status()).sorted() == [200, 400, 400]
    expect staff.send(Server.households.list()).size == 1
  })
}

test "a full number has so many digits, and only certain first ones" {
  for first in 0..=9 {
    for count in 1..=17 {
      digits: Text = "{first}{"5".repeat(count - 1)}"
      (fits_alone, fits_after_plus) = match first {
        0 => (false, false)
        1 => (count == 11, count == 11)
        else => (count == 10, 8 <= count <= 15)
      }

      expect is_number(digits) == fits_alone and is_number("+{digits}") == fits_after_plus
      expect is_number("1 {digits}") == (first >= 2 and count == 10)
      expect is_number("+1 {digits}") == (first >= 2 and count == 10)
      expect is_number("503-555-0141 x{digits}") == (count <= 6)
    }
  }
}

test "a plus comes only first, and an extension only once and last" {
  expect not is_number(each("", "+", "x12", "++15035550141", "1+5035550141", "x12 5035550141"))
  for ending in ["+", " x1 x2", " xx1", " ex1", " xt1", " x+1", " x1a", "\n", " x١"] {
    expect not is_number("503-555-0141{ending}")
  }
}

fn is_number(phone: Str) -> Bool { phones.parse(phone) is not none }

fn is_taken(phone: Str, by_phone: Str) -> Bool {
  (phones.parse(phone) else panic("that isn't one full number")).is_in(by_phone)
}

test "the tenth digit from the end tells two numbers apart, and the eleventh doesn't" {
  expect not is_taken("503-555-0141", "603-555-0141")
  expect is_taken("1-503-555-0141", "+7-503-555-0141")
}

test "a number that's short, or is written in small groups, keeps all its digits" {
  expect is_taken("+290 55501 x2", "+29055501") and not is_taken("+290 55501", "+390 55501")
  expect is_taken("+33 6 12 34 56 78x2", "+33612345678")
}

test "a zero in parentheses doesn't make a known number new" {
  known = each("+61 412 345 678", "+61 0412 345 678")
  expect is_taken("+61 (0)412 345 678", known) and is_taken(known, "+61 (0)412 345 678")
}

test "spaces, hyphens and dots inside (0) don't let a number in twice" {
  play(() => {
    phone = Phone("+33 {each("(0)", "( 0 )", "(0 )", "(-0-)", "(\u{a0}0\u{a0})")} 1 23 45 67 89")
    shelter = open_shelter()
    _ = add_household(shelter.supervisor, "Dupont", "+33 1 23 45 67 89")
    tab = shelter.supervisor.open_tab("/households")
    for (opens, button) in [("Add a household", "Add household"), ("Edit", "Save")] {
      if opens == "Edit" { tab.click("Chen") }
      tab.click(opens)
      tab.type("Name", "Martin")
      tab.type("Phone", phone)
      tab.click(button)
      expect tab.texts(css(".pair > div:first-child .field-error"))
        == ["Dupont has already been entered with this number."]
      tab.click("Cancel")
    }

    expect shelter.supervisor.send(Server.households.list()).map(file => file.details.name)
      == ["Alvarez", "Brooks", "Chen", "Dupont"]
  })
}

test "free text that was saved keeps every number whose last ten digits it has in a row" {
  saved = "after 5pm: 503-555-0141 x12 or 971/555-0100"
  for phone in ["+1 503 555 0141", "503-555-0141 x13", "971-555-0100", "550-355-5014"] {
    expect is_taken(phone, saved)
  }

  expect not is_taken("503-555-0100", saved) and not is_taken("503-555-0141", "555-0141")
  expect not is_taken("503-555-0143", "503-555-0142 away until 2027-02-01")
}

test "a zero in parentheses doesn't make a number that's in saved free text new" {
  expect is_taken("+33 (0)1 23 45 67 89", "+33 1 23 45 67 89 evenings")
  expect is_taken("+33 1 23 45 67 89", "+33 ( 0 ) 1 23 45 67 89 evenings")
}

test "a household that was saved with another's number can still be corrected" {
  var db = State {}
  for id in ["alvarez", "ngozi"] {
    db.households.put(HouseholdId(id), Household { name: "Someone", entered: Moment.epoch() })
    db.contacts.put(HouseholdId(id), Private(id, Contact { phone: "503-555-0101" }))
  }

  var tx = saved_state.fake_tx("sam", Moment.epoch(), Role.staff.rank())
  saved = Details { name: "Someone", phone: "503-555-0101" }
  noting = Edit.of(saved, Details { ..saved, notes: "Entered twice" })
  expect update(edit db, edit tx, "ngozi", noting).notes == "Entered twice"
}
