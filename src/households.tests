import tasks
import test_tabs { css }
import server/saved_state
import server/scenarios { TestClient }
import ./account { signed_in }
import ./availability
import ./main { play }
import ./people { invited }
import ./roles { Role }
import ./shelter { add_animal, add_household, open_shelter, seen_household }
import ./lines

with scenarios, test_tabs

test "a household needs a number to call, which staff can correct" {
  play(() => {
    tab = invited("sam").0.open_tab("/households")
    tab.click("Add a household")
    tab.type("Name", "Abara")
    tab.type("Phone", "ask Sam")
    tab.click("Add household")
    expect tab.is_visible("Enter a phone number that a counselor can call.")
    tab.type("Phone", "503-555-0101")
    tab.click("Add household")

    tab.click("Edit")
    tab.type("Phone", "503-555-0199")
    tab.click("Save")
    expect tab.attribute(css("a.phone"), "href") == "tel:5035550199"
    tab.click("Households")
    expect tab.texts(css("td .name, td small")) == ["Abara", "503-555-0199"]
  })
}

test "a click beside a form doesn't lose what was typed in it, and Escape still cancels" {
  set_time_limit(2m)
  play(() => {
    tab = signed_in("admin").open_tab("/households")
    tab.click("Add a household")
    tab.type("Name", "Abara")
    tab.point_at(css("dialog"), -40.0, 40.0)
    tab.pointer_down()
    tab.pointer_up()
    expect tab.is_visible("New household") and tab.value("Name") == "Abara"
    tab.press("escape")
    expect not tab.is_visible("New household")
  })
}

test "a household's link dials its first number, and nothing else" {
  play(() => {
    (phone, link) = each(
      ("+1 503-555-0141", "tel:+15035550141"),
      ("+44 (0)20 7946 0958", "tel:+442079460958"),
      ("503-555-0141 / 555-0199", "tel:5035550141"),
      ("after 5pm: 503-555-0141", "tel:5035550141"),
    )

    staff = signed_in("admin")
    tab = staff.open_tab("/households/{add_household(staff, "Abara", Phone(phone))}")
    expect tab.attribute(css("a.phone"), "href") == link
  })
}

test "the table and each file say what a household is waiting for" {
  play(() => {
    shelter = open_shelter()
    shelter.offer(shelter.mochi, shelter.abara)
    _ = add_household(shelter.supervisor, "Diaz")
    tab = shelter.supervisor.open_tab("/households")
    expect tab.texts(css("td .badge")) == ["Considering Mochi", "Waiting", "Waiting", "In no line"]
    tab.click("Abara")
    expect tab.texts(css(".line small")) == ["No. 1 of 3", "No. 1 of 3"]
    expect tab.texts(css(".line .name, .line .badge"))
      == ["Biscuit", "Considering Mochi", "Mochi", "Has the hold"]

    tab.click("Adopt Mochi")
    tab.click("Record the adoption")
    tab.click("Households")
    expect tab.texts(css("td .name, td.wrap")) == ["Berg", "Biscuit", "Chen", "Biscuit", "Diaz", ""]
    tab.click("No longer looking")
    expect tab.texts(css("td .name, td .badge")) == ["Abara", "Adopted Mochi"]
  })
}

test "a household can't be entered twice, however its number is written" {
  play(() => {
    (sam, _) = invited("sam")
    id = add_household(sam, "Abara", "(503) 555-0141")
    expect add_household(sam, "Ngozi", "+1 503.555.0141") fails e
      and e.message == "Abara has already been entered with this number."

    saved = sam.send(Server.households.file(id)).details
    _ = sam.send(Server.households.update(id, Edit.of(saved, Details { ..saved, name: "Ngozi" })))
    expect sam.send(Server.households.list()).map(file => file.details.name) == ["Ngozi"]
  })
}

test "a remark, an extension or a second number doesn't make a known number new" {
  play(() => {
    staff = signed_in("admin")
    _ = add_household(staff, "Abara", "503-555-0141")
    again: Phone = each("503-555-0141 after 5pm", "503-555-0141 x12", "503-555-0141 / 555-0199")
    expect add_household(staff, "Ngozi", again) fails e
      and e.message == "Abara has already been entered with this number."
  })
}

pub const not_one_number = "Enter one full number, such as 503-555-0141 x12 or +61 412 345 678. Remarks and second numbers belong in the notes."

test "a Phone that isn't one full number adds no household, and no line grows" {
  play(() => {
    staff = signed_in("admin")
    biscuit = add_animal(staff, "Biscuit")
    alvarez = Details { name: "Alvarez", phone: "(503) 555-0141" }
    _ = staff.send(Server.households.add(alvarez, [biscuit]))
    refused: List<Phone> = [
      "(503) 555-0141 9-5",
      "555-0141",
      "503-555-0143 away until 2027-02-01",
      "503-555-0141 / 503-555-0142",
      "0412 345 678",
      "+1 503 555 0141 95",
      "503-555-0141 x",
    ]

    for phone in refused {
      expect staff.send(Server.households.add(Details { ..alvarez, phone }, [biscuit])) fails e
        and e.message == not_one_number
    }

    expect staff.send(Server.households.list()).size == 1
    expect staff.send(Server.lines.for_animal(biscuit)).size == 1
  })
}

fn change_phone(staff: TestClient, id: HouseholdId, phone: Phone) {
  saved = staff.send(Server.households.file(id)).details
  _ = staff.send(Server.households.update(id, Edit.of(saved, Details { name: "Edited", phone })))
}

test "an edit can't give a household another's number, until that one has given it up" {
  play(() => {
    shelter = open_shelter()
    staff = shelter.supervisor

    // One of these was entered before Berg, and the other after.
    for (phone, owner) in [("503.555.0101", "Abara"), ("(503) 555 0103", "Chen")] {
      expect change_phone(staff, shelter.berg, Phone(phone)) fails e
        and e.message == "{owner} has already been entered with this number."
      expect staff.send(Server.households.file(shelter.berg)).details
        == Details { name: "Berg", phone: "503-555-0102" }
    }

    change_phone(staff, shelter.abara, "503-555-0199")
    change_phone(staff, shelter.berg, "503-555-0101")
    expect staff.send(Server.households.list()).map(file => file.details.phone)
      == ["503-555-0199", "503-555-0101", "503-555-0103"]
  })
}

test "a household that has adopted or withdrawn keeps its number" {
  play(() => {
    shelter = open_shelter()
    staff = shelter.supervisor
    shelter.offer(shelter.biscuit, shelter.abara)
    shelter.adopt(shelter.biscuit)
    staff.send(Server.availability.withdraw(seen_household(staff, shelter.chen), "Moving house"))
    phones: List<Phone> = ["503-555-0101", "503-555-0103"]
    for phone in phones {
      expect add_household(staff, "Diaz", phone) fails e and e.message.contains("already been")
      expect change_phone(staff, shelter.berg, phone) fails e and e.message.contains("already been")
    }
  })
}

test "when several people enter one household at once, it's entered once" {
  play(() => {
    (staff, details) = (signed_in("admin"), Details { name: "Abara", phone: "503-555-0101" })
    replies = simulate(only: [], () => {
      tasks.map_index(3, _ => staff.post_call(Server.households.add(details, [])))
    })

    expect replies.map(reply => reply.status()).sorted() == [200, 400, 400]
    expect staff.send(Server.households.list()).size == 1
  })
}

fn are_same(one: Str, other: Str) -> Bool {
  phones.numbers_in(one)[0].is_same_as(phones.numbers_in(other)[0])
}

test "the tenth digit from the end tells two numbers apart, and the eleventh doesn't" {
  expect not are_same("503-555-0141", "603-555-0141")
  expect are_same("1-503-555-0141", "0-503-555-0141")
}

test "a number that's short, or is written in small groups, keeps all its digits" {
  expect are_same("# 503 555 0141", "5035550141")
  expect are_same("55501 x2", "55501") and not are_same("55501", "55502")
  expect are_same("06 12 34 56 78x2", "0612345678") and are_same("06 12 34 56 78 Sam", "0612345678")
}

test "an hour isn't part of the extension before it" {
  expect are_same("555-0199, extension 7 9am-5pm", "555-0199 x7")
  expect phones.numbers_in("503-555-0142x12 (9-5)/503/555-0141").map(it => it.main)
    == ["5035550142", "5035550141"]
}

test "a space ends a number that has all ten digits in one word" {
  for rest in ["9-5", "503-555-0199"] { expect are_same("+1 503-555-0141 {rest}", "5035550141") }
}

test "whatever the field accepts has a number in it" (parts: [Text; 5]) {
  expect not phones.numbers_in(parts.map(part => "{part}5").join("")).is_empty()
}

test "a household that was saved with another's number can still be corrected" {
  var db = State {}
  for id in ["abara", "ngozi"] {
    db.households.put(HouseholdId(id), Household { name: "Someone", entered: Moment.epoch() })
    db.contacts.put(HouseholdId(id), Private(id, Contact { phone: "503-555-0101" }))
  }

  var tx = saved_state.fake_tx("sam", Moment.epoch(), Role.staff.rank())
  saved = Details { name: "Someone", phone: "503-555-0101" }
  noting = Edit.of(saved, Details { ..saved, notes: "Entered twice" })
  expect update(edit db, edit tx, "ngozi", noting).notes == "Entered twice"
}
