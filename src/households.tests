import tasks
import test_tabs { BrowserTab, css }
import server/saved_state
import server/scenarios
import ./account { signed_in }
import ./main { play }
import ./people { invited }
import ./roles { Role }
import ./shelter { add_household, open_shelter }

with scenarios, test_tabs

pub const not_one_number = "Enter one full number, such as 503-555-0141 x12 or +61 412 345 678. Remarks and second numbers belong in the notes."

fn expect_refused_at_field(tab: BrowserTab, phone: Str, button: Str) {
  tab.type("Phone", phone)
  tab.type("Email", "alvarez@example.com")
  tab.click(button)
  expect tab.has_text(css(".pair > div:first-child"), not_one_number)
  expect ["Name", "Phone", "Email"].map(label => tab.value(label))
    == ["Alvarez", phone, "alvarez@example.com"]
}

test "a household needs a number to call, which staff can correct" {
  play(() => {
    mistake = each("ask Sam", "(503) 555-0141 9-5")
    tab = invited("sam").0.open_tab("/households")
    tab.click("Add a household")
    tab.type("Name", "Alvarez")
    expect_refused_at_field(tab, mistake, "Add household")
    tab.type("Phone", "503-555-0101")
    tab.click("Add household")

    tab.click("Edit")
    expect_refused_at_field(tab, mistake, "Save")
    tab.type("Phone", "503-555-0199")
    tab.click("Save")
    expect tab.attribute(css("a.phone"), "href") == "tel:5035550199"
    tab.click("Households")
    expect tab.texts(css("td .name, td small")) == ["Alvarez", "503-555-0199"]
  })
}

test "a click beside a form doesn't lose what was typed in it, and Escape still cancels" {
  set_time_limit(2m)
  play(() => {
    tab = signed_in("admin").open_tab("/households")
    tab.click("Add a household")
    tab.type("Name", "Alvarez")
    tab.point_at(css("dialog"), -40.0, 40.0)
    tab.pointer_down()
    tab.pointer_up()
    expect tab.is_visible("New household") and tab.value("Name") == "Alvarez"
    tab.press("escape")
    expect not tab.is_visible("New household")
  })
}

test "the table and each file say what a household is waiting for" {
  play(() => {
    shelter = open_shelter()
    shelter.offer(:mochi, :alvarez)
    _ = add_household(shelter.supervisor, "Diaz")
    tab = shelter.supervisor.open_tab("/households")
    expect tab.texts(css("td .badge")) == ["Considering Mochi", "Waiting", "Waiting", "In no line"]
    tab.click("Alvarez")
    expect tab.texts(css(".line small")) == ["No. 1 of 3", "No. 1 of 3"]
    expect tab.texts(css(".line .name, .line .badge"))
      == ["Biscuit", "Considering Mochi", "Mochi", "Has the hold"]

    tab.click("Adopt Mochi")
    tab.click("Record the adoption")
    tab.click("Households")
    expect tab.texts(css("td .name, td.wrap"))
      == ["Brooks", "Biscuit", "Chen", "Biscuit", "Diaz", ""]
    tab.click("No longer looking")
    expect tab.texts(css("td .name, td .badge")) == ["Alvarez", "Adopted Mochi"]
  })
}

test "when several people enter one household at once, it's entered once" {
  play(() => {
    (staff, details) = (signed_in("admin"), Details { name: "Alvarez", phone: "503-555-0101" })
    replies = simulate(only: [], () => {
      tasks.map_index(3, _ => staff.post_call(Server.households.add(details, [])))
    })

    expect replies.map(reply => reply.status()).sorted() == [200, 400, 400]
    expect staff.send(Server.households.list()).size == 1
  })
}

test "a household that was saved with another's number can still be corrected" {
  var db = State {}
  for id in ["alvarez", "ngozi"] {
    db.households.put(HouseholdId(id), Household { name: "Someone", entered: Moment.epoch() })
    db.contacts.put(HouseholdId(id), Private(id, Contact { phone: "503-555-0101" }))
  }

  var tx = saved_state.fake_tx("sam", Moment.epoch(), Role.staff.rank())
  saved = Details { name: "Someone", phone: "503-555-0101" }
  noting = Edit.of(saved, Details { ..saved, notes: "Entered twice" })
  expect update(edit db, edit tx, "ngozi", noting).notes == "Entered twice"
}
