import test_tabs { css }
import server/scenarios
import ./main { play }
import ./people { invited }
import ./shelter { add_household, open_shelter }

with scenarios, test_tabs

test "a household needs a number to call, which staff can correct" {
  play(() => {
    tab = invited("sam").0.open_tab("/households")
    tab.click("Add a household")
    tab.type("Name", "Abara")
    tab.type("Phone", "ask Sam")
    tab.click("Add household")
    expect tab.is_visible("Enter a phone number that a counselor can call.")
    tab.type("Phone", "555-0101")
    tab.click("Add household")

    tab.click("Edit")
    tab.type("Phone", "555-0199")
    tab.click("Save")
    expect tab.attribute(css("a.phone"), "href") == "tel:5550199"
    tab.click("Households")
    expect tab.texts(css("td .name, td small")) == ["Abara", "555-0199"]
  })
}

test "the table and each file say what a household is waiting for" {
  play(() => {
    shelter = open_shelter()
    shelter.offer(shelter.mochi, shelter.abara)
    _ = add_household(shelter.supervisor, "Diaz")
    tab = shelter.supervisor.open_tab("/households")
    expect tab.texts(css("td .badge")) == ["Considering Mochi", "Waiting", "Waiting", "In no line"]
    tab.click("Abara")
    expect tab.texts(css(".line small")) == ["No. 1 of 3", "No. 1 of 3"]
    expect tab.texts(css(".line .name, .line .badge"))
      == ["Biscuit", "Considering Mochi", "Mochi", "Has the hold"]

    tab.click("Adopt Mochi")
    tab.click("Record the adoption")
    tab.click("Households")
    expect tab.texts(css("td .name, td.wrap")) == ["Berg", "Biscuit", "Chen", "Biscuit", "Diaz", ""]
    tab.click("No longer looking")
    expect tab.texts(css("td .name, td .badge")) == ["Abara", "Adopted Mochi"]
  })
}

test "a household can't be entered twice, however its number is written" {
  play(() => {
    (sam, _) = invited("sam")
    id = add_household(sam, "Abara", "(503) 555-0141")
    expect add_household(sam, "Ngozi", "+1 503.555.0141") fails e
      and e.message == "Abara has already been entered with this number."

    saved = sam.send(Server.households.file(id)).details
    _ = sam.send(Server.households.update(id, Edit.of(saved, Details { ..saved, name: "Ngozi" })))
    expect sam.send(Server.households.list()).map(file => file.details.name) == ["Ngozi"]
  })
}
