import test_tabs { css }
import server/scenarios
import ./account { joined, signed_in }
import ./main { play }
import ./people { id_of, invited }
import ./shelter { open_shelter }

test "a newcomer sees the animals only once they've been given a role" with scenarios, test_tabs {
  play(() => {
    supervisor = signed_in("admin")
    _ = supervisor.send(Server.animals.add(Profile { name: "Biscuit" }))
    tab = joined("ann").open_tab("/")
    expect tab.is_visible("A supervisor has to give you a role first.")

    supervisor.send(Server.people.set_role(id_of(supervisor, "ann"), :staff))
    tab.click("Go to the call board")
    expect tab.has_text(css("main"), "Biscuit")
  })
}

test "staff enter an animal and correct it, but not to a blank name" with scenarios, test_tabs {
  play(() => {
    tab = invited("sam").0.open_tab("/animals")
    tab.click("Add an animal")
    tab.type("Name", "Mochi")
    tab.type("Kind of animal", "cat")
    tab.type("Breed", "Tabby")
    tab.type("Age", "2 years")
    tab.click("Add animal")
    expect tab.texts(css("main hgroup > *")) == ["Mochi", "Tabby · 2 years"]

    tab.click("Edit")
    tab.type("Name", " ")
    tab.click("Save")
    expect tab.is_visible("Enter a name of up to 60 characters.")
    tab.type("Name", "Miso")
    tab.click("Save")
    expect tab.texts(css("h1")) == ["Miso"]
  })
}

test "an edit from a screen that's out of date doesn't undo a colleague's" with scenarios {
  play(() => {
    (sam, biscuit) = (invited("sam").0, Profile { name: "Biscuit" })
    id = sam.send(Server.animals.add(biscuit))
    _ = sam.send(Server.animals.update(id, Edit.of(biscuit, Profile { ..biscuit, kennel: "D4" })))
    late = Server.animals.update(id, Edit.of(biscuit, Profile { ..biscuit, kennel: "D9" }))
    expect sam.send(late) fails e and e.code == "changed_elsewhere"
    expect sam.send(Server.animals.file(id)).profile.kennel == "D4"
  })
}

test "the table and each file say where things stand for an animal" with scenarios, test_tabs {
  play(() => {
    shelter = open_shelter()
    shelter.offer(:biscuit, :alvarez)
    tab = shelter.supervisor.open_tab("/animals")
    cells = css("td .name, td:nth-child(n+4)")
    expect tab.texts(cells)
      == ["Biscuit", "On hold", "Alvarez", "3", "Mochi", "Ready to call", "Chen", "3"]
    tab.click("Mochi")
    expect tab.texts(css(".line .name, .line .badge"))
      == ["Alvarez", "Considering Biscuit", "Chen", "Next", "Brooks"]

    shelter.adopt(:biscuit)
    tab.visit("/animals")
    expect tab.texts(cells) == ["Mochi", "Ready to call", "Chen", "2"]
    tab.click("Adopted or gone")
    expect tab.texts(cells) == ["Biscuit", "Adopted", "Alvarez", "0"]
    tab.click("Biscuit")
    expect not tab.is_visible("Add to line")
  })
}
