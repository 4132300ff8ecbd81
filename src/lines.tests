import test_tabs { css }
import server/scenarios { wait }
import ./main { play }
import ./people { invited }
import ./shelter { add_animal, line_of, open_shelter }

with scenarios

test "each line is in the order that it was joined" {
  play(() => {
    shelter = open_shelter()
    expect shelter.line(:mochi) == ["Alvarez", "Chen", "Brooks"]
    expect shelter.places(:brooks) == ["Biscuit 2", "Mochi 3"]
  })
}

test "a household can't join a line twice, or one that doesn't exist" {
  play(() => {
    shelter = open_shelter()
    staff = shelter.supervisor
    expect shelter.join(:mochi, :alvarez) fails e and e.message.contains("already in")
    expect staff.send(Server.lines.join("nobody", shelter.household(:alvarez))) fails e
      and e.kind is :not_found
    expect staff.send(Server.lines.join(shelter.animal(:mochi), "nobody")) fails e
      and e.kind is :not_found
    expect shelter.line(:mochi) == ["Alvarez", "Chen", "Brooks"]
  })
}

test "a household that comes back is last, and an old screen can't remove its new place" {
  play(() => {
    shelter = open_shelter()
    staff = shelter.supervisor
    leaving = Server.lines.leave(staff.send(Server.lines.for_animal(shelter.animal(:mochi)))[0].id)
    staff.send(leaving)
    wait(1s)
    shelter.join(:mochi, :alvarez)
    expect staff.send(leaving) fails e and e.message.contains("already left")
    expect shelter.line(:mochi) == ["Chen", "Brooks", "Alvarez"]
    expect shelter.line(:biscuit) == ["Alvarez", "Brooks", "Chen"]
  })
}

test "a new household joins the back of each line that it wants" with test_tabs {
  play(() => {
    _ = add_animal(open_shelter().supervisor, "Clover", :rabbit)
    tab = invited("sam").0.open_tab("/households")
    tab.click("Add a household")
    tab.type("Name", "Diaz")
    tab.type("Phone", "503-555-0104")
    for (typed, option) in [("moc", "Mochi (Cat)"), ("rab", "Clover (Rabbit)")] {
      tab.type("Animals they'd like to meet", typed)
      tab.click(option)
    }

    tab.click("Add household")
    expect tab.texts(css(".line .name, .line small"))
      == ["Mochi", "No. 4 of 4", "Clover", "No. 1 of 1"]

    tab.type("Animal to wait for", "bis")
    tab.click("Biscuit (Dog)")
    tab.click("Add to line")
    expect tab.texts(css(".line .name")) == ["Biscuit", "Mochi", "Clover"]
  })
}

test "staff take a household off an animal's line, and add it again" with test_tabs {
  play(() => {
    shelter = open_shelter()
    tab = invited("sam").0.open_tab("/animals/{shelter.animal(:mochi)}")
    tab.click("Take Alvarez off Mochi's line")
    tab.click("Take off the line")
    expect tab.texts(css(".position, .line .name")) == ["1", "Chen", "2", "Brooks"]

    tab.type("Household to add", "555")
    expect tab.texts(css("[role=option]")) == ["Alvarez, 503-555-0101"]
    tab.click("Alvarez, 503-555-0101")
    tab.click("Add to line")
    expect tab.texts(css(".position, .line .name")) == ["1", "Chen", "2", "Brooks", "3", "Alvarez"]
  })
}

test "of two animals with the same name, the one that's picked is joined" with test_tabs {
  play(() => {
    shelter = open_shelter()
    (first, second) =
      (add_animal(shelter.supervisor, "Luna"), add_animal(shelter.supervisor, "Luna"))
    tab = shelter.supervisor.open_tab("/households/{shelter.household(:chen)}")
    tab.type("Animal to wait for", "lu")
    tab.click(css("[role=option]:last-child"))
    tab.click("Add to line")
    expect [first, second].map(luna => line_of(shelter.supervisor, luna)) == [[], ["Chen"]]
  })
}
