import server/scenarios { wait }
import ./main { play }
import ./shelter { open_shelter }

with scenarios

test "each line is in the order that it was joined" {
  play(() => {
    shelter = open_shelter()
    expect shelter.line(shelter.mochi) == ["Abara", "Chen", "Berg"]
    places = shelter.supervisor.send(Server.lines.for_household(shelter.berg))
    expect places.map(it => "{it.animal.name} {it.position}") == ["Biscuit 2", "Mochi 3"]
  })
}

test "a household can't join a line twice, or one that doesn't exist" {
  play(() => {
    shelter = open_shelter()
    staff = shelter.supervisor
    expect staff.send(Server.lines.join(shelter.mochi, shelter.abara)) fails e
      and e.message.contains("already in")
    expect staff.send(Server.lines.join("nobody", shelter.abara)) fails e and e.kind is :not_found
    expect staff.send(Server.lines.join(shelter.mochi, "nobody")) fails e and e.kind is :not_found
    expect shelter.line(shelter.mochi) == ["Abara", "Chen", "Berg"]
  })
}

test "a household that comes back is last, and an old screen can't remove its new place" {
  play(() => {
    shelter = open_shelter()
    staff = shelter.supervisor
    leaving = Server.lines.leave(staff.send(Server.lines.for_animal(shelter.mochi))[0].id)
    staff.send(leaving)
    wait(1s)
    staff.send(Server.lines.join(shelter.mochi, shelter.abara))
    expect staff.send(leaving) fails e and e.message.contains("already left")
    expect shelter.line(shelter.mochi) == ["Chen", "Berg", "Abara"]
    expect shelter.line(shelter.biscuit) == ["Abara", "Berg", "Chen"]
  })
}
