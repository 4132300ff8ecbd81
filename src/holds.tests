import calls { Seen }
import tasks
import server/scenarios { TestClient, kill, start }
import ./account { signed_in }
import ./animals
import ./availability
import ./households { Details }
import ./lines
import ./main { play }
import ./people { invited }
import ./shelter { add_animal, open_shelter, seen_animal, seen_household, small_shelter_with_hold }
import ./stalls
import ./switching

with scenarios

test "a household that's considering one animal is skipped for another, and keeps its place" {
  play(() => {
    shelter = open_shelter()
    expect shelter.turns(:mochi) == ["Alvarez next", "Chen", "Brooks"]
    shelter.offer(:biscuit, :alvarez)
    expect shelter.turns(:mochi) == ["Alvarez busy", "Chen next", "Brooks"]
    shelter.offer(:mochi, :chen)
    expect shelter.turns(:mochi) == ["Alvarez busy", "Chen holds", "Brooks next"]
    expect shelter.turns(:biscuit) == ["Alvarez holds", "Brooks next", "Chen busy"]
  })
}

test "an offer that's refused says why" {
  play(() => {
    shelter = open_shelter()
    shelter.offer(:biscuit, :alvarez)
    expect shelter.offer(:biscuit, :brooks) fails e
      and e.message == "Biscuit is already on hold for Alvarez."
    expect shelter.offer(:mochi, :alvarez) fails e
      and e.message == "Alvarez is already considering Biscuit."
    expect shelter.offer(:mochi, :brooks) fails e
      and e.message == "Brooks isn't next in line for Mochi."
    expect invited("sam").0
        .send(Server.holds.offer(shelter.animal(:mochi), shelter.household(:chen))) fails e
      and e.message.starts_with("Only a counselor")
  })
}

table PipIs | switch_refusal: Str                  | offer_refusal: Str {
  ready     | "Alvarez isn't in Pip's line."       | "Alvarez is already considering Biscuit."
  paused    | "Meetings with Pip are paused."      | "Pip isn't available for meetings."
  held      | "Pip is already on hold for Brooks." | "Pip is already on hold for Brooks."
  adopted   | "Pip has been adopted."              | "Pip isn't available for meetings."
  gone      | "Pip is no longer at the shelter."   | "Pip isn't available for meetings."
}

test "where several reasons apply, a switch and an offer each give their own" {
  play(() => {
    (shelter, pip_is) = (small_shelter_with_hold(), each(PipIs.all))
    if pip_is is :paused { shelter.pause(:pip) }
    if pip_is is :held | :adopted { shelter.offer(:pip, :brooks) }
    if pip_is is :adopted { shelter.adopt(:pip) }
    if pip_is is :gone { shelter.mark_gone(:pip) }

    switching = Server.switching.switch_hold(shelter.hold_on(:biscuit), shelter.animal(:pip))
    expect shelter.supervisor.send(switching) fails e and e.message == pip_is.switch_refusal
    expect shelter.offer(:pip, :alvarez) fails e and e.message == pip_is.offer_refusal
  })
}

test "an offer is refused if its animal or its household doesn't exist, or isn't in the line" {
  play(() => {
    shelter = small_shelter_with_hold()
    offers: List<(AnimalId, HouseholdId, Text)> = [
      ("nothing", shelter.household(:chen), "There's no such animal."),
      ("nothing", "nobody", "There's no such animal."),
      (shelter.animal(:mochi), "nobody", "There's no such household."),
      (shelter.animal(:biscuit), "nobody", "There's no such household."),
    ]

    for (animal, household, why) in offers {
      expect shelter.supervisor.send(Server.holds.offer(animal, household)) fails e
        and e.kind is :not_found
        and e.message == why
    }

    expect shelter.offer(:pip, :chen) fails e and e.message == "Chen isn't next in line for Pip."
  })
}

test "when counselors race to offer two animals to one household, just one succeeds" {
  play(() => {
    shelter = open_shelter()
    counselors = ["cy", "di", "ed", "flo"].map(name => invited(name, :counselor).0)
    replies = simulate(only: [], () => tasks.map_index(counselors.size, i => {
      animal = if i % 2 == 0 { shelter.animal(:biscuit) } else { shelter.animal(:mochi) }
      counselors[i].post_call(Server.holds.offer(animal, shelter.household(:alvarez)))
    }))

    expect replies.count(reply => reply.status() == 200) == 1
    everyone = shelter.turns(:biscuit) + shelter.turns(:mochi)
    expect everyone.filter(turn => turn.ends_with("holds")) == ["Alvarez holds"]
  })
}

// Biscuit's line is just Alvarez. With so little to set up, a race gets through many more orders.
fn one_line(staff: TestClient) -> (AnimalId, HouseholdId) {
  biscuit = add_animal(staff, "Biscuit")
  details = Details { name: "Alvarez", phone: "503-555-0101" }
  (biscuit, staff.send(Server.households.add(details, [biscuit])))
}

type Rival = offer | pause | mark_gone | withdraw | leave

test "when an offer races with a step that rules it out, just one succeeds" {
  play(() => {
    (rival, staff) = (each(Rival.all), signed_in("admin"))
    (biscuit, alvarez) = one_line(staff)
    place = copy staff.send(Server.lines.for_animal(biscuit))[0].id
    (animal, household) = (seen_animal(staff, biscuit), seen_household(staff, alvarez))
    racers = [Rival.offer, rival]
    statuses = simulate(only: [], () => tasks.map(racers, racer => match racer {
      :offer => staff.post_call(Server.holds.offer(biscuit, alvarez))
      :pause => staff.post_call(Server.availability.pause(animal, "Ill"))
      :mark_gone => staff.post_call(Server.availability.mark_gone(biscuit, "Reclaimed"))
      :withdraw => staff.post_call(Server.availability.withdraw(household, "Moving house"))
      :leave => staff.post_call(Server.lines.leave(place))
    })).map(reply => reply.status())

    expect statuses.sorted() == [200, 400]
    is_held = staff.send(Server.animals.file(biscuit)).standing is :on_hold(_)
    expect is_held == (statuses[0] == 200 or rival is :offer)
  })
}

test "when an adoption, a pass and a supervisor race to settle a hold, it has one outcome" {
  play(() => {
    staff = signed_in("admin")
    (biscuit, alvarez) = one_line(staff)
    _ = staff.send(Server.holds.offer(biscuit, alvarez))
    :on_hold(hold) = staff.send(Server.animals.file(biscuit)).standing else panic("it's on hold")
    racers = [
      Server.holds.adopt(hold.id),
      Server.holds.pass(hold.id),
      Server.stalls.end_hold(hold.id, Seen.of(hold.plan), true, "No answer"),
    ]

    statuses = simulate(only: [], () => tasks.map(racers, it => staff.post_call(it).status()))
    expect statuses == match staff.send(Server.households.file(alvarez)).search {
      :adopted(_) => [200, 400, 400]
      :in_no_line => [400, 200, 400]
      :waiting => [400, 400, 200]
      else => panic("the hold should have ended")
    }
  })
}

test "an offer that's sent again is made once, through crashes and restarts" {
  play(() => {
    shelter = open_shelter()
    same_call = shelter.supervisor.with_header("idempotency-key", "first-offer")
    offering = Server.holds.offer(shelter.animal(:biscuit), shelter.household(:alvarez))
    _ = simulate(() => same_call.post_call(offering))
    expect same_call.send(offering) == "503-555-0101"
    kill()
    start([])
    expect shelter.turns(:biscuit) == ["Alvarez holds", "Brooks next", "Chen"]
    expect shelter.turns(:mochi) == ["Alvarez busy", "Chen next", "Brooks"]
  })
}

test "after a pass, a skipped household is called before anyone who was behind it" {
  play(() => {
    shelter = open_shelter()
    shelter.offer(:biscuit, :alvarez)
    shelter.offer(:mochi, :chen)
    shelter.pass(:biscuit)
    expect shelter.turns(:biscuit) == ["Brooks next", "Chen busy"]
    expect shelter.turns(:mochi) == ["Alvarez next", "Chen holds", "Brooks"]
    shelter.pass(:mochi)
    expect shelter.turns(:mochi) == ["Alvarez next", "Brooks"]
  })
}

test "an adoption closes the animal's line, and takes the household out of the others" {
  play(() => {
    shelter = open_shelter()
    shelter.offer(:biscuit, :alvarez)
    shelter.offer(:mochi, :chen)
    shelter.adopt(:biscuit)
    expect shelter.turns(:biscuit).is_empty()
    expect shelter.turns(:mochi) == ["Chen holds", "Brooks next"]
    expect shelter.join(:biscuit, :brooks) fails e and e.message == "Biscuit's line has closed."
    expect shelter.join(:mochi, :alvarez) fails e and e.message == "Alvarez is no longer looking."
  })
}

test "an outcome from a screen that's out of date doesn't settle the next household's hold" {
  play(() => {
    shelter = open_shelter()
    shelter.offer(:biscuit, :alvarez)
    ended = shelter.hold_on(:biscuit)
    shelter.pass(:biscuit)
    shelter.offer(:biscuit, :brooks)
    for outcome in [Server.holds.adopt(ended), Server.holds.pass(ended)] {
      expect shelter.supervisor.send(outcome) fails e and e.message.contains("already ended")
    }

    expect shelter.turns(:biscuit) == ["Brooks holds", "Chen next"]
  })
}

test "staff can't settle a hold, even by taking its household off the line" {
  play(() => {
    (shelter, (sam, _)) = (open_shelter(), invited("sam"))
    shelter.offer(:biscuit, :alvarez)
    hold = shelter.hold_on(:biscuit)
    for outcome in [Server.holds.adopt(hold), Server.holds.pass(hold)] {
      expect sam.send(outcome) fails e and e.kind is :forbidden
    }

    place = copy sam.send(Server.lines.for_animal(shelter.animal(:biscuit)))[0].id
    expect sam.send(Server.lines.leave(place)) fails e and e.message.contains("holds this animal")
  })
}
