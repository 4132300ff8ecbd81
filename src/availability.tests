import test_tabs { BrowserTab, css }
import server/scenarios { wait }
import ./animals
import ./households
import ./main { play }
import ./people { invited }
import ./shelter { Shelter, open_shelter, seen_animal, seen_household }

with scenarios, test_tabs

test "a paused line keeps its order and can grow, but nobody is offered a meeting" {
  play(() => {
    var shelter = open_shelter()
    tab = invited("sam").0.open_tab("/animals/{shelter.animal(:mochi)}")
    tab.click("More")
    tab.click("Pause meetings")
    tab.type("Reason", "Surgery")
    tab.click("Pause")
    expect shelter.offer(:mochi, :alvarez) fails e
      and e.message == "Mochi isn't available for meetings."
    shelter.enter(:diaz)
    shelter.join(:mochi, :diaz)

    tab.click("Call board")
    expect tab.texts(css("#idle .name, #idle p")) == ["Mochi", "Meetings are paused: Surgery"]
    expect not tab.has_text(css("#to-call"), "Also next")
    tab.click("Mochi")
    tab.click("Resume meetings")
    shelter.offer(:mochi, :alvarez)
    expect shelter.turns(:mochi) == ["Alvarez holds", "Chen next", "Brooks", "Diaz"]
  })
}

test "the line closes for good when an animal leaves the shelter" {
  play(() => {
    shelter = open_shelter()
    tab = invited("sam").0.open_tab("/animals/{shelter.animal(:mochi)}")
    tab.click("More")
    tab.click("No longer at the shelter")
    tab.type("Reason", "Reclaimed by her owner")
    tab.click("Close the line")
    expect tab.texts(css(".standing > *")) == ["No longer here", "Reclaimed by her owner"]
    expect shelter.line(:mochi).is_empty() and shelter.line(:biscuit).size == 3
    for reopening in [
      Server.availability.resume(seen_animal(shelter.supervisor, shelter.animal(:mochi))),
      Server.availability.pause(seen_animal(shelter.supervisor, shelter.animal(:mochi)), "Ill"),
    ] {
      expect shelter.supervisor.send(reopening) fails e and e.kind is :invalid
    }
  })
}

test "a household that withdraws leaves every line, and comes back at the back" {
  play(() => {
    shelter = open_shelter()
    tab = invited("sam").0.open_tab("/households/{shelter.household(:alvarez)}")
    tab.click("Withdraw")
    tab.type("Reason", "Moving house")
    tab.click("Leave every line")
    expect shelter.line(:mochi) == ["Chen", "Brooks"]

    tab.click("Start looking again")
    shelter.join(:biscuit, :alvarez)
    expect shelter.line(:biscuit) == ["Brooks", "Chen", "Alvarez"]
  })
}

test "none of these can be used to get around a hold" {
  play(() => {
    shelter = open_shelter()
    shelter.offer(:biscuit, :alvarez)
    attempts = [
      Server.availability.pause(seen_animal(shelter.supervisor, shelter.animal(:biscuit)), "Ill"),
      Server.availability.mark_gone(shelter.animal(:biscuit), "Transferred"),
      Server.availability.withdraw(
        seen_household(shelter.supervisor, shelter.household(:alvarez)),
        "Moving house",
      ),
    ]

    for attempt in attempts {
      expect shelter.supervisor.send(attempt) fails e and e.message.ends_with("has to end first.")
    }
  })
}

test "a pause doesn't replace one that a colleague made while its dialog was open" {
  play(() => {
    shelter = open_shelter()
    tab = invited("sam").0.open_tab("/animals/{shelter.animal(:mochi)}")
    tab.click("More")
    tab.click("Pause meetings")
    tab.type("Reason", "Having a bath")
    shelter.pause(:mochi, "Bite quarantine")
    for _ in 0..2 {
      wait(3s)
      tab.click("Pause")
      expect tab.texts(css(".standing p")) == ["Meetings are paused: Bite quarantine"]
    }
  })
}

type Decision = pause | resume | withdraw | look_again

fn Decision.is_about_mochi(self) -> Bool { self is :pause | :resume }

// Pauses or resumes Mochi, or else has Alvarez stop or start looking.
fn switch_over(shelter: Shelter, decision: Decision) {
  staff = shelter.supervisor
  (mochi, alvarez) = (
    staff.send(Server.animals.file(shelter.animal(:mochi))),
    staff.send(Server.households.file(shelter.household(:alvarez))),
  )
  staff.send(match (decision.is_about_mochi(), mochi.standing is :paused(_), alvarez.is_looking) {
    (true, false, _) => Server.availability.pause(Seen.of(mochi.revision), "Ill")
    (true, true, _) => Server.availability.resume(Seen.of(mochi.revision))
    (false, _, true) => Server.availability.withdraw(Seen.of(alvarez.revision), "Moving house")
    (false, _, false) => Server.availability.look_again(Seen.of(alvarez.revision))
  })
}

fn decide(tab: BrowserTab, decision: Decision) {
  match decision {
    :pause => {
      tab.click("More")
      tab.click("Pause meetings")
      tab.type("Reason", "Ill")
      tab.click("Pause")
    }
    :resume => tab.click("Resume meetings")
    :withdraw => {
      tab.click("Withdraw")
      tab.type("Reason", "Moving house")
      tab.click("Leave every line")
    }
    :look_again => tab.click("Start looking again")
  }
}

// After two switches, things look just as they did when the decision was made.
test "a decision that arrives late is saved just when no colleague has made a newer one" {
  play(() => {
    (shelter, decision, switches) = (open_shelter(), each(Decision.all), each(0..3))
    if decision is :resume | :look_again { switch_over(shelter, decision) }
    tab = invited("sam").0.open_tab("/animals/{shelter.animal(:mochi)}")
    if not decision.is_about_mochi() { tab.visit("/households/{shelter.household(:alvarez)}") }
    tab.set_network(:late_request(20s), only: "/_calls/availability/{decision.name}")
    decide(tab, decision)
    for _ in 0..switches { switch_over(shelter, decision) }
    wait(25s)

    entries = shelter.supervisor.send(Server.history.of_animal(shelter.animal(:mochi)))
      + shelter.supervisor.send(Server.history.of_household(shelter.household(:alvarez)))
    expect entries.any(entry => entry.author == "sam") == (switches == 0)
  })
}
