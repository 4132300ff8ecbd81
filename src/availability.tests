import test_tabs { css }
import server/scenarios { wait }
import ./lines
import ./main { play }
import ./people { invited }
import ./shelter { add_household, open_shelter }

with scenarios, test_tabs

test "a paused line keeps its order and can grow, but nobody is offered a meeting" {
  play(() => {
    shelter = open_shelter()
    tab = invited("sam").0.open_tab("/animals/{shelter.mochi}")
    tab.click("More")
    tab.click("Pause meetings")
    tab.type("Reason", "Surgery")
    tab.click("Pause")
    expect shelter.offer(shelter.mochi, shelter.abara) fails e
      and e.message == "Mochi isn't available for meetings."
    shelter.supervisor.send(
      Server.lines.join(shelter.mochi, add_household(shelter.supervisor, "Diaz"))
    )

    tab.click("Call board")
    expect tab.texts(css("#idle .name, #idle p")) == ["Mochi", "Meetings are paused: Surgery"]
    expect not tab.has_text(css("#to-call"), "Also next")
    tab.click("Mochi")
    tab.click("Resume meetings")
    shelter.offer(shelter.mochi, shelter.abara)
    expect shelter.turns(shelter.mochi) == ["Abara holds", "Chen next", "Berg", "Diaz"]
  })
}

test "the line closes for good when an animal leaves the shelter" {
  play(() => {
    shelter = open_shelter()
    tab = invited("sam").0.open_tab("/animals/{shelter.mochi}")
    tab.click("More")
    tab.click("No longer at the shelter")
    tab.type("Reason", "Reclaimed by her owner")
    tab.click("Close the line")
    expect tab.texts(css(".standing > *")) == ["No longer here", "Reclaimed by her owner"]
    expect shelter.line(shelter.mochi).is_empty() and shelter.line(shelter.biscuit).size == 3
    for reopening in [
      Server.availability.resume(shelter.mochi),
      Server.availability.pause(shelter.mochi, "Ill"),
    ] {
      expect shelter.supervisor.send(reopening) fails e and e.kind is :invalid
    }
  })
}

test "a household that withdraws leaves every line, and comes back at the back" {
  play(() => {
    shelter = open_shelter()
    tab = invited("sam").0.open_tab("/households/{shelter.abara}")
    tab.click("Withdraw")
    tab.type("Reason", "Moving house")
    tab.click("Leave every line")
    expect shelter.line(shelter.mochi) == ["Chen", "Berg"]

    tab.click("Start looking again")
    shelter.supervisor.send(Server.lines.join(shelter.biscuit, shelter.abara))
    expect shelter.line(shelter.biscuit) == ["Berg", "Chen", "Abara"]
  })
}

test "none of these can be used to get around a hold" {
  play(() => {
    shelter = open_shelter()
    shelter.offer(shelter.biscuit, shelter.abara)
    attempts = [
      Server.availability.pause(shelter.biscuit, "Ill"),
      Server.availability.mark_gone(shelter.biscuit, "Transferred"),
      Server.availability.withdraw(shelter.abara, "Moving house"),
    ]

    for attempt in attempts {
      expect shelter.supervisor.send(attempt) fails e and e.message.ends_with("has to end first.")
    }
  })
}

test "a pause doesn't replace one that a colleague made while its dialog was open" {
  play(() => {
    shelter = open_shelter()
    tab = invited("sam").0.open_tab("/animals/{shelter.mochi}")
    tab.click("More")
    tab.click("Pause meetings")
    tab.type("Reason", "Having a bath")
    shelter.supervisor.send(Server.availability.pause(shelter.mochi, "Bite quarantine"))
    for _ in 0..2 {
      wait(3s)
      tab.click("Pause")
      expect tab.texts(css(".standing p")) == ["Meetings are paused: Bite quarantine"]
    }
  })
}
