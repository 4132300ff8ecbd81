import test_tabs { css }
import server/scenarios { wait }
import ./availability
import ./lines
import ./main { play }
import ./people { invited }
import ./shelter { Shelter, add_animal, open_shelter, seen_animal }

with scenarios, test_tabs

test "a supervisor sees the stalled holds, and who has been skipped and why" {
  play(() => {
    shelter = open_shelter()
    clover = add_animal(shelter.supervisor, "Clover")
    for household in [shelter.chen, shelter.abara, shelter.berg] {
      shelter.supervisor.send(Server.lines.join(clover, household))
    }

    shelter.offer(shelter.biscuit, shelter.abara)
    wait(49h)
    shelter.offer(shelter.mochi, shelter.chen)
    shelter.offer(clover, shelter.berg)
    tab = shelter.supervisor.open_tab("/oversight")
    expect tab.texts(css(".stats dd")) == ["3", "1", "2", "3"]
    expect tab.texts(css("#stalled .name")) == ["Biscuit", "Abara"]

    // Berg and Chen are busy in Biscuit's line too, but no turn has gone past them there.
    expect tab.texts(css("#skipped-now p, #skipped-now small")) == [
      "Abara is No. 1 for Mochi", "Skipped while considering Biscuit",
      "Chen is No. 1 for Clover", "Skipped while considering Mochi",
      "Abara is No. 2 for Clover", "Skipped while considering Biscuit",
    ]

    // The record outlasts the holds.
    shelter.pass(shelter.biscuit)
    shelter.adopt(shelter.mochi)
    tab.reload()
    expect tab.texts(css("#skipped-now p")) == ["Berg is No. 1 for Biscuit"]
    expect tab.texts(css("td:not(:nth-child(5))")).chunks(5).map(cells => cells.join(" | ")) == [
      "Abara | Clover while No. 2 | Was considering Biscuit | Berg by Supervisor | No. 1 in line",
      "Chen | Clover while No. 1 | Was considering Mochi | Berg by Supervisor | Adopted another animal",
      "Abara | Mochi while No. 1 | Was considering Biscuit | Chen by Supervisor | Mochi went to another home",
    ]
  })
}

fn sequels(shelter: Shelter) -> List<Sequel> {
  shelter.supervisor.send(Server.skips.list()).map(skip => skip.sequel)
}

test "a skip is recorded only when an offer goes past, and then follows the household" {
  play(() => {
    shelter = open_shelter()
    shelter.offer(shelter.biscuit, shelter.abara)
    expect shelter.supervisor.send(Server.skips.at_present()).size == 1
    expect sequels(shelter).is_empty()

    shelter.offer(shelter.mochi, shelter.chen)
    for animal in [shelter.biscuit, shelter.mochi] { shelter.pass(animal) }
    expect sequels(shelter) == [:in_line(1)]
    shelter.offer(shelter.mochi, shelter.abara)
    expect sequels(shelter) == [:holding]
    shelter.adopt(shelter.mochi)
    expect sequels(shelter) == [:adopted_it]
  })
}

test "nobody is being skipped in a line that's paused" {
  play(() => {
    shelter = open_shelter()
    shelter.offer(shelter.biscuit, shelter.abara)
    shelter.supervisor.send(
      Server.availability.pause(seen_animal(shelter.supervisor, shelter.mochi), "Surgery")
    )
    expect shelter.supervisor.open_tab("/oversight").is_visible("Nobody is being skipped.")
  })
}

test "a counselor has no link to the oversight screen, and can't open it" {
  play(() => {
    tab = invited("cy", :counselor).0.open_tab("/")
    expect not tab.is_visible("Oversight")
    tab.visit("/oversight")
    expect tab.is_visible("That's only for supervisors.")
  })
}
