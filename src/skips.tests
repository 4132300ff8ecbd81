import test_tabs { css }
import server/scenarios { wait }
import ./main { play }
import ./people { invited }
import ./shelter { Pet, Shelter, open_shelter, small_shelter_with_hold }

with scenarios, test_tabs

test "a supervisor sees the stalled holds, and who has been skipped and why" {
  play(() => {
    var shelter = open_shelter()
    shelter.admit(:clover, [:chen, :alvarez, :brooks])
    shelter.offer(:biscuit, :alvarez)
    wait(49h)
    shelter.offer(:mochi, :chen)
    shelter.offer(:clover, :brooks)
    tab = shelter.supervisor.open_tab("/oversight")
    expect tab.texts(css(".stats dd")) == ["3", "1", "2", "3"]
    expect tab.texts(css("#stalled .name")) == ["Biscuit", "Alvarez"]

    // Brooks and Chen are busy in Biscuit's line too, but no turn has gone past them there.
    expect tab.texts(css("#skipped-now p, #skipped-now small")) == [
      "Alvarez is No. 1 for Mochi", "Skipped while considering Biscuit",
      "Chen is No. 1 for Clover", "Skipped while considering Mochi",
      "Alvarez is No. 2 for Clover", "Skipped while considering Biscuit",
    ]

    // The record outlasts the holds.
    shelter.pass(:biscuit)
    shelter.adopt(:mochi)
    tab.reload()
    expect tab.texts(css("#skipped-now p")) == ["Brooks is No. 1 for Biscuit"]
    expect tab.texts(css("td:not(:nth-child(5))")).chunks(5).map(cells => cells.join(" | ")) == [
      "Alvarez | Clover while No. 2 | Was considering Biscuit | Brooks by Supervisor | No. 1 in line",
      "Chen | Clover while No. 1 | Was considering Mochi | Brooks by Supervisor | Adopted another animal",
      "Alvarez | Mochi while No. 1 | Was considering Biscuit | Chen by Supervisor | Mochi went to another home",
    ]
  })
}

fn sequels(shelter: Shelter) -> List<Sequel> {
  shelter.supervisor.send(Server.skips.list()).map(skip => skip.sequel)
}

test "a skip is recorded only when an offer goes past, and then follows the household" {
  play(() => {
    shelter = open_shelter()
    shelter.offer(:biscuit, :alvarez)
    expect shelter.supervisor.send(Server.skips.at_present()).size == 1
    expect sequels(shelter).is_empty()

    shelter.offer(:mochi, :chen)
    for pet in [Pet.biscuit, :mochi] { shelter.pass(pet) }
    expect sequels(shelter) == [:in_line(1)]
    shelter.offer(:mochi, :alvarez)
    expect sequels(shelter) == [:holding]
    shelter.adopt(:mochi)
    expect sequels(shelter) == [:adopted_it]
  })
}

test "a skip reads the same while its household leaves that line and joins it again" {
  play(() => {
    shelter = small_shelter_with_hold()
    shelter.offer(:mochi, :chen)
    expect_one_skip(shelter, "No. 1 in line")
    shelter.take_off(:mochi, :alvarez)
    expect_one_skip(shelter, "No longer in line")
    shelter.join(:mochi, :alvarez)
    expect_one_skip(shelter, "No. 2 in line")
  })
}

fn expect_one_skip(shelter: Shelter, today: Str) {
  expect shelter.supervisor.open_tab("/oversight").texts(css("td:not(:nth-child(5))"))
    == ["Alvarez", "Mochi while No. 1", "Was considering Biscuit", "Chen by Supervisor", today]
}

test "nobody is being skipped in a line that's paused" {
  play(() => {
    shelter = open_shelter()
    shelter.offer(:biscuit, :alvarez)
    shelter.pause(:mochi, "Surgery")
    expect shelter.supervisor.open_tab("/oversight").is_visible("Nobody is being skipped.")
  })
}

test "a counselor has no link to the oversight screen, and can't open it" {
  play(() => {
    tab = invited("cy", :counselor).0.open_tab("/")
    expect not tab.is_visible("Oversight")
    tab.visit("/oversight")
    expect tab.is_visible("That's only for supervisors.")
  })
}
