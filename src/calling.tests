import tasks
import test_tabs { css }
import server/scenarios { TestClient, becomes_true, kill, start, wait }
import ./account { joined }
import ./history
import ./main { play }
import ./shelter { Family, Shelter, User, on_card, seen_household, shelter_with_news }

with scenarios, test_tabs

fn tell(shelter: Shelter, sams: CallId, wish: Wish = :nothing) {
  shelter.user(:sam).send(Server.calling.told(sams, wish))
}

fn expect_no_ending(caller: TestClient, seen: CallId, why: Str) {
  endings = [
    Server.calling.put_back(seen),
    Server.calling.told(seen, :nothing),
    Server.calling.no_answer(seen),
  ]
  for ending in endings {
    expect caller.send(ending) fails e and e.message == "{why}, so nothing was recorded."
  }
}

test "when several people take a card at once, or take it over, just one gets it" {
  play(() => {
    shelter = shelter_with_news()
    if each(false, true) {
      _ = shelter.take_card(:diaz, by: :supervisor)
      wait(15m)
    }

    taking = Server.calling.take_card(shelter.household(:diaz))
    statuses = simulate(
      only: [],
      () => tasks.map(
        [shelter.user(:sam), shelter.user(:kim)],
        it => it.post_call(taking).status(),
      ),
    )
    expect statuses.sorted() == [200, 400]
    expect shelter.card(:diaz).call?.caller == if statuses[0] == 200 { "sam" } else { "kim" }
  })
}

test "a card is its caller's alone for 15 minutes, even through a restart" {
  play(() => {
    shelter = shelter_with_news()
    sams = shelter.take_card(:diaz, by: :sam)
    expect_no_ending(shelter.user(:kim), sams, "sam has taken this card")
    kill()
    start([])
    wait(14m + 55s)
    for other in [User.kim, :supervisor] {
      expect shelter.take_card(:diaz, by: other) fails e
        and e.message == "sam is already calling Diaz."
    }

    wait(5s)
    _ = shelter.take_card(:diaz, by: :kim)
    expect_no_ending(shelter.user(:sam), sams, "kim has taken this card")
    expect shelter.take_card(:diaz, by: :sam) fails e
      and e.message == "kim is already calling Diaz."
  })
}

test "putting a card back frees it, and records nothing" {
  play(() => {
    shelter = shelter_with_news()
    entries = shelter.history(:diaz)
    first = shelter.take_card(:diaz, by: :sam)
    shelter.user(:sam).send(Server.calling.put_back(first))
    expect shelter.card(:diaz).call is none and shelter.to_tell() == ["Diaz", "Brooks", "Chen"]
    expect shelter.history(:diaz) == entries

    _ = shelter.take_card(:diaz, by: :sam)
    expect_no_ending(shelter.user(:sam), first, "That call has already ended")
  })
}

test "a newcomer can't take a card, and nobody can if no news is owed" {
  play(() => {
    shelter = shelter_with_news()
    expect joined("mal").send(Server.calling.take_card(shelter.household(:diaz))) fails e
      and e.kind is :forbidden
    expect shelter.take_card(:evans, by: :sam) fails e
      and e.message == "Evans is no longer owed any news."
  })
}

test "colleagues see who has a card, and are offered it after 15 minutes" {
  play(() => {
    shelter = shelter_with_news()
    (sams, kims) =
      (shelter.user(:sam).open_tab("/to-tell"), shelter.user(:kim).open_tab("/to-tell"))
    sams.click("I'll call Chen")
    shelter.mark_gone(:mochi)
    expect becomes_true(5s, () => kims.is_visible("sam is calling") and kims.is_visible("Evans"))
    expect kims.is_visible("Since Mon, Mar 1, 9:00 AM. You can take over at 9:15 AM.")
    expect on_card(kims, shelter.household(:chen), "button").is_empty()
      and sams.is_visible("You're calling")
    expect on_card(kims, shelter.household(:chen), ".news li:last-child .badge")
      == ["New, and not part of this call"]
    expect kims.count(css(".news .badge")) == 1

    wait(15m + 5s)
    kims.click("I'll call Chen instead")
    expect becomes_true(5s, () => sams.is_visible("kim is calling"))
    expect kims.count(css(".news .badge")) == 0
    kims.click("Put back Chen's card")
    expect becomes_true(
      5s,
      () => on_card(sams, shelter.household(:chen), ".steps") == ["I'll call"],
    )
  })
}

test "Told settles each animal's news with one entry, in both histories, and only once" {
  play(() => {
    shelter = shelter_with_news()
    shelter.mark_gone(:mochi)
    earlier = shelter.history(:chen).size
    sams = shelter.take_card(:chen, by: :sam)
    wait(30m)  // Nobody takes it over, so the call goes on.
    shelter.user(:sam).send(Server.calling.told(sams, :nothing, "Took it well"))
    expect_no_ending(
      shelter.user(:sam),
      sams,
      "That call has ended, and Chen is no longer owed any news",
    )
    expect shelter.count_to_tell() == 3 and shelter.places(:chen) == ["Clover 3"]
    expect shelter.settled(:chen) == ["Biscuit told by sam", "Mochi told by sam"]

    entries = shelter.history(:chen)
    expect entries.size == earlier + 2
    for i, animal in [shelter.animal(:mochi), shelter.animal(:biscuit)] {
      expect shelter.user(:sam).send(Server.history.of_animal(animal))[0] == entries[i]
      expect entries[i].note == "Took it well" and Clock.now() - entries[i].at < 1s
    }
  })
}

test "a call covers just the news that was owed when its card was taken" {
  play(() => {
    shelter = shelter_with_news()
    sams = shelter.take_card(:chen, by: :sam)
    shelter.mark_gone(:mochi)
    tell(shelter, sams)
    expect shelter.settled(:chen) == ["Biscuit told by sam"]
    expect shelter.to_tell() == ["Diaz", "Brooks", "Evans", "Chen"]
    expect shelter.news(:chen) == ["Mochi"] and shelter.card(:chen).call is none
  })
}

test "Told can add the household to open lines, at the back" {
  play(() => {
    shelter = shelter_with_news()
    tell(
      shelter,
      shelter.take_card(:diaz, by: :sam),
      :join([shelter.animal(:clover), shelter.animal(:mochi)]),
    )
    expect shelter.places(:diaz) == ["Clover 4", "Mochi 3"]
      and shelter.to_tell() == ["Brooks", "Chen"]
  })
}

test "if one of those lines has closed, nothing is saved" {
  play(() => {
    shelter = shelter_with_news()
    sams = shelter.take_card(:diaz, by: :sam)
    shelter.mark_gone(:mochi)
    expect tell(shelter, sams, :join([shelter.animal(:clover), shelter.animal(:mochi)])) fails e
      and e.message == "Mochi's line has closed."
    expect shelter.places(:diaz).is_empty() and shelter.settled(:diaz).is_empty()
    expect shelter.news(:diaz) == ["Biscuit"] and shelter.card(:diaz).call?.id == sams
  })
}

test "Told can withdraw a household that holds no animal" {
  play(() => {
    shelter = shelter_with_news()
    expect tell(shelter, shelter.take_card(:brooks, by: :sam), :withdraw("Moving house")) fails e
      and e.message == "Brooks holds an animal, so that hold has to end first."
    expect shelter.settled(:brooks).is_empty() and shelter.card(:brooks).call?.caller == "sam"

    tell(shelter, shelter.take_card(:chen, by: :sam), :withdraw("Moving house"))
    expect shelter.places(:chen).is_empty() and shelter.to_tell() == ["Diaz", "Brooks"]
    expect shelter.settled(:chen) == ["Biscuit told by sam"]
  })
}

test "such a withdrawal doesn't count news that arose during the call as told" {
  play(() => {
    shelter = shelter_with_news()
    sams = shelter.take_card(:chen, by: :sam)
    shelter.mark_gone(:mochi)
    tell(shelter, sams, :withdraw("Moving house"))
    expect shelter.settled(:chen) == ["Biscuit told by sam", "Mochi no_longer_needed by sam"]
  })
}

test "a household's adoption ends the call on its card" {
  play(() => {
    shelter = shelter_with_news()
    tab = shelter.user(:sam).open_tab("/to-tell")
    tab.click("I'll call Brooks")
    tab.click("Told Brooks")
    shelter.adopt(:clover)
    wait(5s)
    tab.click("Record as told")
    expect tab.is_visible(
      "That call has ended, and Brooks is no longer owed any news, so nothing was recorded."
    )
    expect shelter.settled(:brooks) == ["Biscuit no_longer_needed by Supervisor"]
  })
}

test "when Told races with a withdrawal and a takeover, the news is settled once" {
  play(() => {
    shelter = shelter_with_news()
    sams = shelter.take_card(:chen, by: :sam)
    wait(15m)
    leaving = Server.availability.withdraw(
      seen_household(shelter.user(:kim), shelter.household(:chen)),
      "Moving house",
    )
    statuses = simulate(only: [], () => tasks.map_index(3, i => match i {
      0 => shelter.user(:sam).post_call(Server.calling.told(sams, :nothing)).status()
      1 => shelter.supervisor.post_call(leaving).status()
      else =>
        shelter.user(:kim).post_call(Server.calling.take_card(shelter.household(:chen))).status()
    }))

    expect statuses is [200, 200, 400] | [400, 200, 200] | [400, 200, 400]
    how = if statuses[0] == 200 { "told by sam" } else { "no_longer_needed by Supervisor" }
    expect shelter.settled(:chen) == ["Biscuit {how}"] and shelter.to_tell() == ["Diaz", "Brooks"]
  })
}

test "a Told that's sent again is saved once, through crashes and restarts" {
  play(() => {
    shelter = shelter_with_news()
    same_call = shelter.user(:sam).with_header("idempotency-key", "told-diaz")
    telling =
      Server.calling.told(shelter.take_card(:diaz, by: :sam), :join([shelter.animal(:mochi)]))
    _ = simulate(() => same_call.post_call(telling))
    same_call.send(telling)
    kill()
    start([])
    expect shelter.settled(:diaz) == ["Biscuit told by sam"]
      and shelter.places(:diaz) == ["Mochi 3"]
  })
}

test "a caller adds a line from the Told dialog, which offers only those that can be joined" {
  play(() => {
    shelter = shelter_with_news()
    tab = shelter.user(:sam).open_tab("/to-tell")
    for step in ["I'll call Brooks", "Told Brooks", "Add them to other lines", "Record as told"] {
      tab.click(step)
    }

    expect tab.is_visible("Choose at least one animal.")
    tab.type("Animals they'd like to meet", "c")
    expect tab.texts(css("[role=option]")) == ["Mochi (Cat)"]
    tab.click("Mochi (Cat)")
    tab.type("Note (optional)", "Likes cats too")
    tab.click("Record as told")
    expect tab.texts(css("#due h3")) == ["Diaz", "Chen"] and tab.is_visible("To tell 2")
    tab.visit("/households/{shelter.household(:brooks)}")
    expect tab.texts(css(".history p"))[..3]
      == ["Mochi · Joined the line", "Biscuit · News of the closed line: Told", "“Likes cats too”"]
  })
}

test "the Told dialog withdraws a household only if that's still the choice" {
  play(() => {
    (shelter, thinks_again) = (shelter_with_news(), each(false, true))
    tab = shelter.user(:sam).open_tab("/to-tell")
    for step in ["I'll call Chen", "Told Chen", "Withdraw them, as they've stopped looking"] {
      tab.click(step)
    }

    tab.type("Reason", "Moving house")
    if thinks_again { tab.click("Nothing else changes") }
    tab.click("Record as told")
    expect shelter.settled(:chen) == ["Biscuit told by sam"]
    expect shelter.places(:chen).size == if thinks_again { 2 } else { 0 }
    tab.visit("/households/{shelter.household(:chen)}")
    expect tab.is_visible("“Moving house”") != thinks_again
  })
}

fn ring_out(shelter: Shelter, family: Family) {
  shelter.user(:sam).send(Server.calling.no_answer(shelter.take_card(family, by: :sam)))
}

test "Not reached takes three calls, and 24 hours since the first" {
  first = Moment.epoch()
  expect have_tried_enough([first, first, first + 24h])
  expect have_tried_enough([first, first + 22h, first + 23h, first + 24h])
  expect not have_tried_enough([first, first, first, first + 24h - 1ms])
  expect not have_tried_enough([first, first + 240h])
}

test "No answer puts a card off for four hours, and counts for each animal apart" {
  play(() => {
    (shelter, is_early) = (shelter_with_news(), each(false, true))
    wait(30m)
    ring_out(shelter, :chen)
    wait(3h + 59m)
    expect shelter.count_to_tell() == 2 and shelter.card(:chen).waits_until is not none
    wait(1m)
    expect shelter.count_to_tell() == 3 and shelter.card(:chen).waits_until is none

    for gap in [30m, 1h] {
      wait(gap)
      ring_out(shelter, :chen)
    }

    wait(1h)
    expect shelter.settled(:chen).is_empty() and shelter.count_to_tell() == 2
    shelter.mark_gone(:mochi)
    expect shelter.count_to_tell() == 4 and shelter.card(:chen).waits_until is none

    wait(17h + if is_early { 29m } else { 30m })
    ring_out(shelter, :chen)
    tries = shelter.card(:chen).news.map(it => Text("{it.animal.name} {it.unanswered.size}"))
    if is_early {
      expect shelter.settled(:chen).is_empty() and tries == ["Biscuit 4", "Mochi 1"]
    } else {
      expect shelter.settled(:chen) == ["Biscuit not_reached by sam"] and tries == ["Mochi 1"]
    }

    expect shelter.card(:chen).waits_until is not none and shelter.places(:chen) == ["Clover 3"]
  })
}

test "news that arose during an unanswered call waits with its card, but isn't counted as tried" {
  play(() => {
    shelter = shelter_with_news()
    sams = shelter.take_card(:chen, by: :sam)
    shelter.mark_gone(:mochi)
    shelter.user(:sam).send(Server.calling.no_answer(sams))
    expect_no_ending(shelter.user(:sam), sams, "That call has already ended")
    expect shelter.card(:chen).news.map(it => it.unanswered.size) == [1, 0]
    shelter.user(:kim).send(Server.calling.put_back(shelter.take_card(:chen, by: :kim)))
    expect shelter.card(:chen).waits_until is not none and shelter.count_to_tell() == 3
  })
}

test "an open screen shows a card under Try later, and brings it back on time" {
  set_time_limit(2m)
  play(() => {
    shelter = shelter_with_news()
    tab = shelter.user(:sam).open_tab("/to-tell")
    for step in ["I'll call Diaz", "No answer from Diaz"] { tab.click(step) }
    tab.type("Note (optional)", "Mailbox full")
    tab.click("Record no answer")
    expect tab.texts(css("#due h3")) == ["Brooks", "Chen"] and tab.is_visible("To tell 2")
    expect tab.texts(css("#later h3")) == ["Diaz"] and tab.is_enabled("I'll call Diaz")
    expect tab.texts(css(".unanswered")) == ["1 unanswered call, last Mon, Mar 1, 9:00 AM"]
    expect tab.is_visible("Try again Mon, Mar 1, 1:00 PM")

    tab.hide()  // A hidden tab rests, which keeps the long wait cheap.
    wait(4h - 10s)
    tab.show()
    wait(5s)
    expect tab.is_visible("To tell 2")
    wait(10s)
    expect tab.texts(css("#due h3")) == ["Diaz", "Brooks", "Chen"] and tab.is_visible("To tell 3")
    tab.visit("/households/{shelter.household(:diaz)}")
    expect tab.texts(css(".history p"))[..2] == ["Called with news: No answer", "“Mailbox full”"]
  })
}

test "a card goes when its last news is settled as Not reached, and both histories say so" {
  play(() => {
    shelter = shelter_with_news()
    for _ in 0..3 {
      wait(12h)
      ring_out(shelter, :diaz)
    }

    expect shelter.to_tell() == ["Brooks", "Chen"]
    tab = shelter.user(:sam).open_tab("/households/{shelter.household(:diaz)}")
    expect tab.texts(css(".event"))[0] == "Biscuit · News of the closed line: Not reached"
    expect tab.count(css(".event", text: "Called with news: No answer")) == 3
    tab.visit("/animals/{shelter.animal(:biscuit)}")
    expect tab.texts(css(".event"))[..2]
      == ["Diaz · News of the closed line: Not reached", "Alvarez · Adopted"]
  })
}

test "the Told dialog names just the animals that the call covers" {
  play(() => {
    shelter = shelter_with_news()
    shelter.adopt(:clover)
    _ = shelter.take_card(:chen, by: :sam)
    shelter.mark_gone(:mochi)
    tab = shelter.user(:sam).open_tab("/to-tell")
    tab.click("Told Chen")
    expect tab.is_visible("This settles the news of Biscuit and Clover.")
  })
}
