import tasks
import test_tabs { css }
import server/scenarios { TestClient, becomes_true, kill, start, wait }
import ./account { joined }
import ./history
import ./main { play }
import ./shelter { seen_household }
import ./to_tell { on_card, open_monday }

with scenarios, test_tabs

fn call(caller: TestClient, household: HouseholdId) -> CallId {
  caller.send(Server.calling.take_card(household))
}

fn tell(caller: TestClient, seen: CallId, wish: Wish = :nothing) {
  caller.send(Server.calling.told(seen, wish))
}

fn expect_no_ending(caller: TestClient, seen: CallId, why: Str) {
  endings = [
    Server.calling.put_back(seen),
    Server.calling.told(seen, :nothing),
    Server.calling.no_answer(seen),
  ]
  for ending in endings {
    expect caller.send(ending) fails e and e.message == "{why}, so nothing was recorded."
  }
}

test "when several people take a card at once, or take it over, just one gets it" {
  play(() => {
    day = open_monday()
    if each(false, true) {
      _ = call(day.supervisor, day.diaz)
      wait(15m)
    }

    taking = Server.calling.take_card(day.diaz)
    statuses =
      simulate(only: [], () => tasks.map([day.sam, day.kim], it => it.post_call(taking).status()))
    expect statuses.sorted() == [200, 400]
    expect day.card(day.diaz).call?.caller == if statuses[0] == 200 { "sam" } else { "kim" }
  })
}

test "a card is its caller's alone for 15 minutes, even through a restart" {
  play(() => {
    day = open_monday()
    sams = call(day.sam, day.diaz)
    expect_no_ending(day.kim, sams, "sam has taken this card")
    kill()
    start([])
    wait(14m + 55s)
    for other in [day.kim, day.supervisor] {
      expect call(other, day.diaz) fails e and e.message == "sam is already calling Diaz."
    }

    wait(5s)
    _ = call(day.kim, day.diaz)
    expect_no_ending(day.sam, sams, "kim has taken this card")
    expect call(day.sam, day.diaz) fails e and e.message == "kim is already calling Diaz."
  })
}

test "putting a card back frees it, and records nothing" {
  play(() => {
    day = open_monday()
    entries = day.sam.send(Server.history.of_household(day.diaz))
    first = call(day.sam, day.diaz)
    day.sam.send(Server.calling.put_back(first))
    expect day.card(day.diaz).call is none and day.list() == ["Diaz", "Brooks", "Chen"]
    expect day.sam.send(Server.history.of_household(day.diaz)) == entries

    _ = call(day.sam, day.diaz)
    expect_no_ending(day.sam, first, "That call has already ended")
  })
}

test "a newcomer can't take a card, and nobody can if no news is owed" {
  play(() => {
    day = open_monday()
    expect call(joined("mal"), day.diaz) fails e and e.kind is :forbidden
    expect call(day.sam, day.evans) fails e and e.message == "Evans is no longer owed any news."
  })
}

test "colleagues see who has a card, and are offered it after 15 minutes" {
  play(() => {
    day = open_monday()
    (sams, kims) = (day.sam.open_tab("/to-tell"), day.kim.open_tab("/to-tell"))
    sams.click("I'll call Chen")
    day.lose_mochi()
    expect becomes_true(5s, () => kims.is_visible("sam is calling") and kims.is_visible("Evans"))
    expect kims.is_visible("Since Mon, Mar 1, 9:00 AM. You can take over at 9:15 AM.")
    expect on_card(kims, day.chen, "button").is_empty() and sams.is_visible("You're calling")
    expect on_card(kims, day.chen, ".news li:last-child .badge")
      == ["New, and not part of this call"]
    expect kims.count(css(".news .badge")) == 1

    wait(15m + 5s)
    kims.click("I'll call Chen instead")
    expect becomes_true(5s, () => sams.is_visible("kim is calling"))
    expect kims.count(css(".news .badge")) == 0
    kims.click("Put back Chen's card")
    expect becomes_true(5s, () => on_card(sams, day.chen, ".steps") == ["I'll call"])
  })
}

test "Told settles each animal's news with one entry, in both histories, and only once" {
  play(() => {
    day = open_monday()
    day.lose_mochi()
    earlier = day.sam.send(Server.history.of_household(day.chen)).size
    sams = call(day.sam, day.chen)
    wait(30m)  // Nobody takes it over, so the call goes on.
    day.sam.send(Server.calling.told(sams, :nothing, "Took it well"))
    expect_no_ending(day.sam, sams, "That call has ended, and Chen is no longer owed any news")
    expect day.count() == 3 and day.places(day.chen) == ["Clover 3"]
    expect day.settled(day.chen) == ["Biscuit told by sam", "Mochi told by sam"]

    entries = day.sam.send(Server.history.of_household(day.chen))
    expect entries.size == earlier + 2
    for i, animal in [day.mochi, day.biscuit] {
      expect day.sam.send(Server.history.of_animal(animal))[0] == entries[i]
      expect entries[i].note == "Took it well" and Clock.now() - entries[i].at < 1s
    }
  })
}

test "a call covers just the news that was owed when its card was taken" {
  play(() => {
    day = open_monday()
    sams = call(day.sam, day.chen)
    day.lose_mochi()
    tell(day.sam, sams)
    expect day.settled(day.chen) == ["Biscuit told by sam"]
    expect day.list() == ["Diaz", "Brooks", "Evans", "Chen"]
    expect day.news(day.chen) == ["Mochi"] and day.card(day.chen).call is none
  })
}

test "Told can add the household to open lines, at the back" {
  play(() => {
    day = open_monday()
    tell(day.sam, call(day.sam, day.diaz), :join([day.clover, day.mochi]))
    expect day.places(day.diaz) == ["Clover 4", "Mochi 3"] and day.list() == ["Brooks", "Chen"]
  })
}

test "if one of those lines has closed, nothing is saved" {
  play(() => {
    day = open_monday()
    sams = call(day.sam, day.diaz)
    day.lose_mochi()
    expect tell(day.sam, sams, :join([day.clover, day.mochi])) fails e
      and e.message == "Mochi's line has closed."
    expect day.places(day.diaz).is_empty() and day.settled(day.diaz).is_empty()
    expect day.news(day.diaz) == ["Biscuit"] and day.card(day.diaz).call?.id == sams
  })
}

test "Told can withdraw a household that holds no animal" {
  play(() => {
    day = open_monday()
    expect tell(day.sam, call(day.sam, day.brooks), :withdraw("Moving house")) fails e
      and e.message == "Brooks holds an animal, so that hold has to end first."
    expect day.settled(day.brooks).is_empty() and day.card(day.brooks).call?.caller == "sam"

    tell(day.sam, call(day.sam, day.chen), :withdraw("Moving house"))
    expect day.places(day.chen).is_empty() and day.list() == ["Diaz", "Brooks"]
    expect day.settled(day.chen) == ["Biscuit told by sam"]
  })
}

test "such a withdrawal doesn't count news that arose during the call as told" {
  play(() => {
    day = open_monday()
    sams = call(day.sam, day.chen)
    day.lose_mochi()
    tell(day.sam, sams, :withdraw("Moving house"))
    expect day.settled(day.chen) == ["Biscuit told by sam", "Mochi no_longer_needed by sam"]
  })
}

test "a household's adoption ends the call on its card" {
  play(() => {
    day = open_monday()
    tab = day.sam.open_tab("/to-tell")
    tab.click("I'll call Brooks")
    tab.click("Told Brooks")
    day.adopt(day.clover)
    wait(5s)
    tab.click("Record as told")
    expect tab.is_visible(
      "That call has ended, and Brooks is no longer owed any news, so nothing was recorded."
    )
    expect day.settled(day.brooks) == ["Biscuit no_longer_needed by Supervisor"]
  })
}

test "when Told races with a withdrawal and a takeover, the news is settled once" {
  play(() => {
    day = open_monday()
    sams = call(day.sam, day.chen)
    wait(15m)
    leaving = Server.availability.withdraw(seen_household(day.kim, day.chen), "Moving house")
    statuses = simulate(only: [], () => tasks.map_index(3, i => match i {
      0 => day.sam.post_call(Server.calling.told(sams, :nothing)).status()
      1 => day.supervisor.post_call(leaving).status()
      else => day.kim.post_call(Server.calling.take_card(day.chen)).status()
    }))

    expect statuses is [200, 200, 400] | [400, 200, 200] | [400, 200, 400]
    how = if statuses[0] == 200 { "told by sam" } else { "no_longer_needed by Supervisor" }
    expect day.settled(day.chen) == ["Biscuit {how}"] and day.list() == ["Diaz", "Brooks"]
  })
}

test "a Told that's sent again is saved once, through crashes and restarts" {
  play(() => {
    day = open_monday()
    same_call = day.sam.with_header("idempotency-key", "told-diaz")
    telling = Server.calling.told(call(day.sam, day.diaz), :join([day.mochi]))
    _ = simulate(() => same_call.post_call(telling))
    same_call.send(telling)
    kill()
    start([])
    expect day.settled(day.diaz) == ["Biscuit told by sam"] and day.places(day.diaz) == ["Mochi 3"]
  })
}

test "a caller adds a line from the Told dialog, which offers only those that can be joined" {
  play(() => {
    day = open_monday()
    tab = day.sam.open_tab("/to-tell")
    for step in ["I'll call Brooks", "Told Brooks", "Add them to other lines", "Record as told"] {
      tab.click(step)
    }

    expect tab.is_visible("Choose at least one animal.")
    tab.type("Animals they'd like to meet", "c")
    expect tab.texts(css("[role=option]")) == ["Mochi (Cat)"]
    tab.click("Mochi (Cat)")
    tab.type("Note (optional)", "Likes cats too")
    tab.click("Record as told")
    expect tab.texts(css("#due h3")) == ["Diaz", "Chen"] and tab.is_visible("To tell 2")
    tab.visit("/households/{day.brooks}")
    expect tab.texts(css(".history p"))[..3]
      == ["Mochi · Joined the line", "Biscuit · News of the closed line: Told", "“Likes cats too”"]
  })
}

test "the Told dialog withdraws a household only if that's still the choice" {
  play(() => {
    (day, thinks_again) = (open_monday(), each(false, true))
    tab = day.sam.open_tab("/to-tell")
    for step in ["I'll call Chen", "Told Chen", "Withdraw them, as they've stopped looking"] {
      tab.click(step)
    }

    tab.type("Reason", "Moving house")
    if thinks_again { tab.click("Nothing else changes") }
    tab.click("Record as told")
    expect day.settled(day.chen) == ["Biscuit told by sam"]
    expect day.places(day.chen).size == if thinks_again { 2 } else { 0 }
    tab.visit("/households/{day.chen}")
    expect tab.is_visible("“Moving house”") != thinks_again
  })
}

fn ring_out(caller: TestClient, household: HouseholdId) {
  caller.send(Server.calling.no_answer(call(caller, household)))
}

test "Not reached takes three calls, and 24 hours since the first" {
  first = Moment.epoch()
  expect have_tried_enough([first, first, first + 24h])
  expect have_tried_enough([first, first + 22h, first + 23h, first + 24h])
  expect not have_tried_enough([first, first, first, first + 24h - 1ms])
  expect not have_tried_enough([first, first + 240h])
}

test "No answer puts a card off for four hours, and counts for each animal apart" {
  play(() => {
    (day, is_early) = (open_monday(), each(false, true))
    wait(30m)
    ring_out(day.sam, day.chen)
    wait(3h + 59m)
    expect day.count() == 2 and day.card(day.chen).waits_until is not none
    wait(1m)
    expect day.count() == 3 and day.card(day.chen).waits_until is none

    for gap in [30m, 1h] {
      wait(gap)
      ring_out(day.sam, day.chen)
    }

    wait(1h)
    expect day.settled(day.chen).is_empty() and day.count() == 2
    day.lose_mochi()
    expect day.count() == 4 and day.card(day.chen).waits_until is none

    wait(17h + if is_early { 29m } else { 30m })
    ring_out(day.sam, day.chen)
    tries = day.card(day.chen).news.map(it => Text("{it.animal.name} {it.unanswered.size}"))
    if is_early {
      expect day.settled(day.chen).is_empty() and tries == ["Biscuit 4", "Mochi 1"]
    } else {
      expect day.settled(day.chen) == ["Biscuit not_reached by sam"] and tries == ["Mochi 1"]
    }

    expect day.card(day.chen).waits_until is not none and day.places(day.chen) == ["Clover 3"]
  })
}

test "news that arose during an unanswered call waits with its card, but isn't counted as tried" {
  play(() => {
    day = open_monday()
    sams = call(day.sam, day.chen)
    day.lose_mochi()
    day.sam.send(Server.calling.no_answer(sams))
    expect_no_ending(day.sam, sams, "That call has already ended")
    expect day.card(day.chen).news.map(it => it.unanswered.size) == [1, 0]
    day.kim.send(Server.calling.put_back(call(day.kim, day.chen)))
    expect day.card(day.chen).waits_until is not none and day.count() == 3
  })
}

test "an open screen shows a card under Try later, and brings it back on time" {
  set_time_limit(2m)
  play(() => {
    day = open_monday()
    tab = day.sam.open_tab("/to-tell")
    for step in ["I'll call Diaz", "No answer from Diaz"] { tab.click(step) }
    tab.type("Note (optional)", "Mailbox full")
    tab.click("Record no answer")
    expect tab.texts(css("#due h3")) == ["Brooks", "Chen"] and tab.is_visible("To tell 2")
    expect tab.texts(css("#later h3")) == ["Diaz"] and tab.is_enabled("I'll call Diaz")
    expect tab.texts(css(".unanswered")) == ["1 unanswered call, last Mon, Mar 1, 9:00 AM"]
    expect tab.is_visible("Try again Mon, Mar 1, 1:00 PM")

    tab.hide()  // A hidden tab rests, which keeps the long wait cheap.
    wait(4h - 10s)
    tab.show()
    wait(5s)
    expect tab.is_visible("To tell 2")
    wait(10s)
    expect tab.texts(css("#due h3")) == ["Diaz", "Brooks", "Chen"] and tab.is_visible("To tell 3")
    tab.visit("/households/{day.diaz}")
    expect tab.texts(css(".history p"))[..2] == ["Called with news: No answer", "“Mailbox full”"]
  })
}

test "a card goes when its last news is settled as Not reached, and both histories say so" {
  play(() => {
    day = open_monday()
    for _ in 0..3 {
      wait(12h)
      ring_out(day.sam, day.diaz)
    }

    expect day.list() == ["Brooks", "Chen"]
    tab = day.sam.open_tab("/households/{day.diaz}")
    expect tab.texts(css(".event"))[0] == "Biscuit · News of the closed line: Not reached"
    expect tab.count(css(".event", text: "Called with news: No answer")) == 3
    tab.visit("/animals/{day.biscuit}")
    expect tab.texts(css(".event"))[..2]
      == ["Diaz · News of the closed line: Not reached", "Alvarez · Adopted"]
  })
}

test "the Told dialog names just the animals that the call covers" {
  play(() => {
    day = open_monday()
    day.adopt(day.clover)
    _ = call(day.sam, day.chen)
    day.lose_mochi()
    tab = day.sam.open_tab("/to-tell")
    tab.click("Told Chen")
    expect tab.is_visible("This settles the news of Biscuit and Clover.")
  })
}
