import tasks
import test_tabs { css }
import server/scenarios { TestClient, becomes_true, kill, start, wait }
import ./account { joined }
import ./history
import ./main { play }
import ./to_tell { on_card, open_monday }

with scenarios, test_tabs

fn call(caller: TestClient, household: HouseholdId) -> CallId {
  caller.send(Server.calling.take_card(household))
}

test "when several people take a card at once, or take it over, just one gets it" {
  play(() => {
    day = open_monday()
    if each(false, true) {
      _ = call(day.supervisor, day.diaz)
      wait(15m)
    }

    taking = Server.calling.take_card(day.diaz)
    statuses =
      simulate(only: [], () => tasks.map([day.sam, day.kim], it => it.post_call(taking).status()))
    expect statuses.sorted() == [200, 400]
    expect day.card(day.diaz).call?.caller == if statuses[0] == 200 { "sam" } else { "kim" }
  })
}

test "a card is its caller's alone for 15 minutes, even through a restart" {
  play(() => {
    day = open_monday()
    sams = call(day.sam, day.diaz)
    expect day.kim.send(Server.calling.put_back(sams)) fails e
      and e.message == "sam has taken this card, so nothing was recorded."
    kill()
    start([])
    wait(14m + 55s)
    for other in [day.kim, day.supervisor] {
      expect call(other, day.diaz) fails e and e.message == "sam is already calling Diaz."
    }

    wait(5s)
    _ = call(day.kim, day.diaz)
    expect day.sam.send(Server.calling.put_back(sams)) fails e
      and e.message == "kim has taken this card, so nothing was recorded."
    expect call(day.sam, day.diaz) fails e and e.message == "kim is already calling Diaz."
  })
}

test "putting a card back frees it, and records nothing" {
  play(() => {
    day = open_monday()
    entries = day.sam.send(Server.history.of_household(day.diaz))
    first = call(day.sam, day.diaz)
    day.sam.send(Server.calling.put_back(first))
    expect day.card(day.diaz).call is none and day.list() == ["Diaz", "Brooks", "Chen"]
    expect day.sam.send(Server.history.of_household(day.diaz)) == entries

    _ = call(day.sam, day.diaz)
    expect day.sam.send(Server.calling.put_back(first)) fails e
      and e.message == "That call has already ended, so nothing was recorded."
  })
}

test "a newcomer can't take a card, and nobody can if no news is owed" {
  play(() => {
    day = open_monday()
    expect call(joined("mal"), day.diaz) fails e and e.kind is :forbidden
    expect call(day.sam, day.evans) fails e and e.message == "Evans is no longer owed any news."
  })
}

test "colleagues see who has a card, and are offered it after 15 minutes" {
  play(() => {
    day = open_monday()
    (sams, kims) = (day.sam.open_tab("/to-tell"), day.kim.open_tab("/to-tell"))
    sams.click("I'll call Chen")
    day.lose_mochi()
    expect becomes_true(5s, () => kims.is_visible("sam is calling") and kims.is_visible("Evans"))
    expect kims.is_visible("Since Mon, Mar 1, 9:00 AM. You can take over at 9:15 AM.")
    expect on_card(kims, day.chen, "button").is_empty() and sams.is_visible("You're calling")
    expect on_card(kims, day.chen, ".news li:last-child .badge")
      == ["New, and not part of this call"]
    expect kims.count(css(".news .badge")) == 1

    wait(15m + 5s)
    kims.click("I'll call Chen instead")
    expect becomes_true(5s, () => sams.is_visible("kim is calling"))
    expect kims.count(css(".news .badge")) == 0
    kims.click("Put back Chen's card")
    expect becomes_true(5s, () => on_card(sams, day.chen, ".steps") == ["I'll call"])
  })
}
