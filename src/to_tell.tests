import test_tabs { css }
import server/scenarios { becomes_true, kill, start, wait }
import ./account { joined, signed_in }
import ./availability
import ./main { play }
import ./people { invited }
import ./shelter { on_card, seen_household, shelter_with_news }
import ./skips

with scenarios, test_tabs

test "an adoption owes news to the rest of the line, in its order, and a restart loses none" {
  play(() => {
    shelter = shelter_with_news()
    kill()
    start([])
    expect shelter.to_tell() == ["Diaz", "Brooks", "Chen"] and shelter.count_to_tell() == 3
    expect shelter.cards().all(it => it.news.map(item => item.fate) == [:adopted])
    expect not shelter.user(:sam).post_call(Server.to_tell.cards()).body.contains("Alvarez")

    newcomer = joined("mal")
    expect newcomer.send(Server.to_tell.cards()) fails e and e.kind is :forbidden
    expect newcomer.send(Server.to_tell.count()) fails e and e.kind is :forbidden
  })
}

test "an animal that leaves owes news too, and a household has one card for all of its news" {
  play(() => {
    shelter = shelter_with_news()
    shelter.mark_gone(:mochi, "Reclaimed by owner")
    expect shelter.to_tell() == ["Diaz", "Brooks", "Chen", "Evans"] and shelter.count_to_tell() == 4
    expect shelter.news(:chen) == ["Biscuit", "Mochi"]
    expect shelter.card(:chen).news.map(it => it.fate) == [:adopted, :gone("Reclaimed by owner")]
  })
}

test "a household that adopts or withdraws needs no news, even if it looks again" {
  play(() => {
    shelter = shelter_with_news()
    shelter.adopt(:clover)
    expect shelter.to_tell() == ["Diaz", "Chen", "Evans"]
    shelter.user(:kim).send(
      Server.availability.withdraw(
        seen_household(shelter.user(:kim), shelter.household(:chen)),
        "Moving house",
      )
    )
    for household in [shelter.household(:brooks), shelter.household(:chen)] {
      shelter.user(:sam)
        .send(Server.availability.look_again(seen_household(shelter.user(:sam), household)))
    }

    expect shelter.to_tell() == ["Diaz", "Evans"] and shelter.count_to_tell() == 2
    expect shelter.settled(:brooks) == ["Biscuit no_longer_needed by Supervisor"]
    expect shelter.settled(:chen)
      == ["Biscuit no_longer_needed by kim", "Clover no_longer_needed by kim"]
  })
}

test "a card has what a caller needs, and doesn't name the adopter" {
  play(() => {
    shelter = shelter_with_news()
    tab = shelter.user(:sam).open_tab("/")
    tab.click("To tell 3")
    expect tab.texts(css("#due h3")) == ["Diaz", "Brooks", "Chen"]
    expect tab.texts(css(".news p")) == List.filled(3, Text("Biscuit · Adopted"))
    expect not tab.screen().contains("Alvarez")
    expect on_card(tab, shelter.household(:diaz), "a.phone") == ["503-555-0104"]
    expect on_card(tab, shelter.household(:diaz), "> .notes") == ["Call after 4"]
    expect on_card(tab, shelter.household(:diaz), ".places li") == ["In no line"]
    expect on_card(tab, shelter.household(:brooks), ".places li")
      == ["Holds Clover (No. 1 in line)"]
    expect on_card(tab, shelter.household(:chen), ".places li")
      == ["No. 3 for Clover", "No. 2 for Mochi"]

    wait(1m)
    shelter.mark_gone(:mochi, "Reclaimed by owner")
    expect becomes_true(5s, () => tab.is_visible("To tell 4") and tab.is_visible("Evans"))
    expect on_card(tab, shelter.household(:chen), ".news p")
      == ["Biscuit · Adopted", "Mochi · Reclaimed by owner"]
    expect on_card(tab, shelter.household(:chen), ".news small")
      == ["Line closed Mon, Mar 1, 9:00 AM", "Line closed Mon, Mar 1, 9:01 AM"]
  })
}

test "To tell says when it's empty, and isn't offered to a newcomer" {
  play(() => {
    tab = signed_in("admin").open_tab("/to-tell")
    expect tab.is_visible("Nobody is waiting for news.") and tab.is_visible("To tell 0")
    outside = joined("mal").open_tab("/account")
    expect outside.is_visible("Your account") and not outside.screen().contains("To tell")
    outside.visit("/to-tell")
    expect outside.is_visible("A supervisor has to give you a role first.")
  })
}

test "the board says what a holder is owed, and whoever is next if they pass" {
  play(() => {
    shelter = shelter_with_news()
    tab = shelter.user(:sam).open_tab("/")
    expect tab.texts(css(".owed")) == ["Brooks is owed news of Biscuit"]
    shelter.join(:mochi, :brooks)
    shelter.mark_gone(:mochi, "Reclaimed by owner")
    wait(5s)
    expect tab.texts(css(".owed"))
      == ["Brooks is owed news of Biscuit and Mochi", "Evans is owed news of Mochi"]
  })
}

test "the board links to the next household's card, and a call on it doesn't stop an offer" {
  play(() => {
    shelter = shelter_with_news()
    shelter.adopt(:clover)
    kims = shelter.take_card(:evans, by: :kim)
    tab = invited("cy", :counselor).0.open_tab("/")
    expect tab.texts(css("#to-call .name")) == ["Mochi", "Evans"]
    tab.click("Evans is owed news of Clover")
    expect tab.texts(css(".linked h3")) == ["Evans"]

    for step in ["Call board", "Offer a meeting with Mochi", "Place the hold"] { tab.click(step) }
    expect tab.texts(css("#on-hold .name")) == ["Mochi", "Evans"]
    expect shelter.supervisor.send(Server.skips.list()).is_empty()
    expect shelter.card(:evans).call?.id == kims
  })
}

test "To tell and a supervisor's navigation fit a phone and a tablet" {
  set_time_limit(2m)
  play(() => {
    tab = shelter_with_news().supervisor.open_tab("/to-tell")
    for width in [360, 769, 1024, 1088] {
      tab.resize(width, 740)
      expect not tab.overflows_horizontally(css(".shell"))
      expect not tab.bounding_box("People").overlaps(tab.bounding_box("Your account"))
    }
  })
}
