// The call board, as counselors use it.
import test_tabs { css }
import server/scenarios { becomes_true, wait }
import ./main { play }
import ./people { invited }
import ./records { Name }
import ./shelter { add_animal, names_in, open_shelter }
import ./lines

with scenarios, test_tabs

test "a counselor offers a meeting, records a pass, and then an adoption" {
  play(() => {
    _ = open_shelter()
    tab = invited("cy", :counselor).0.open_tab("/")
    expect names_in(tab, "to-call") == ["Biscuit", "Alvarez", "Mochi", "Alvarez"]
    expect tab.texts(css(".remarks li")) == [
      "Also next for Mochi, and can hold only one.",
      "Also next for Biscuit, and can hold only one.",
    ]

    tab.click("Offer a meeting with Biscuit")
    tab.click("Place the hold")
    expect names_in(tab, "on-hold") == ["Biscuit", "Alvarez"]
    expect tab.has_text(css("#on-hold"), "Offered by cy")
      and tab.is_visible("Next if they pass: Brooks")
    expect names_in(tab, "to-call") == ["Mochi", "Chen"]
    expect tab.texts(css("#to-call .phone, #to-call li"))
      == ["503-555-0103", "No. 2 in line. Everyone ahead is considering another animal."]

    tab.click("Pass on Biscuit")
    tab.click("Record the pass")
    expect names_in(tab, "to-call") == ["Biscuit", "Brooks", "Mochi", "Alvarez"]
    expect tab.texts(css("#to-call .badge")) == ["2", "2 in line", "3 in line"]

    tab.click("Offer a meeting with Mochi")
    tab.click("Place the hold")
    tab.click("Adopt Mochi")
    tab.click("Record the adoption")
    expect tab.texts(css("main .name")) == ["Biscuit", "Brooks"]
    expect tab.is_visible("1 animal looking for a home")
  })
}

test "a card names five other animals that its household is next for, and counts the rest" {
  play(() => {
    shelter = open_shelter()
    for number in 1..=7 {
      pup = add_animal(shelter.supervisor, Name("Pup {number}"))
      first = shelter.household(if number == 2 { :brooks } else { :alvarez })
      shelter.supervisor.send(Server.lines.join(pup, first))
    }

    remarks = shelter.supervisor.open_tab("/").texts(css(".remarks li"))
    expect remarks.size == 8
    expect remarks[0]
      == "Also next for Mochi, Pup 1, Pup 3, Pup 4, Pup 5, and 2 more, and can hold only one."
    expect remarks[7]
      == "Also next for Biscuit, Mochi, Pup 1, Pup 3, Pup 4, and 2 more, and can hold only one."
  })
}

test "the board says why there's nobody to call, and gives staff no buttons" {
  play(() => {
    var shelter = open_shelter()
    shelter.admit(:clover, [:alvarez])
    shelter.admit(:pip)
    shelter.offer(:biscuit, :alvarez)
    tab = invited("sam").0.open_tab("/")
    expect tab.texts(css("#idle .name, #idle p")) == [
      "Clover",
      "Everyone in line is considering another animal.",
      "Pip",
      "Nobody is in line yet.",
    ]
    expect tab.count(css(".standing button")) == 0
  })
}

test "of two counselors who are about to call the same household, the second is told" {
  play(() => {
    _ = open_shelter()
    cy = invited("cy", :counselor).0.open_tab("/")
    di = invited("di", :counselor).0.open_tab("/")
    cy.click("Offer a meeting with Biscuit")
    di.click("Offer a meeting with Mochi")
    cy.click("Place the hold")
    wait(3s)
    di.click("Place the hold")
    expect di.is_visible("Alvarez is already considering Biscuit.")
    di.click("Cancel")
    expect names_in(di, "to-call") == ["Mochi", "Chen"]
  })
}

test "an offer whose reply is lost ends as one hold, with no complaint" {
  play(() => {
    tab = open_shelter().supervisor.open_tab("/")
    tab.click("Offer a meeting with Biscuit")
    tab.set_network(each(:lost_request(1), :lost_reply(1)), only: "/_calls/holds/offer")
    tab.click("Place the hold")
    expect becomes_true(45s, () => not tab.is_visible("Place the hold"))
    expect names_in(tab, "on-hold") == ["Biscuit", "Alvarez"]
  })
}

test "the hold that's due first comes first, and a search finds a caller's card" {
  play(() => {
    shelter = open_shelter()
    shelter.offer(:mochi, :alvarez)
    wait(49h)
    shelter.offer(:biscuit, :brooks)
    tab = shelter.supervisor.open_tab("/")
    expect names_in(tab, "on-hold") == ["Mochi", "Alvarez", "Biscuit", "Brooks"]
    expect tab.is_visible("1 hold has stalled")
    tab.type("Search", "brooks")
    expect names_in(tab, "on-hold") == ["Biscuit", "Brooks"]
    tab.type("Search", "zebra")
    expect tab.is_visible("Nothing on the board matches that.")
  })
}
