// Takes the steps of "A first adoption" in README.md, so change the two together.
import test_tabs { BrowserTab, css }
import server/scenarios
import ./account { signed_in }
import ./main { play }
import ./shelter { names_in }

with scenarios, test_tabs

fn add_animal(tab: BrowserTab, name: Str, kind: Str) {
  for step in ["Animals", "Add an animal"] { tab.click(step) }
  tab.type("Name", name)
  tab.type("Kind of animal", kind)
  tab.click("Add animal")
}

fn add_household(tab: BrowserTab, name: Str, phone: Str, wanted: [Str]) {
  for step in ["Households", "Add a household"] { tab.click(step) }
  tab.type("Name", name)
  tab.type("Phone", phone)
  for option in wanted {
    tab.type("Animals they'd like to meet", option.cut(' ').0)
    tab.click(option)
  }

  tab.click("Add household")
}

test "README.md's example runs as it's shown, from an empty shelter" {
  play(() => {
    tab = signed_in("admin").open_tab("/")
    add_animal(tab, "Biscuit", "dog")
    add_animal(tab, "Mochi", "cat")
    add_household(tab, "Alvarez", "503-555-0101", ["Biscuit (Dog)", "Mochi (Cat)"])
    add_household(tab, "Brooks", "503-555-0102", ["Mochi (Cat)"])
    tab.click("Call board")
    expect names_in(tab, "to-call") == ["Biscuit", "Alvarez", "Mochi", "Alvarez"]
    expect tab.count(css("#to-call small", text: "Call next")) == 2

    for step in ["Offer a meeting with Biscuit", "Place the hold"] { tab.click(step) }
    expect tab.is_visible("Biscuit is on hold. Call 503-555-0101.")
    expect names_in(tab, "on-hold") == ["Biscuit", "Alvarez"]
    expect names_in(tab, "to-call") == ["Mochi", "Brooks"]
    expect tab.is_visible("No. 2 in line. Everyone ahead is considering another animal.")

    for step in ["Offer a meeting with Mochi", "Place the hold", "Oversight"] { tab.click(step) }
    expect tab.texts(css("td:not(:nth-child(5))")) == [
      "Alvarez",
      "Mochi while No. 1",
      "Was considering Biscuit",
      "Brooks by Supervisor",
      "No. 1 in line",
    ]

    for step in ["Call board", "Adopt Biscuit", "Record the adoption"] { tab.click(step) }
    expect tab.is_visible("1 animal looking for a home")
    expect tab.texts(css("article .name, article .badge, .party small"))
      == ["Mochi", "1 in line", "On hold for", "Brooks"]
  })
}
