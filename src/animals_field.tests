// "Animals they'd like to meet", which is in Told and in Add a household.
import test_tabs { BrowserTab, css }
import server/scenarios
import ./availability
import ./friday { Friday, open_friday }
import ./households
import ./lines
import ./main { play }
import ./to_tell

with scenarios, test_tabs

const field = "Animals they'd like to meet"
const not_picked = "Pick the animal from the list, or clear this text."

fn pick(tab: BrowserTab, label: Str) {
  tab.type(field, label.first_bytes(3))
  tab.click(css("[role=option]", text: label))
}

// The messages that are beside the field.
fn refusals(tab: BrowserTab) -> List<Text> {
  tab.texts(css(".stack:has(> label[for=wanted-animals]) .field-error"))
}

fn open_told(day: Friday) -> BrowserTab {
  day.sam.send(Server.availability.mark_gone(day.clover, "Reclaimed"))
  tab = day.sam.open_tab("/to-tell")
  for step in ["I'll call Diaz", "Told Diaz", "Add them to other lines"] { tab.click(step) }
  tab
}

fn open_new_household(day: Friday) -> BrowserTab {
  tab = day.sam.open_tab("/households")
  tab.click("Add a household")
  tab.type("Name", "Evans")
  tab.type("Phone", "503-555-0105")
  tab
}

// This is none if there's no such household.
fn places(day: Friday, name: Str) -> List<Text>? {
  file = try day.sam.send(Server.households.list()).first_where(it => it.details.name == name)
  day.sam.send(Server.lines.for_household(file.id)).map(it => "{it.animal.name} {it.position}")
}

type Remedy = pick_it | clear_it | join_none

test "Told is refused while an animal is typed but not picked, and keeps what was entered" {
  play(() => {
    (day, remedy) = (open_friday(), each(Remedy.all))
    tab = open_told(day)
    pick(tab, "Mochi (Cat)")
    tab.type(field, "Pip")
    tab.type("Note (optional)", "Likes birds")
    tab.click("Record as told")
    expect refusals(tab) == [not_picked]
    expect tab.texts(css(".chip")) == ["Mochi (Cat)"] and tab.value(field) == "Pip"
    expect tab.value("Note (optional)") == "Likes birds"
    expect places(day, "Diaz") == []
    expect day.sam.send(Server.to_tell.cards()).map(card => card.call?.caller) == [none, "sam"]

    match remedy {
      :pick_it => pick(tab, "Pip (Bird)")
      :clear_it => tab.type(field, "")
      :join_none => tab.click("Nothing else changes")
    }

    tab.click("Record as told")
    expect tab.is_visible("Recorded that Diaz was told.")
    expect places(day, "Diaz") == match remedy {
      :pick_it => ["Mochi 4", "Pip 2"]
      :clear_it => ["Mochi 4"]
      :join_none => []
    }
  })
}

test "a household isn't added while its animals field has text that wasn't picked" {
  play(() => {
    (day, typed) = (open_friday(), each("Mochi", "Zzz", "Mochi (Cat)"))
    tab = open_new_household(day)
    tab.type(field, typed)
    tab.press("tab")
    tab.click("Add household")
    expect refusals(tab) == [not_picked] and places(day, "Evans") is none
    expect ["Name", "Phone", field].map(label => tab.value(label))
      == ["Evans", "503-555-0105", typed]
  })
}

test "a household whose animals field is blank is added to no line" {
  play(() => {
    day = open_friday()
    tab = open_new_household(day)
    tab.type(field, each("", "  ", "\u{a0}"))
    tab.press("tab")
    tab.click("Add household")
    expect places(day, "Evans") == []
  })
}
