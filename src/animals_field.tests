// "Animals they'd like to meet", which is in Told and in Add a household.
import test_tabs { BrowserTab, css }
import server/scenarios
import ./households
import ./main { play }
import ./shelter { Shelter, places_of, shelter_with_hold }

with scenarios, test_tabs

const field = "Animals they'd like to meet"
const not_picked = "Pick the animal from the list, or clear this text."

fn pick(tab: BrowserTab, label: Str) {
  tab.type(field, label.first_bytes(3))
  tab.click(css("[role=option]", text: label))
}

fn picked(tab: BrowserTab) -> List<Text> {
  tab.texts(css(".chip")).map(chip => chip.replace("×", "").trim())
}

// The messages that are beside the field.
fn refusals(tab: BrowserTab) -> List<Text> {
  tab.texts(css(".stack:has(> label[for=wanted-animals]) .field-error"))
}

fn open_told(shelter: Shelter) -> BrowserTab {
  shelter.mark_gone(:clover)
  tab = shelter.user(:sam).open_tab("/to-tell")
  for step in ["I'll call Diaz", "Told Diaz", "Add them to other lines"] { tab.click(step) }
  tab
}

fn open_new_household(shelter: Shelter) -> BrowserTab {
  tab = shelter.user(:sam).open_tab("/households")
  tab.click("Add a household")
  tab.type("Name", "Evans")
  tab.type("Phone", "503-555-0105")
  tab
}

// A form may not have entered the household yet, and then this is none.
fn places_if_entered(shelter: Shelter, name: Str) -> List<Text>? {
  sam = shelter.user(:sam)
  file = try sam.send(Server.households.list()).first_where(it => it.details.name == name)
  places_of(sam, file.id)
}

type Remedy = pick_it | clear_it | join_none

test "Told is refused while an animal is typed but not picked, and keeps what was entered" {
  set_time_limit(2m)
  play(() => {
    (shelter, remedy) = (shelter_with_hold(), each(Remedy.all))
    tab = open_told(shelter)
    pick(tab, "Mochi (Cat)")
    tab.type(field, "Pip")
    tab.type("Note (optional)", "Likes birds")
    tab.click("Record as told")
    expect refusals(tab) == [not_picked]
    expect picked(tab) == ["Mochi (Cat)"] and tab.value(field) == "Pip"
    expect tab.value("Note (optional)") == "Likes birds"
    expect shelter.places(:diaz) == []
    expect shelter.cards().map(card => card.call?.caller) == [none, "sam"]

    match remedy {
      :pick_it => pick(tab, "Pip (Bird)")
      :clear_it => tab.type(field, "")
      :join_none => tab.click("Nothing else changes")
    }

    tab.click("Record as told")
    expect tab.is_visible("Recorded that Diaz was told.")
    expect shelter.places(:diaz) == match remedy {
      :pick_it => ["Mochi 4", "Pip 2"]
      :clear_it => ["Mochi 4"]
      :join_none => []
    }
  })
}

test "a household isn't added while its animals field has text that wasn't picked" {
  set_time_limit(2m)
  play(() => {
    (shelter, typed) = (shelter_with_hold(), each("Mochi", "Zzz", "Mochi (Cat)"))
    tab = open_new_household(shelter)
    tab.type(field, typed)
    tab.press("tab")
    tab.click("Add household")
    expect refusals(tab) == [not_picked] and places_if_entered(shelter, "Evans") is none
    expect ["Name", "Phone", field].map(label => tab.value(label))
      == ["Evans", "503-555-0105", typed]
  })
}

test "a household whose animals field is blank is added to no line" {
  set_time_limit(2m)
  play(() => {
    shelter = shelter_with_hold()
    tab = open_new_household(shelter)
    tab.type(field, each("", "  ", "\u{a0}"))
    tab.press("tab")
    tab.click("Add household")
    expect places_if_entered(shelter, "Evans") == []
  })
}

table Pet | label: Str      | place: Str {
  biscuit | "Biscuit (Dog)" | "Biscuit 4"
  mochi   | "Mochi (Cat)"   | "Mochi 4"
}

// Each of these leaves something in the list. An empty one needs Chromium, which is much slower,
// so that's left to the tests above.
table Word | text: Str {
  nothing  | ""
  space    | " "
  name     | "Pip"
  part     | "bir"
  label    | "Pip (Bird)"
}

type Form = told | new_household

type Input =
  | type_in(Word)
  | paste(Word)
  | pick(Pet)
  | pick_by_keys(Pet)
  | close_list
  | backspace
  | remove(Pet)
  | leave
  | send

type Inputs = List<Input> where it.size <= 8

fn enter(tab: BrowserTab, input: Input) {
  match input {
    :type_in(word) => tab.type(field, word.text)
    :paste(word) => {
      tab.type(field, "")
      tab.paste(field, word.text)
    }
    :pick(pet) | :pick_by_keys(pet) if picked(tab).has(pet.label) => {}
    :pick(pet) => pick(tab, pet.label)
    :pick_by_keys(pet) => {
      tab.type(field, pet.label)
      for key in ["down", "enter"] { tab.press(key) }
    }
    :close_list => {
      tab.type(field, "Pip")
      tab.press("escape")
    }
    :backspace => tab.press_in(field, "backspace")
    :remove(pet) => if picked(tab).has(pet.label) { tab.press_in("Remove: {pet.label}", "enter") }
    :leave | :send => tab.focus("Cancel")
  }
}

// What's right is read from the screen, just before the form is sent.
fn expect_shown_is_joined(form: Form, inputs: List<Input>) {
  play(() => {
    shelter = shelter_with_hold()
    (tab, button, name) = match form {
      :told => (open_told(shelter), "Record as told", "Diaz")
      :new_household => (open_new_household(shelter), "Add household", "Evans")
    }

    before = places_if_entered(shelter, name)
    for input in inputs + [Input.send] {
      enter(tab, input)
      if input is not :send { continue }
      (chips, text) = (picked(tab), tab.value(field))
      tab.press_in(button, "enter")
      if text.is_blank() and (form is :new_household or not chips.is_empty()) {
        shown = Pet.all.filter(pet => chips.has(pet.label))
        expect places_if_entered(shelter, name) == shown.map(pet => Text(pet.place))
        return
      }

      expect refusals(tab) == if text.is_blank() { [] } else { [not_picked] }
      expect places_if_entered(shelter, name) == before
      expect picked(tab) == chips and tab.value(field) == text
    }
  })
}

test "a form joins every line that its field shows, or is refused" (form: Form, inputs: Inputs) {
  expect_shown_is_joined(form, inputs)
}

test "so it does after each kind of input, with or without an animal that's been picked" {
  inputs: List<Input> = each([], [:pick(:biscuit)])
  last: List<Input> = each(
    [:paste(:name)],
    [:pick_by_keys(:mochi)],
    [:close_list],
    [:backspace],
    [:type_in(:name), :remove(:biscuit)],
  )

  expect_shown_is_joined(each(Form.all), inputs + last)
}
