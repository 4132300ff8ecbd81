// How long names fit on a phone.
import test_tabs { BoundingBox, BrowserTab, css }
import server/scenarios { TestClient }
import ./account { signed_in }
import ./holds
import ./households { Details }
import ./main { play }
import ./records { AnimalId, HouseholdId, Name, Phone }
import ./shelter { add_animal }

with scenarios, test_tabs

// Enters a household that's in the line of `wanted`, and that holds a new animal.
fn add_holder(staff: TestClient, details: Details, held: Name, wanted: AnimalId) -> HouseholdId {
  animal = add_animal(staff, held)
  household = staff.send(Server.households.add(details, [animal, wanted]))
  _ = staff.send(Server.holds.offer(animal, household))
  household
}

fn open_phone(staff: TestClient, address: Str) -> BrowserTab {
  tab = staff.open_tab(address)
  tab.resize(375, 740)
  tab
}

// A line of text is about 20 pixels high.
fn lines_taken(name: BoundingBox) -> Int { (name.height / 20.0).round().to_int_clamped(0, 99) }

fn expect_within_screen(tab: BrowserTab, selector: Str) {
  expect not tab.overflows_horizontally(css("html"))
  for box in tab.bounding_boxes(css(selector)) {
    expect 0.0 <= box.x and box.x + box.width <= 375.0
  }
}

test "a long animal's name leaves the other names in a line readable on a phone" {
  set_time_limit(2m)
  play(() => {
    staff = signed_in("admin")
    mochi = add_animal(staff, "Mochi", :cat)
    duke: Name = "Sir Reginald Fluffington the Third, Duke of the Back Kennels"
    first = Details { name: "Alvarez-Montgomery", phone: "503-555-0101" }
    alvarez = add_holder(staff, first, "Sir Reginald Fluffington", mochi)
    okafor = add_holder(staff, Details { name: "Okafor", phone: "503-555-0102" }, duke, mochi)

    tab = open_phone(staff, "/animals/{mochi}")
    names = tab.bounding_boxes(css(".line .name")).map(lines_taken)
    expect names.size == 2 and names[0] <= 2 and names[1] == 1
    expect_within_screen(tab, ".line .badge, .line button")

    for (household, most) in [(alvarez, 2), (okafor, 3)] {
      tab.visit("/households/{household}")
      animals = tab.bounding_boxes(css(".line .name")).map(lines_taken)
      expect animals.size == 2 and animals[0] == 1 and animals[1] <= most
      expect_within_screen(tab, ".line .badge, .line button")
    }
  })
}

// From the shortest name to the longest, with and without places to break it.
fn allowed_names() -> List<Name> {
  [
    "Al",
    "Sir Reginald Fluffington",
    "Sir Reginald Fluffington the Third, Duke of the Back Kennels",
    Name("W".repeat(60)),
    Name("猫".repeat(60)),
  ]
}

// Every row shows all of its name, at 12 characters or more to a line, with its × level with that.
fn expect_readable_line(tab: BrowserTab) {
  expect_within_screen(tab, ".line .name, .line .badge, .line button")
  expect not tab.overflows_horizontally(css(".line li, .line li *:not(.name, svg, svg *)"))
  for i, name in tab.texts(css(".line .name")) {
    row: Text = ".line > li:nth-child({i + 1})"
    box = tab.bounding_box(css("{row} .name"))
    expect lines_taken(box) <= name.char_count().ceil_div(12)
    if tab.count(css("{row} button")) == 0 { continue }
    exit = tab.bounding_box(css("{row} button"))
    expect box.x + box.width <= exit.x
      and exit.y < box.y + box.height
      and box.y < exit.y + exit.height
  }
}

test "any names can be read in a line on a phone, each beside its own ×" {
  set_time_limit(2m)
  play(() => {
    (staff, animal_name) = (signed_in("admin"), each(allowed_names()))
    wanted = add_animal(staff, animal_name)
    var households = List<HouseholdId>()
    for i, name in allowed_names() {
      details = Details { name, phone: Phone("503-555-010{i}") }
      households.push(add_holder(staff, details, animal_name, wanted))
    }

    next = Details { name: animal_name, phone: "503-555-0199" }
    _ = staff.send(Server.households.add(next, [wanted]))
    tab = open_phone(staff, "/animals/{wanted}")
    expect tab.count(css(".line > li")) == 6
    expect_readable_line(tab)
    for household in households {
      tab.visit("/households/{household}")
      expect_readable_line(tab)
      tab.click(css(".line button"))
      expect not tab.overflows_horizontally(css("dialog"))
      tab.click("Cancel")
    }
  })
}
