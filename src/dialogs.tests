// What the dialogs do when the connection is slow, or a record changes while one is open.
import test_tabs { BrowserTab, css }
import server/scenarios { wait }
import ./households { Details }
import ./main { play }
import ./records { Phone }
import ./shelter { Family, Shelter, edit_household, shelter_with_hold }

with scenarios, test_tabs

// ## Which dialog opens
// Switch has to wait for its list, so on a slow connection another may be asked for meanwhile.

fn open_dialogs(tab: BrowserTab) -> List<Text> { tab.texts(css("dialog h2")) }

fn press_slowly(tab: BrowserTab, button: Str, delay: Duration) {
  tab.set_network(:late_reply(delay), only: "/_calls/switching/choices")
  tab.click(button)
}

test "a slow Switch opens when its reply comes" {
  play(() => {
    tab = shelter_with_hold().user(:lee).open_tab("/")
    press_slowly(tab, "Switch from Biscuit", 5s)
    expect open_dialogs(tab).is_empty() and tab.texts(css("button[aria-busy]")) == ["Switch"]
    wait(10s)
    expect open_dialogs(tab) == ["Switch Alvarez from Biscuit"]
    expect tab.count(css("button[aria-busy]")) == 0
  })
}

// A page asks again after 2 seconds, so only a shorter delay decides which reply comes first.
test "of two Switches, only the second opens, whichever reply comes first" {
  play(() => {
    (first, second) = each((5s, 0s), (5s, 5s), (1500ms, 500ms), (500ms, 1500ms))
    shelter = shelter_with_hold()
    shelter.offer(:pip, :brooks, by: :lee)
    tab = shelter.user(:lee).open_tab("/")
    press_slowly(tab, "Switch from Biscuit", first)
    press_slowly(tab, "Switch from Pip", second)
    for _ in 0..40 {
      expect not tab.is_visible("Switch Alvarez from Biscuit")
      wait(250ms)
    }

    expect open_dialogs(tab) == ["Switch Brooks from Pip"]
  })
}

test "a late Switch leaves an open Pass and its note alone, and doesn't open afterwards" {
  play(() => {
    (shelter, cancels) = (shelter_with_hold(), each(false, true))
    shelter.offer(:pip, :brooks, by: :lee)
    tab = shelter.user(:lee).open_tab("/")
    press_slowly(tab, "Switch from Biscuit", 5s)
    tab.click("Pass on Pip")
    tab.type("Note (optional)", "Too loud")
    if cancels {
      tab.click("Cancel")
    } else {
      wait(10s)
      expect open_dialogs(tab) == ["Brooks is passing on Pip"]
      expect tab.value("Note (optional)") == "Too loud"
      tab.click("Record the pass")
      expect shelter.holds() == ["Alvarez holds Biscuit"]
    }

    wait(10s)
    expect open_dialogs(tab).is_empty()
  })
}

test "a late Switch doesn't follow a counselor to another screen" {
  play(() => {
    tab = shelter_with_hold().user(:lee).open_tab("/")
    press_slowly(tab, "Switch from Biscuit", 5s)
    tab.click("Biscuit")
    wait(10s)
    expect tab.is_visible("The line") and open_dialogs(tab).is_empty()
  })
}

type Screen = board | animal_file | household_file

fn Screen.address(self, shelter: Shelter) -> Text {
  match self {
    :board => "/"
    :animal_file => "/animals/{shelter.animal(:biscuit)}"
    :household_file => "/households/{shelter.household(:alvarez)}"
  }
}

// Each button that asks for a dialog, with that dialog's title. The first is always a Switch.
fn Screen.buttons(self) -> List<(Text, Text)> {
  on_the_hold: List<(Text, Text)> = [
    ("Switch from Biscuit", "Switch Alvarez from Biscuit"),
    ("Pass on Biscuit", "Alvarez is passing on Biscuit"),
    ("Adopt Biscuit", "Alvarez is adopting Biscuit"),
    ("Schedule the meeting with Biscuit", "Alvarez and Biscuit"),
    ("End hold on Biscuit", "End the hold on Biscuit"),
  ]

  others: List<(Text, Text)> = match self {
    :board => [
      ("Switch from Pip", "Switch Brooks from Pip"),
      ("Offer a meeting with Mochi", "Offer Chen a meeting with Mochi"),
    ]
    :animal_file => [
      ("Edit", "Edit Biscuit"),
      ("Take Chen off Biscuit's line", "Take Chen off Biscuit's line?"),
    ]
    :household_file => [
      ("Edit", "Edit Alvarez"),
      ("Take Alvarez off Mochi's line", "Take Alvarez off Mochi's line?"),
    ]
  }

  on_the_hold + others
}

type Button = Int where 0 <= it < 7

table Lag | time: Duration {
  brief   | 300ms
  slow    | 1500ms
  stuck   | 5s
}

type Move = switch(Lag) | press(Button, Lag) | cancel | pause
type Moves = List<Move> where it.size <= 8

// What a counselor has last asked for and not closed, and whether they've seen it yet.
data Desk { tab: BrowserTab, wanted: List<Text> = [], has_opened: Bool = false }

fn Desk.watch(edit self, time: Duration) {
  for _ in 0..time.ms() / 200 {
    shown = open_dialogs(@tab)
    expect shown == @wanted or (shown.is_empty() and not @has_opened)
    @has_opened = not shown.is_empty()
    wait(200ms)
  }
}

fn Desk.cancel(edit self) {
  if open_dialogs(@tab).is_empty() { return }
  @tab.press("escape")
  (@wanted, @has_opened) = ([], false)
}

fn Desk.press(edit self, button: (Text, Text), lag: Lag) {
  @tab.set_network(:late_reply(lag.time), only: "/_calls/switching/choices", optional: true)
  @cancel()  // An open dialog covers the other buttons.
  @tab.click(button.0)
  @wanted = [button.1]
}

fn expect_last_dialog(screen: Screen, moves: [Move]) {
  play(() => {
    shelter = shelter_with_hold()
    shelter.offer(:pip, :brooks, by: :lee)
    var desk = Desk { tab: shelter.supervisor.open_tab(screen.address(shelter)) }
    for move in moves {
      match move {
        :switch(lag) => desk.press(screen.buttons()[0], lag)
        :press(button, lag) => desk.press(screen.buttons()[button], lag)
        :cancel => desk.cancel()
        :pause => desk.watch(600ms)
      }

      desk.watch(200ms)
    }

    desk.watch(6s)
    expect open_dialogs(desk.tab) == desk.wanted
  })
}

test "only the dialog that was asked for last opens, and it stays" (screen: Screen, moves: Moves) {
  expect_last_dialog(screen, moves)
}

test "every dialog overtakes a slow Switch, and pressing Switch again overtakes that" {
  (screen, button) = (each(Screen.all), Button(each(0..7)))
  moves: List<Move> = [:switch(:slow), :press(button, :slow)]
  expect_last_dialog(screen, moves + each([], [:cancel], [:switch(:brief)]))
}

// ## A Phone that's corrected under an open dialog

test "after an offer, the number to call is the one that was saved when the hold was placed" {
  play(() => {
    (shelter, phone) = (shelter_with_hold(), Phone(each("503-555-0102", "503-555-0120")))
    tab = shelter.user(:lee).open_tab("/")
    tab.click("Offer a meeting with Pip")
    corrected = Details { ..Family.brooks.details(), phone }
    edit_household(shelter.user(:sam), shelter.household(:brooks), corrected)
    wait(5s)
    tab.click("Place the hold")
    expect shelter.holds() == ["Alvarez holds Biscuit", "Brooks holds Pip"]
    expect tab.is_visible("Pip is on hold. Call {phone}.")
  })
}

// Each dialog about Brooks that ends with a message or a new screen.
table Step  | opens: Str                      | sends: Str {
  offer     | "Offer a meeting with Pip"      | "Place the hold"
  pass      | "Pass on Pip"                   | "Record the pass"
  adopt     | "Adopt Pip"                     | "Record the adoption"
  plan      | "Schedule the meeting with Pip" | "Save"
  told      | "Told Brooks"                   | "Record as told"
  no_answer | "No answer from Brooks"         | "Record no answer"
}

// When the Phone is corrected: before the dialog opens, while it's open, just before it's sent, or
// while the form is on its way to the server.
type Timing = before | under_dialog | last_moment | in_flight

test "once any dialog is sent, no number shows that had been corrected by then" {
  play(() => {
    (shelter, step, timing) = (shelter_with_hold(), each(Step.all), each(Timing.all))
    tab = shelter.user(:lee).open_tab(match step {
      :offer => "/"
      :pass | :adopt | :plan => {
        shelter.offer(:pip, :brooks, by: :lee)
        "/"
      }
      :told | :no_answer => {
        shelter.mark_gone(:pip)
        _ = shelter.take_card(:brooks, by: :lee)
        "/to-tell"
      }
    })

    (sam, brooks) = (shelter.user(:sam), shelter.household(:brooks))
    corrected = Details { ..Family.brooks.details(), phone: "503-555-0120" }
    expect tab.screen().contains("503-555-0102")
    if timing is :before { edit_household(sam, brooks, corrected) }
    wait(3s)
    tab.click(step.opens)
    if timing is :under_dialog { edit_household(sam, brooks, corrected) }
    wait(3s)
    if timing is :last_moment { edit_household(sam, brooks, corrected) }
    if timing is :in_flight { tab.set_network(:late_request(1500ms)) }
    tab.click(step.sends)
    if timing is :in_flight { edit_household(sam, brooks, corrected) }
    wait(3s)
    expect tab.count(css("dialog")) == 0 and not tab.screen().contains("503-555-0102")
    expect tab.is_visible("Pip is on hold. Call 503-555-0120.") == (step is :offer)
  })
}
