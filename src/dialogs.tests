// Which dialog opens on a slow connection, where Switch has to wait for its list.
import test_tabs { BrowserTab, css }
import server/scenarios { wait }
import ./friday { open_friday }
import ./main { play }

with scenarios, test_tabs

fn open_dialogs(tab: BrowserTab) -> List<Text> { tab.texts(css("dialog h2")) }

fn press_slowly(tab: BrowserTab, button: Str, delay: Duration) {
  tab.set_network(:late_reply(delay), only: "/_calls/switching/choices")
  tab.click(button)
}

test "a slow Switch opens when its reply comes" {
  play(() => {
    tab = open_friday().max.open_tab("/")
    press_slowly(tab, "Switch from Biscuit", 5s)
    expect open_dialogs(tab).is_empty()
    wait(10s)
    expect open_dialogs(tab) == ["Switch Alvarez from Biscuit"]
  })
}

// A page asks again after 2 seconds, so only a shorter delay decides which reply comes first.
test "of two Switches, only the second opens, whichever reply comes first" {
  play(() => {
    (first, second) = each((5s, 0s), (5s, 5s), (1500ms, 500ms), (500ms, 1500ms))
    day = open_friday()
    day.offer_pip()
    tab = day.max.open_tab("/")
    press_slowly(tab, "Switch from Biscuit", first)
    press_slowly(tab, "Switch from Pip", second)
    for _ in 0..40 {
      expect not tab.is_visible("Switch Alvarez from Biscuit")
      wait(250ms)
    }

    expect open_dialogs(tab) == ["Switch Brooks from Pip"]
  })
}

test "a late Switch leaves an open Pass and its note alone, and doesn't open afterwards" {
  play(() => {
    (day, cancels) = (open_friday(), each(false, true))
    day.offer_pip()
    tab = day.max.open_tab("/")
    press_slowly(tab, "Switch from Biscuit", 5s)
    tab.click("Pass on Pip")
    tab.type("Note (optional)", "Too loud")
    if cancels {
      tab.click("Cancel")
    } else {
      wait(10s)
      expect open_dialogs(tab) == ["Brooks is passing on Pip"]
      expect tab.value("Note (optional)") == "Too loud"
      tab.click("Record the pass")
      expect day.holds() == ["Alvarez holds Biscuit"]
    }

    wait(10s)
    expect open_dialogs(tab).is_empty()
  })
}
