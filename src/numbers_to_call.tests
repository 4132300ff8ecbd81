// The number that a counselor is told to dial, when staff correct it under an open dialog.
import calls { Edit }
import test_tabs { css }
import server/scenarios { wait }
import ./friday { Friday, open_friday }
import ./households { Details }
import ./main { play }
import ./records { Phone }

with scenarios, test_tabs

fn correct_brooks(day: Friday, phone: Phone) {
  saved = day.sam.send(Server.households.file(day.brooks)).details
  _ = day.sam.send(Server.households.update(day.brooks, Edit.of(saved, Details { ..saved, phone })))
}

test "after an offer, the number to call is the one that was saved when the hold was placed" {
  play(() => {
    (day, phone) = (open_friday(), Phone(each("503-555-0102", "503-555-0120")))
    tab = day.max.open_tab("/")
    tab.click("Offer a meeting with Pip")
    correct_brooks(day, phone)
    wait(5s)
    tab.click("Place the hold")
    expect day.holds() == ["Alvarez holds Biscuit", "Brooks holds Pip"]
    expect tab.is_visible("Pip is on hold. Call {phone}.")
  })
}
