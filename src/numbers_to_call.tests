// The number that a counselor is told to dial, when staff correct it under an open dialog.
import test_tabs { css }
import server/scenarios { wait }
import ./households { Details }
import ./main { play }
import ./shelter { Family, edit_household, shelter_with_hold }
import ./records { Phone }

with scenarios, test_tabs

test "after an offer, the number to call is the one that was saved when the hold was placed" {
  play(() => {
    (shelter, phone) = (shelter_with_hold(), Phone(each("503-555-0102", "503-555-0120")))
    tab = shelter.user(:lee).open_tab("/")
    tab.click("Offer a meeting with Pip")
    corrected = Details { ..Family.brooks.details(), phone }
    edit_household(shelter.user(:sam), shelter.household(:brooks), corrected)
    wait(5s)
    tab.click("Place the hold")
    expect shelter.holds() == ["Alvarez holds Biscuit", "Brooks holds Pip"]
    expect tab.is_visible("Pip is on hold. Call {phone}.")
  })
}

// Each dialog about Brooks that ends with a message or a new screen.
table Step  | opens: Str                      | sends: Str {
  offer     | "Offer a meeting with Pip"      | "Place the hold"
  pass      | "Pass on Pip"                   | "Record the pass"
  adopt     | "Adopt Pip"                     | "Record the adoption"
  plan      | "Schedule the meeting with Pip" | "Save"
  told      | "Told Brooks"                   | "Record as told"
  no_answer | "No answer from Brooks"         | "Record no answer"
}

// When the Phone is corrected: before the dialog opens, while it's open, just before it's sent, or
// while the form is on its way to the server.
type Timing = before | under_dialog | last_moment | in_flight

test "once any dialog is sent, no number shows that had been corrected by then" {
  play(() => {
    (shelter, step, timing) = (shelter_with_hold(), each(Step.all), each(Timing.all))
    tab = shelter.user(:lee).open_tab(match step {
      :offer => "/"
      :pass | :adopt | :plan => {
        shelter.offer(:pip, :brooks, by: :lee)
        "/"
      }
      :told | :no_answer => {
        shelter.mark_gone(:pip)
        _ = shelter.take_card(:brooks, by: :lee)
        "/to-tell"
      }
    })

    (sam, brooks) = (shelter.user(:sam), shelter.household(:brooks))
    corrected = Details { ..Family.brooks.details(), phone: "503-555-0120" }
    expect tab.screen().contains("503-555-0102")
    if timing is :before { edit_household(sam, brooks, corrected) }
    wait(3s)
    tab.click(step.opens)
    if timing is :under_dialog { edit_household(sam, brooks, corrected) }
    wait(3s)
    if timing is :last_moment { edit_household(sam, brooks, corrected) }
    if timing is :in_flight { tab.set_network(:late_request(1500ms)) }
    tab.click(step.sends)
    if timing is :in_flight { edit_household(sam, brooks, corrected) }
    wait(3s)
    expect tab.count(css("dialog")) == 0 and not tab.screen().contains("503-555-0102")
    expect tab.is_visible("Pip is on hold. Call 503-555-0120.") == (step is :offer)
  })
}
