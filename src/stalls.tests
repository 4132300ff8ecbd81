import test_tabs { BrowserTab, css }
import server/scenarios { wait }
import ./main { play }
import ./shelter { shelter_with_hold, small_shelter_with_hold }

with scenarios, test_tabs

fn save_meeting(tab: BrowserTab, time: Str) {
  tab.type("Meeting time", time)
  tab.click("Save")
}

test "a hold stalls 48 hours after the offer, and a note doesn't put that off" {
  play(() => {
    shelter = shelter_with_hold()
    wait(47h + 59m)
    noting = Edit.of(Plan {}, Plan { note: "Left a voicemail" })
    _ = shelter.supervisor.send(Server.stalls.set_plan(shelter.hold_on(:biscuit), noting))
    expect not shelter.shown_hold(:biscuit).is_stalled
    wait(1m)
    expect shelter.shown_hold(:biscuit).is_stalled
    expect shelter.supervisor.open_tab("/").is_visible("Stalled since Wed, Mar 3, 9:00 AM")
  })
}

test "a meeting is in the next 14 days, and its hold stalls 48 hours after it" {
  play(() => {
    shelter = shelter_with_hold()
    tab = shelter.user(:lee).open_tab("/")
    tab.click("Schedule the meeting with Biscuit")
    save_meeting(tab, "2027-03-01T08:59")
    expect tab.is_visible("That time has already passed.")
    save_meeting(tab, "2027-03-15T09:30")
    expect tab.is_visible("Choose a time within 14 days of the offer.")
    save_meeting(tab, "2027-03-02T15:00")
    expect tab.is_visible("Meeting Tue, Mar 2, 3:00 PM")
      and tab.is_visible("Answer due Thu, Mar 4, 3:00 PM")
    tab.close()

    wait(77h)
    expect not shelter.shown_hold(:biscuit).is_stalled
    wait(1h)
    expect shelter.shown_hold(:biscuit).is_stalled
  })
}

test "clearing a meeting's time is in the history, and the answer is due as it was before" {
  play(() => {
    shelter = small_shelter_with_hold()
    tab = shelter.supervisor.open_tab("/animals/{shelter.animal(:biscuit)}")
    tab.click("Schedule the meeting with Biscuit")
    save_meeting(tab, "2027-03-02T15:00")
    expect tab.is_visible("Answer due Thu, Mar 4, 3:00 PM")
    tab.click("Schedule the meeting with Biscuit")
    tab.type("Note for colleagues", "Will ring back")
    save_meeting(tab, "")
    expect tab.texts(css(".history p"))[..3] == [
      "Alvarez · No meeting time yet",
      "“Will ring back”",
      "Alvarez · Meeting planned for Tue, Mar 2, 3:00 PM",
    ]
    expect tab.is_visible("Answer due Wed, Mar 3, 9:00 AM")
  })
}

test "End hold warns only until the hold has stalled, and its reason is in the history" {
  play(() => {
    shelter = small_shelter_with_hold()
    address: Text = "/animals/{shelter.animal(:biscuit)}"
    early = shelter.supervisor.open_tab(address)
    early.click("End hold on Biscuit")
    expect early.is_visible("This hold hasn't stalled yet.")
    early.close()

    wait(49h)
    tab = shelter.supervisor.open_tab(address)
    tab.click("End hold on Biscuit")
    expect not tab.is_visible("This hold hasn't stalled yet.")
    tab.click("They leave this line, so it can move on")
    tab.type("Reason", "No answer")
    tab.click("End the hold")
    expect tab.texts(css(".history p"))[..2]
      == ["Alvarez · Hold ended, and taken off the line", "“No answer”"]
  })
}

test "a supervisor ends a hold, and chooses whether the household keeps its place" {
  play(() => {
    shelter = shelter_with_hold()
    keeps_place = each(true, false)
    tab = shelter.supervisor.open_tab("/animals/{shelter.animal(:biscuit)}")
    tab.click("End hold on Biscuit")
    tab.click(
      if keeps_place {
        "They keep their place, and can be called again"
      } else {
        "They leave this line, so it can move on"
      }
    )
    tab.type("Reason", "No answer")
    tab.click("End the hold")

    expected: List<Text> = if keeps_place {
      ["Alvarez next", "Brooks", "Chen"]
    } else {
      ["Brooks next", "Chen"]
    }

    expect shelter.turns(:biscuit) == expected
    expect shelter.turns(:mochi) == ["Alvarez next", "Chen", "Brooks"]
    expect tab.is_visible("“No answer”")
    expect tab.is_visible("Alvarez · Hold ended, and kept their place") == keeps_place
  })
}

test "a counselor can't end a hold, and staff can't plan its meeting" {
  play(() => {
    shelter = shelter_with_hold()
    (lee, sam) = (shelter.user(:lee), shelter.user(:sam))
    hold = shelter.hold_on(:biscuit)
    expect not lee.open_tab("/").is_visible("End hold on Biscuit")
    expect lee.send(
      Server.stalls.end_hold(hold, Seen.of(Plan {}), each(true, false), "Why not")
    ) fails e and e.message == "That's only for supervisors."
    expect sam.send(Server.stalls.set_plan(hold, Edit.of(Plan {}, Plan { note: "Hi" }))) fails e
      and e.kind is :forbidden
  })
}

test "a hold isn't ended if a counselor has arranged its meeting meanwhile" {
  play(() => {
    shelter = shelter_with_hold()
    (office, desk) = (shelter.supervisor.open_tab("/"), shelter.user(:lee).open_tab("/"))
    office.click("End hold on Biscuit")
    office.click("They leave this line, so it can move on")
    office.type("Reason", "No answer")
    desk.click("Schedule the meeting with Biscuit")
    save_meeting(desk, "2027-03-02T15:00")
    wait(3s)
    office.click("End the hold")
    expect office.has_text(css("dialog"), "A counselor has just updated this hold.")
    expect shelter.turns(:biscuit)[0] == "Alvarez holds"
  })
}
