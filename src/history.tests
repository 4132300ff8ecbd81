import calls { Edit }
import tasks
import test_tabs { css }
import server/scenarios { kill, start }
import ./account { joined, signed_in }
import ./main { play }
import ./people { invited }
import ./records { Name, Rewrite }
import ./shelter {
  Family, add_animal, add_household, edit_household, open_shelter, small_shelter_with_hold,
}
import ./households { Details }
import ./lines
import ./holds

test "each file tells what happened, who did it, and why a place was lost"
    with scenarios, test_tabs {
  play(() => {
    shelter = open_shelter()
    shelter.offer(:biscuit, :alvarez)
    tab = invited("cy", :counselor).0.open_tab("/animals/{shelter.animal(:biscuit)}")
    tab.click("Pass on Biscuit")
    tab.type("Note (optional)", "Too bouncy")
    tab.click("Record the pass")
    expect tab.texts(css(".history li:first-child p")) == ["Alvarez · Passed", "“Too bouncy”"]
    expect tab.has_text(css(".history li:first-child"), "cy, Mar 1, 2027")

    shelter.offer(:biscuit, :brooks)
    shelter.adopt(:biscuit)
    tab.visit("/households/{shelter.household(:brooks)}")
    expect tab.texts(css(".event")) == [
      "Biscuit · Adopted",
      "Mochi · Left the line, having adopted another animal",
      "Biscuit · Offered a meeting",
      "Mochi · Joined the line",
      "Biscuit · Joined the line",
    ]

    tab.visit("/households/{shelter.household(:chen)}")
    tab.click("Take Chen off Mochi's line")
    tab.click("Take off the line")
    expect tab.texts(css(".event")) == [
      "Mochi · Taken off the line",
      "Biscuit · Still waiting when the line closed",
      "Mochi · Joined the line",
      "Biscuit · Joined the line",
    ]
  })
}

test "a household's history tells of a closed line, a withdrawal and a fresh start, in order"
    with scenarios, test_tabs {
  play(() => {
    shelter = small_shelter_with_hold()
    shelter.mark_gone(:pip)
    tab = shelter.supervisor.open_tab("/households/{shelter.household(:brooks)}")
    tab.click("Withdraw")
    tab.type("Reason", "Moving house")
    tab.click("Leave every line")
    tab.click("Start looking again")
    expect tab.is_visible("To tell 0")
    expect tab.texts(css(".history p")) == [
      "Started looking again",
      "Pip · News of the closed line: No longer needed",
      "Stopped looking",
      "“Moving house”",
      "Biscuit · Taken off the line",
      "Pip · Still waiting when the line closed",
      "Pip · Joined the line",
      "Biscuit · Joined the line",
    ]
  })
}

test "a note may have 1,000 characters, however many bytes they take, and is kept whole"
    with scenarios, test_tabs {
  play(() => {
    shelter = small_shelter_with_hold()
    tab = shelter.supervisor.open_tab("/animals/{shelter.animal(:biscuit)}")
    tab.click("Pass on Biscuit")
    tab.type("Note (optional)", "猫".repeat(1_001))
    tab.click("Record the pass")
    expect tab.texts(css("div:has(> label > textarea) > .field-error"))
      == ["Keep this to 1,000 characters."]
    expect shelter.holds() == ["Alvarez holds Biscuit"]

    tab.type("Note (optional)", "猫".repeat(1_000))
    tab.click("Record the pass")
    expect tab.texts(css(".history li:first-child p"))
      == ["Alvarez · Passed", "“{"猫".repeat(1_000)}”"]
  })
}

test "a long history shows its newest entries, and the rest on request" with scenarios, test_tabs {
  play(() => {
    shelter = open_shelter()
    for family in [Family.alvarez, :brooks, :chen] {
      shelter.offer(:biscuit, family)
      shelter.pass(:biscuit)
    }

    tab = shelter.supervisor.open_tab("/animals/{shelter.animal(:biscuit)}")
    expect tab.count(css(".event")) == 8 and tab.texts(css(".event"))[0] == "Chen · Passed"
    tab.click("Show all 9")
    expect tab.texts(css(".event"))[8] == "Alvarez · Joined the line"
  })
}

test "typing over a household's name and Phone is on record, and moves nothing"
    with scenarios, test_tabs {
  play(() => {
    admin = signed_in("admin")
    (biscuit, clover) = (add_animal(admin, "Biscuit"), add_animal(admin, "Clover"))
    admin.send(Server.lines.join(clover, add_household(admin, "Brooks")))
    alvarez = add_household(admin, "Alvarez", "(503) 555-0141")
    for animal in [biscuit, clover] { admin.send(Server.lines.join(animal, alvarez)) }
    _ = admin.send(Server.holds.offer(biscuit, alvarez))

    tab = invited("sam").0.open_tab("/households/{alvarez}")
    tab.click("Edit")
    tab.type("Name", "Zimmer")
    tab.type("Phone", "971-555-0100")
    tab.click("Save")
    kill()
    start([])
    tab.reload()
    expect tab.count(css(".event")) == 4
    expect tab.texts(css(".history li:first-child p")) == [
      "Details edited",
      "Name changed from “Alvarez” to “Zimmer”",
      "Phone changed from “(503) 555-0141” to “971-555-0100”",
    ]
    expect tab.has_text(css(".history li:first-child"), "sam, Mar 1, 2027, 9:00")
    expect tab.texts(css(".line .name, .line small"))
      == ["Biscuit", "No. 1 of 1", "Clover", "No. 2 of 2"]
    expect tab.texts(css(".line .badge")) == ["Has the hold", "Considering Biscuit"]
    expect joined("mal").send(Server.history.of_household(alvarez)) fails e and e.kind is :forbidden
  })
}

test "an edit is recorded only if it changes the name or Phone, and gives just what changed"
    with scenarios, test_tabs {
  play(() => {
    (staff, first) = (signed_in("admin"), Details { name: "Alvarez", phone: "(503) 555-0141" })
    id = add_household(staff, first.name, first.phone)
    _ = add_household(staff, "Brooks", "(503) 555-0142")
    edit_household(staff, id, first)
    edit_household(staff, id, Details {
      ..first,
      email: "alvarez@example.com",
      notes: "Has a yard",
    })

    renamed = Details { ..first, name: "Alvarez-Diaz" }
    expect edit_household(staff, id, Details { ..renamed, phone: "(503) 555-0142" }) fails e
      and e.message == "Brooks has already been entered with this number."
    expect staff.send(Server.households.file(id)).details.name == "Alvarez"
    expect staff.send(Server.history.of_household(id)).is_empty()

    edit_household(staff, id, renamed)
    edit_household(staff, id, Details { ..renamed, phone: "503-555-0141" })
    expect staff.open_tab("/households/{id}").texts(css(".history p")) == [
      "Details edited",
      "Phone changed from “(503) 555-0141” to “503-555-0141”",
      "Details edited",
      "Name changed from “Alvarez” to “Alvarez-Diaz”",
    ]
  })
}

test "when several people edit a household at once, just the edit that's saved is recorded"
    with scenarios {
  play(() => {
    (staff, first) = (signed_in("admin"), Details { name: "Alvarez", phone: "503-555-0141" })
    id = add_household(staff, first.name, first.phone)
    replies = simulate(only: [], () => {
      tasks.map_index(3, index => {
        renaming = Edit.of(first, Details { ..first, name: Name("No. {index}") })
        staff.post_call(Server.households.update(id, renaming))
      })
    })

    expect replies.count(reply => reply.status() == 200) == 1
    name = Rewrite { was: "Alvarez", now: staff.send(Server.households.file(id)).details.name }
    expect staff.send(Server.history.of_household(id)).map(entry => entry.rewrites)
      == [some(Rewrites { name, phone: none })]
  })
}
