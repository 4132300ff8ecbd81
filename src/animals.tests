import test_tabs { css }
import server/scenarios
import ./account { joined, signed_in }
import ./main { play }
import ./people { id_of }

test "a newcomer sees the animals only once they've been given a role" with scenarios, test_tabs {
  play(() => {
    supervisor = signed_in("admin")
    _ = supervisor.send(Server.animals.add(Profile { name: "Biscuit" }))
    tab = joined("ann").open_tab("/")
    expect tab.is_visible("A supervisor has to give you a role first.")

    supervisor.send(Server.people.set_role(id_of(supervisor, "ann"), :staff))
    tab.click("Go to the call board")
    expect tab.has_text(css("main"), "Biscuit")
  })
}
