import tasks
import test_tabs { css, open_tab }
import server/scenarios { TestClient, anonymous, checkpoint, kill, start, wait }
import ./account { mailed_code, signed_in }
import ./main { play }
import ./people
import ./reset
import ./roles { Role }
import ./shelter { small_shelter_with_hold }

// Returns someone whom the first supervisor has invited, and their account's id.
pub fn invited(name: Str, role: Role = :staff) -> (TestClient, Text) {
  admin = signed_in("admin")
  accept(invitation(admin, name, role))
  (signed_in(name), id_of(admin, name))
}

// Invites someone, and returns the code in their link.
pub fn invitation(sender: TestClient, name: Str, role: Role = :staff) -> Text {
  since = checkpoint()
  sender.send(Server.people.invite(name, "{name}@example.com", role))
  mailed_code(name, since)
}

pub fn accept(code: Str) {
  anonymous().send(Server.reset.set_password(code, "a-password"))
}

pub fn still_invited(supervisor: TestClient) -> List<Text> {
  supervisor.send(Server.people.list()).filter(it => it.is_invited).map(it => it.name).sorted()
}

pub fn id_of(supervisor: TestClient, name: Str) -> Text {
  everyone = supervisor.send(Server.people.list())
  copy (everyone.first_where(it => it.email == "{name}@example.com") else panic("not listed")).id
}

test "a supervisor invites another, demotes them, and disables them" with scenarios, test_tabs {
  play(() => {
    (office, since) = (signed_in("admin").open_tab("/account"), checkpoint())
    office.click("People")
    office.click("Invite someone")
    office.type("Their name", "ann")
    office.type("Their email", "ann@example.com")
    office.type("Their role", "supervisor")
    office.click("Invite")
    anonymous().send(Server.reset.set_password(mailed_code("ann", since), "a-password"))

    ann = signed_in("ann")
    expect ann.send(Server.people.list()).size == 2
    office.click("Change ann@example.com")
    office.click("Make counselor")
    expect ann.send(Server.people.list()) fails e and e.kind is :forbidden
    office.click("Change ann@example.com")
    office.click("Disable")
    expect ann.send(Server.people.list()) fails e and e.kind is :signed_out
  })
}

test "a counselor can't invite anyone, give a role or disable an account" with scenarios {
  play(() => {
    ((ann, ann_id), _) = (invited("ann", :counselor), invited("bo", :staff))
    expect ann.send(Server.people.set_role(ann_id, :supervisor)) fails e and e.kind is :forbidden
    inviting = Server.people.invite("cy", "cy@example.com", :staff)
    expect ann.send(inviting) fails e and e.kind is :forbidden
    for person in signed_in("admin").send(Server.people.list()) {
      expect ann.send(Server.people.set_disabled(person.id, true)) fails e and e.kind is :forbidden
    }
  })
}

test "a supervisor can disable another, even the first, but not themselves" with scenarios {
  play(() => {
    ((ann, ann_id), first) = (invited("ann", :supervisor), signed_in("admin"))
    ann.send(Server.people.set_disabled(id_of(ann, "admin"), true))
    expect first.send(Server.people.list()) fails e and e.kind is :signed_out
    expect ann.send(Server.people.set_disabled(ann_id, true)) fails e and e.kind is :forbidden
  })
}

test "People shows who last sent each invitation, until it's accepted" with scenarios, test_tabs {
  play(() => {
    (admin, (ann, _)) = (signed_in("admin"), invited("ann", :supervisor))
    _ = invitation(ann, "one")
    tab = admin.open_tab("/people")
    expect tab.texts(css(".sender")) == ["Invited by ann"]
    code = invitation(admin, "one")
    tab.reload()
    expect tab.texts(css(".sender")) == ["Invited by Supervisor"]
    accept(code)
    tab.reload()
    expect tab.count(css(".sender")) == 0
  })
}

test "a withdrawn invitation's link stays dead when the same address is invited again"
    with scenarios, test_tabs {
  play(() => {
    admin = small_shelter_with_hold().supervisor
    first = invitation(admin, "bo")
    tab = admin.open_tab("/people")
    expect tab.texts(css("td strong")) == ["bo", "Supervisor"]
    tab.click("Change bo@example.com")
    tab.click("Withdraw the invitation")
    expect tab.texts(css("td strong")) == ["Supervisor"]

    second = invitation(admin, "bo")
    expect accept(first) fails e and e.message == "This link has been used or has expired."
    accept(second)
    expect signed_in("bo").send(Server.account.me()).role is :staff
  })
}

pub type Removal = disabling | lowering

pub fn Removal.carry_out(self, supervisor: TestClient, id: Str) {
  match self {
    :disabling => supervisor.send(Server.people.set_disabled(id, true))
    :lowering => supervisor.send(Server.people.set_role(id, :counselor))
  }
}

fn Removal.undo(self, supervisor: TestClient, id: Str) {
  match self {
    :disabling => supervisor.send(Server.people.set_disabled(id, false))
    :lowering => supervisor.send(Server.people.set_role(id, :supervisor))
  }
}

fn expect_refused(codes: [Text]) {
  for code in codes { expect accept(code) fails e and e.code == "bad-link" }
}

test "disabling or lowering a supervisor withdraws their invitations for good" with scenarios {
  play(() => {
    (removal, (ann, ann_id)) = (each(Removal.all), invited("ann", :supervisor))
    bo = signed_in("admin")
    ended = [invitation(ann, "one", :supervisor), invitation(ann, "two"), invitation(ann, "four")]
    accept(invitation(ann, "three"))
    fours_newest = invitation(bo, "four")

    bo.send(Server.people.set_role(ann_id, :supervisor))
    Removal.disabling.carry_out(bo, id_of(bo, "three"))
    Removal.disabling.undo(bo, id_of(bo, "three"))
    expect still_invited(bo) == ["four", "one", "two"]

    removal.carry_out(bo, ann_id)
    expect_refused(ended)
    kill()
    start([])
    expect_refused(ended)
    removal.undo(bo, ann_id)
    expect_refused(ended)
    expect bo.send(Server.people.list()).map(it => it.name)
      == ["Supervisor", "ann", "four", "three"]

    accept(fours_newest)
    accept(invitation(bo, "two"))
    for name in ["two", "three", "four"] {
      expect signed_in(name).send(Server.account.me()).role is :staff
    }
  })
}

test "an invitation goes with its sender even if it was disabled, or its link was asked for again"
    with scenarios {
  play(() => {
    (removal, (ann, ann_id)) = (each(Removal.all), invited("ann", :supervisor))
    bo = signed_in("admin")
    for name in ["one", "two"] { _ = invitation(ann, name, :supervisor) }
    ann.send(Server.people.set_disabled(id_of(ann, "one"), true))
    wait(11m)
    since = checkpoint()
    anonymous().send(Server.reset.send_link("two@example.com"))
    code = mailed_code("two", since)

    removal.carry_out(bo, ann_id)
    expect still_invited(bo).is_empty()
    expect_refused([code])
  })
}

test "an invitation that races with its sender's removal doesn't outlast it" with scenarios {
  play(() => {
    (removal, (ann, ann_id)) = (each(Removal.all), invited("ann", :supervisor))
    bo = signed_in("admin")
    _ = simulate(
      only: [],
      () => tasks.all(
        () => ann.post_call(Server.people.invite("one", "one@example.com", :supervisor)),
        () => removal.carry_out(bo, ann_id),
      ),
    )

    expect bo.send(Server.people.list()).map(it => it.name) == ["Supervisor", "ann"]
  })
}

test "a link that races with its sender's removal gives an account or is refused" with scenarios {
  play(() => {
    (removal, (ann, ann_id)) = (each(Removal.all), invited("ann", :supervisor))
    (bo, code) = (signed_in("admin"), invitation(ann, "one"))
    (reply, _) = simulate(
      only: [],
      () => tasks.all(
        () => anonymous().post_call(Server.reset.set_password(code, "a-password")),
        () => removal.carry_out(bo, ann_id),
      ),
    )

    expect still_invited(bo).is_empty()
    expect bo.send(Server.people.list()).any(it => it.name == "one") == (reply.status() == 200)
  })
}

test "a supervisor who is refused their own removal keeps their invitations" with scenarios {
  play(() => {
    (removal, admin) = (each(Removal.all), signed_in("admin"))
    code = invitation(admin, "one")
    expect removal.carry_out(admin, id_of(admin, "admin")) fails e and e.kind is :forbidden
    accept(code)
  })
}
