// Draws invitations and changes to accounts, and compares the server with a plain model.
import server/scenarios { TestClient }
import ./account { signed_in }
import ./main { play }
import ./people { accept, id_of, invitation, invited, still_invited }
import ./roles { Role }

with scenarios

// Ann and Bo begin as supervisors, and the others have no account.
type Who = ann | bo | cy | di
type Guest = cy | di

type Step =
  | invites(Who, Guest, is_supervisor: Bool)
  | accepts(Guest)
  | gets_role(Who, Role)
  | is_disabled(Who, Bool)

data Link { sender: Text, code: Text }

// `link` is there until they've accepted.
data Account { role: Role, is_disabled: Bool = false, link: Link? = none }
data Model { accounts: Map<Text, Account> = Map(), dead_codes: List<Text> = [] }

fn Model.may_invite(self, name: Str) -> Bool {
  account = @accounts.get(name) else return false
  account.role is :supervisor and not account.is_disabled and account.link is none
}

fn Model.links(self) -> List<(Text, Link)> {
  @accounts.keys().sorted().filter_map(name => @accounts[name].link.map(link => (name, link)))
}

fn Model.end_code(edit self, name: Str) {
  if @accounts.get(name)?.link is some(link) { @dead_codes.push(link.code) }
}

fn Model.take_step(edit self, admin: TestClient, step: Step) {
  match step {
    :invites(sender, guest, is_supervisor) => {
      is_taken =
        @accounts.get(guest.name) is some(known) and (known.is_disabled or known.link is none)
      if is_taken or not @may_invite(sender.name) { return }
      role: Role = if is_supervisor { :supervisor } else { :staff }
      link = Link {
        sender: sender.name,
        code: invitation(signed_in(sender.name), guest.name, role),
      }

      @end_code(guest.name)
      @accounts[guest.name] = Account { role, link }
    }
    :accepts(guest) => {
      link = @accounts.get(guest.name)?.link else return
      if @dead_codes.has(link.code) { return }
      accept(link.code)
      @accounts[guest.name].link = none
    }
    :gets_role(who, role) => if edit @accounts.get(who.name) is some(account) {
      admin.send(Server.people.set_role(id_of(admin, who.name), role))
      account.role = role
    }
    :is_disabled(who, is_disabled) => if @accounts.has(who.name) {
      admin.send(Server.people.set_disabled(id_of(admin, who.name), is_disabled))
      @accounts[who.name].is_disabled = is_disabled
      if is_disabled { @end_code(who.name) }
    }
  }

  for (name, link) in @links() {
    if @may_invite(link.sender) { continue }
    @end_code(name)
    _ = @accounts.swap_remove(name)
  }
}

test "an invitation lasts just as long as whoever sent it last may invite" (steps: [Step; 16]) {
  set_time_limit(2m)
  play(() => {
    admin = signed_in("admin")
    var model = Model {}
    for name in ["ann", "bo"] {
      _ = invited(name, :supervisor)
      model.accounts[name] = Account { role: :supervisor }
    }

    for step in steps {
      model.take_step(admin, step)
      expect still_invited(admin) == model.links().map(((name, _)) => name)
      expect admin.send(Server.people.list()).size == model.accounts.size + 1
    }

    for code in model.dead_codes { expect accept(code) fails e and e.code == "bad-link" }
    for guest in Guest.all { model.take_step(admin, :accepts(guest)) }
  })
}
