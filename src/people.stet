// What supervisors do to other people's accounts. An export that takes Stet's `Staff` is only for
// them. They can demote or disable each other, but not themselves, so one is always left.
//
// Nothing here sets a password or an address, since whoever can do that can sign in as anyone, and
// read what's private to them. People choose their own passwords, by a link that's mailed to them.
import fields
import server/backend { After, Staff, Tx }
import server/members
import server/password_reset
import ./account
import ./account_mail
import ./records { Name }
import ./roles { Role }
import ./state { database, State }

// If the role went to whoever joined first, a stranger could take over a new server. If no
// supervisor can sign in, a new ADMIN_EMAIL adds another, who can then disable the old ones.
pub fn add_first_admin() {
  members.add_admin_from_env_with(
    "ADMIN_EMAIL",
    "ADMIN_PASSWORD",
    database,
    Role.supervisor.rank(),
    (draft, admin) => { draft.state.names.insert(admin.id, "Supervisor") },
  )
}

pub data Person {
  key id: Text,
  name: Text,
  email: Text,
  role: Role,
  is_invited: Bool,
  invited_by: Text?,
  is_disabled: Bool,
  may_change: Bool,
}

pub Person is fields.Fields

export query list(supervisor: Staff) -> List<Person> {
  db = database.state()
  database.members().list().items.map(member => Person {
    id: member.id,
    name: account.name_of(db, member.id),
    email: member.name,
    role: roles.with_rank(member.role),
    is_invited: member.invited,
    invited_by: db.senders.get(member.id).map(sender => account.name_of(db, sender)),
    is_disabled: member.disabled,
    may_change: member.id != supervisor.id,
  })
}

// Adds a member, and mails them a link. Until they've used it, inviting them again sends a new one.
// Checking the mail settings needs a port, which a transaction can't use. So this returns `After`,
// and Invitation's `save` is the transaction.
export mutation invite(_: Staff, name: Name, email: Text, role: Role) -> After<Invitation, ()> {
  account_mail.check_can_send()
  After(Invitation { name, email, role })
}

data Invitation { name: Name, email: Text, role: Role }

Invitation is backend.Change {
  fn save(self, supervisor: Staff, edit db: State, edit tx: Tx) {
    member = password_reset.invite(edit tx, @email, members.as_staff(supervisor), database)
    members.set_role(edit tx, member.id, @role.rank(), members.as_staff(supervisor), database)
    db.names.put(member.id, @name)
    db.senders.put(member.id, tx.user_id)
  }
}

// Removes someone who hasn't accepted, which ends their link and frees their address.
export mutation withdraw(supervisor: Staff, edit db: State, edit tx: Tx, id: Text) {
  members.withdraw_invitation(edit tx, id, members.as_staff(supervisor), database)
  db.names.remove(id)
  db.senders.remove(id)
}

export mutation set_role(supervisor: Staff, edit db: State, edit tx: Tx, id: Text, role: Role) {
  if role is not :supervisor { withdraw_sent_by(supervisor, edit db, edit tx, id) }
  members.set_role(edit tx, id, role.rank(), members.as_staff(supervisor), database)
}

// For someone who has left. They're signed out and can't sign in, and their rows stay.
export mutation set_disabled(
  supervisor: Staff,
  edit db: State,
  edit tx: Tx,
  id: Text,
  is_disabled: Bool,
) {
  if is_disabled {
    withdraw_sent_by(supervisor, edit db, edit tx, id)
    members.disable(edit tx, id, members.as_staff(supervisor), database)
  } else {
    members.enable(edit tx, id, members.as_staff(supervisor), database)
  }
}

// Otherwise a supervisor could come back under another address. An invitation with no sender may
// be from anyone who has been able to send one.
fn withdraw_sent_by(supervisor: Staff, edit db: State, edit tx: Tx, id: Str) {
  leaver = tx.members.get(id) else return
  if leaver.role < Role.supervisor.rank() or leaver.invited { return }
  for member in tx.members.list().items {
    if member.invited and (db.senders.get(member.id) else id) == id {
      withdraw(supervisor, edit db, edit tx, member.id)
    }
  }
}
