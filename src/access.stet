// Who may see and do what. Queries and mutations begin by getting a Permit here, and never test a
// role themselves.
import calls
import server/backend { Tx, User }
import server/private_rows
import ./records { Animal, AnimalId, Contact, Entry, Household, HouseholdId, Rewrites, Skip }
import ./roles { Role }
import ./state { State }

pub type Duty = keep_records | counsel | supervise

table least_role(duty: Duty) -> Role {
  :keep_records => :staff
  :counsel      => :counselor
  :supervise    => :supervisor
}

table refusal(duty: Duty) -> Str {
  :keep_records => "A supervisor has to give you a role first."
  :counsel      => "Only a counselor can offer a meeting or record how it went."
  :supervise    => "That's only for supervisors."
}

// The page is sent these answers, so that it offers only what the server would allow.
pub fn may(user: User, duty: Duty) -> Bool { user.role >= least_role(duty).rank() }

// Shows that the caller works at the shelter. Only this module can make one, so a function that
// takes one can't be reached by a newcomer.
pub check Permit { rank: Int }

fn permit(rank: Int, duty: Duty) -> Permit {
  claim if succeeds { result.rank == rank and rank >= Role.staff.rank() }

  if rank < least_role(duty).rank() { fail calls.forbidden(refusal(duty)) }
  Permit { rank }
}

pub fn to_read(user: User, duty: Duty = :keep_records) -> Permit { permit(user.role, duty) }

// This goes by the transaction's role, which is the one that `State.rules` sees.
pub fn to_change(tx: Tx, duty: Duty) -> Permit { permit(tx.role, duty) }

pub fn Permit.animals(self, db: State) -> List<(AnimalId, Animal)> { db.animals.all().to_list() }

pub fn Permit.animal(self, db: State, id: AnimalId) -> Animal {
  db.animals.get(id) else fail calls.not_found("There's no such animal.")
}

pub fn Permit.households(self, db: State) -> List<(HouseholdId, Household)> {
  db.households.all().to_list()
}

pub fn Permit.household(self, db: State, id: HouseholdId) -> Household {
  db.households.get(id) else fail calls.not_found("There's no such household.")
}

pub fn Permit.contact(self, db: State, id: HouseholdId) -> Contact {
  stored = db.contacts.get(id) else fail calls.not_found("There's no such household.")
  stored.read(private_rows.read_as(Str(id))) else panic("a contact is owned by its household")
}

pub fn Permit.rewrites(self, entry: Entry) -> Rewrites? {
  stored = try entry.rewrites
  copy try stored.read(private_rows.read_as(stored.owner))
}

// The owner of the private rows that are only for supervisors.
pub const supervisors = "supervisors"

pub fn Permit.skips(self, db: State) -> List<(Text, Skip)> {
  claim if succeeds { @rank >= Role.supervisor.rank() }

  _ = permit(@rank, :supervise)
  reader = private_rows.read_as(supervisors)
  db.skips.all()
    .to_list()
    .map(
      ((id, stored)) => (id, copy (stored.read(reader) else panic("skips are the supervisors'")))
    )
}
