// Proves who can read what. Nothing calls this code.
import calls { CallError }
import server/backend { Now, User }
import ./animals
import ./history
import ./households
import ./lines
import ./records { AnimalId, HouseholdId }
import ./roles { Role }
import ./skips
import ./state { State }
import ./switching
import ./to_tell

// Every query about the shelter, with its arguments. Add a case for each new one.
pub type Query =
  | animal_list(past: Bool)
  | animal_file(AnimalId)
  | animal_line(AnimalId)
  | animal_history(AnimalId)
  | household_list(past: Bool)
  | household_file(HouseholdId)
  | household_lines(HouseholdId)
  | household_history(HouseholdId)
  | cards_to_tell
  | count_to_tell
  | animals_owed
  | switch_choices(HouseholdId)
  | skip_record
  | skips_at_present

fn refusal_of(query: Query, user: User, db: State, now: Now) -> CallError? {
  {
    match query {
      :animal_list(past) => _ = animals.list(user, db, now, past: past)
      :animal_file(id) => _ = animals.file(user, db, now, id)
      :animal_line(id) => _ = lines.for_animal(user, db, id)
      :animal_history(id) => _ = history.of_animal(user, db, id)
      :household_list(past) => _ = households.list(user, db, now, past: past)
      :household_file(id) => _ = households.file(user, db, now, id)
      :household_lines(id) => _ = lines.for_household(user, db, id)
      :household_history(id) => _ = history.of_household(user, db, id)
      :cards_to_tell => _ = to_tell.cards(user, db, now)
      :count_to_tell => _ = to_tell.count(user, db, now)
      :animals_owed => _ = to_tell.animals_owed(user, db)
      :switch_choices(id) => _ = switching.choices(user, db, id)
      :skip_record => _ = skips.list(user, db)
      :skips_at_present => _ = skips.at_present(user, db)
    }
  } catch failure {
    if failure is CallError(refusal) { return refusal }
  }

  none
}

// Whatever is saved, and whatever they ask for, an outsider gets one fixed refusal. That's someone
// with no role, for a switch anyone below a counselor, and for the skips anyone but a supervisor.
pub fn outsiders_learn_nothing(query: Query, user: User, db: State, now: Now) -> Bool
    fails nothing {
  claim result

  (least, message) = match query {
    :skip_record | :skips_at_present => (Role.supervisor, "That's only for supervisors.")
    :switch_choices(_) =>
      (Role.counselor, "Only a counselor can offer a meeting or record how it went.")
    else => (Role.staff, "A supervisor has to give you a role first.")
  }

  user.role >= least.rank() or refusal_of(query, user, db, now) == calls.forbidden(message)
}
