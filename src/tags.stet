// Just enough about an animal or a household for a page to name it and link to it.
import ./access { Permit }
import ./records { AnimalId, HouseholdId, Species }
import ./state { State }

pub data AnimalTag { key id: AnimalId, name: Text, species: Species, photo: Text? }
pub data HouseholdTag { key id: HouseholdId, name: Text, phone: Text }

pub fn animal(db: State, permit: Permit, id: AnimalId) -> AnimalTag {
  saved = permit.animal(db, id)
  AnimalTag { id, name: saved.profile.name, species: saved.profile.species, photo: saved.photo?.id }
}

pub fn household(db: State, permit: Permit, id: HouseholdId) -> HouseholdTag {
  HouseholdTag { id, name: permit.household(db, id).name, phone: permit.contact(db, id).phone }
}
