// A shelter with four lines, for the scenes about dialogs, fields and small screens.
import server/scenarios { TestClient }
import ./account { signed_in }
import ./holds
import ./lines
import ./people { invited }
import ./records { AnimalId, HouseholdId }
import ./shelter { add_animal, add_household }
import ./animals

// Max is a counselor, and Sam is staff.
pub data Friday {
  supervisor: TestClient,
  max: TestClient,
  sam: TestClient,
  biscuit: AnimalId,
  mochi: AnimalId,
  clover: AnimalId,
  pip: AnimalId,
  alvarez: HouseholdId,
  brooks: HouseholdId,
  chen: HouseholdId,
  diaz: HouseholdId,
}

// Biscuit's line is Alvarez, who holds it, Brooks, Chen. Mochi's is Alvarez, Chen, Brooks. Clover's
// is Alvarez, Diaz, and Pip's is Brooks.
pub fn open_friday() -> Friday {
  (supervisor, max, sam) = (signed_in("admin"), invited("max", :counselor).0, invited("sam").0)
  (biscuit, mochi) = (add_animal(sam, "Biscuit"), add_animal(sam, "Mochi", :cat))
  (clover, pip) = (add_animal(sam, "Clover", :rabbit), add_animal(sam, "Pip", :bird))
  alvarez = add_household(sam, "Alvarez", "503-555-0101")
  brooks = add_household(sam, "Brooks", "503-555-0102")
  chen = add_household(sam, "Chen", "503-555-0103")
  diaz = add_household(sam, "Diaz", "503-555-0104")
  for household in [alvarez, brooks, chen] { sam.send(Server.lines.join(biscuit, household)) }
  for household in [alvarez, chen, brooks] { sam.send(Server.lines.join(mochi, household)) }
  for household in [alvarez, diaz] { sam.send(Server.lines.join(clover, household)) }
  sam.send(Server.lines.join(pip, brooks))
  _ = max.send(Server.holds.offer(biscuit, alvarez))
  Friday { supervisor, max, sam, biscuit, mochi, clover, pip, alvarez, brooks, chen, diaz }
}

pub fn Friday.offer_pip(self) { _ = @max.send(Server.holds.offer(@pip, @brooks)) }

pub fn Friday.holds(self) -> List<Text> {
  @sam.send(Server.animals.list()).filter_map(file => {
    :on_hold(hold) = file.standing else return none
    some(Text("{hold.household.name} holds {hold.animal.name}"))
  })
}
