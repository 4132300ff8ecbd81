// Who may adopt an animal, and what that does to the lines.
part of rules

pub fn about_adoption(before: State, after: State, edit tx: Tx) {
  var kept =
    tx.keeps_rule("an animal is adopted once, by its holder", adopted_once_by_holder(before, after))
  proved require kept

  kept =
    tx.keeps_rule("an adoption takes both out of every line", adoptions_clear_lines(before, after))
  proved require kept

  kept = tx.keeps_rule(
    "an adoption marks its adopter, and nobody else",
    adopters_are_marked(before, after),
  )
  proved require kept
}

fn adopted_once_by_holder(before: State, after: State) -> Bool {
  after.animals.all_changes(before.animals, (animal, was, now) => match (was?.status, now?.status) {
    (some(:adopted(_)), _) => now?.status == was?.status
    (_, some(:adopted(household))) => before.holds.get(animal)?.household == household
    else => true
  })
}

fn adoptions_clear_lines(before: State, after: State) -> Bool {
  after.animals.all_changes(before.animals, (animal, was, now) => {
    some(:adopted(household)) = now?.status else return true
    now?.status == was?.status
      or (after.places.count_under(animal) == 0
        and after.places.count_by(it => it.household, household) == 0)
  })
}

// The two are marked in one change. They may differ later, since an adopter can look again.
fn adopters_are_marked(before: State, after: State) -> Bool {
  adopters = after.animals.all_changes(before.animals, (animal, was, now) => {
    some(:adopted(household)) = now?.status else return true
    now?.status == was?.status or after.households.get(household)?.status == :adopted(animal)
  })

  nobody_else = after.households.all_changes(before.households, (household, was, now) => {
    some(:adopted(animal)) = now?.status else return true
    now?.status == was?.status
      or (before.holds.get(animal)?.household == household
        and after.animals.get(animal)?.status == :adopted(household))
  })

  adopters and nobody_else
}
