// What an offer adds to the record of skips. That none is ever changed is in rules/history.stet.
part of rules

pub fn about_skips(before: State, after: State, edit tx: Tx) {
  var kept =
    tx.keeps_rule("an offer records everyone that it skips", every_skip_is_recorded(before, after))
  proved require kept

  kept = tx.keeps_rule("no skip is made up", no_skip_is_made_up(before, after))
  proved require kept

  kept = tx.keeps_rule("no skip is recorded twice", no_skip_is_repeated(before, after))
  proved require kept
}

fn every_skip_is_recorded(before: State, after: State) -> Bool {
  after.holds.all_changes(before.holds, (animal, was, now) => {
    (none, some(hold)) = (was, now) else return true
    skips_due(before, animal, hold).all(due => {
      not after.skips.all_changes(before.skips, (_, _, added) => added != due)
    })
  })
}

// A skip is added only with an offer, and has to be one of that offer's own. So offers that skip
// anyone take one change each.
fn no_skip_is_made_up(before: State, after: State) -> Bool {
  if has_no_offer(before, after) {
    return after.skips.all_changes(before.skips, (_, _, now) => now is none)
  }

  after.holds.all_changes(before.holds, (animal, was, now) => {
    (none, some(hold)) = (was, now) else return true
    due = skips_due(before, animal, hold)
    after.skips.all_changes(before.skips, (_, _, added) => {
      skip = added else return true
      due.has(skip)
    })
  })
}

fn no_skip_is_repeated(before: State, after: State) -> Bool {
  after.skips.all_changes(before.skips, (id, _, skip) => {
    after.skips.all_changes(before.skips, (other, _, twin) => other == id or twin != skip)
  })
}

// The rows that this offer should add, one for each household that's ahead of its own. The rules
// compare whole private rows, so a skip that has the wrong owner doesn't count. This checks
// `skips.made_by`, so don't merge the two.
pub fn skips_due(before: State, animal: AnimalId, hold: Hold) -> List<Private<Skip>> {
  // Everyone who is ahead has a row.
  claim every household: HouseholdId {
    if waitlist.is_ahead(before, animal, household, hold.household) {
      any i in 0..result.size {
        result[i] == skip_due(before, animal, hold, household, i + 1)
      }
    }
  }

  // Nobody else has one.
  claim every i in 0..result.size {
    any household: HouseholdId {
      result[i] == skip_due(before, animal, hold, household, i + 1)
        and before.places.row((animal, household)) is not none
        and household != hold.household
        and not waitlist.is_ahead(before, animal, hold.household, household)
    }
  }

  line = waitlist.line(before, animal)
  ahead = line.find_where(waiter => waiter.household == hold.household) else 0
  List.filled_by(ahead, index => skip_due(before, animal, hold, line[index].household, index + 1))
}

// A household that holds nothing can't be skipped, and `holds_are_in_turn` refuses that first.
pub fn skip_due(
  before: State,
  animal: AnimalId,
  hold: Hold,
  household: HouseholdId,
  position: Int,
) -> Private<Skip> {
  Private(access.supervisors, Skip {
    at: hold.offered,
    counselor: hold.counselor,
    household,
    animal,
    position,
    considering: waitlist.considered_by(before, household) else animal,
    offered_to: hold.household,
  })
}
