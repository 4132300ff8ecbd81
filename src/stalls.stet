// Keeping holds from going stale. A counselor says what's planned, and a supervisor can end a hold
// that has gone nowhere.
import calls { Edit, Seen }
import server/backend { Tx }
import ./access
import ./history
import ./holds { HoldId }
import ./moves
import ./records { Hold, Plan, Reason }
import ./roles { Role }
import ./state { State }

const time_to_decide = 48h

// Without a limit, putting the meeting off could keep a hold from ever being flagged.
const most_days_until_meeting = 14

// A hold is stalled from this moment on.
pub fn due(hold: Hold) -> Moment { (hold.plan.meeting else hold.offered) + time_to_decide }

export mutation set_plan(edit db: State, edit tx: Tx, seen: HoldId, change: Edit<Plan>) -> Plan {
  _ = access.to_change(tx, :counsel)
  hold = holds.current(db, seen)
  plan = change.over(hold.plan)
  if plan == hold.plan { return plan }
  if plan.meeting != hold.plan.meeting and plan.meeting is some(meeting) {
    check_meeting(hold, meeting, tx.now)
  }

  db.holds.put(seen.animal, Hold { ..hold, plan })
  history.record(edit db, edit tx, :planned(plan.meeting), seen.animal, hold.household, plan.note)
  plan
}

fn check_meeting(hold: Hold, meeting: Moment, now: Moment) {
  if meeting < now {
    fail calls.invalid("That time has already passed.", field: "meeting")
  }

  if meeting > hold.offered + 24h * most_days_until_meeting {
    fail calls.invalid(
      "Choose a time within {most_days_until_meeting} days of the offer.",
      field: "meeting",
    )
  }
}

// `seen_plan` keeps a supervisor from ending a hold whose meeting has only just been arranged.
export mutation end_hold(
  edit db: State,
  edit tx: Tx,
  seen: HoldId,
  seen_plan: Seen<Plan>,
  keeps_place: Bool,
  reason: Reason,
) {
  claim if succeeds {
    old tx.role >= Role.supervisor.rank()
      and (old db.holds).row(seen.animal) is some(ended)
      and ended.id == seen.id
      and db.holds.row(seen.animal) is none
      and if keeps_place {
        identical(db.places, old db.places)
      } else {
        db.places.row((seen.animal, ended.household)) is none
      }
  }

  claim if old tx.role >= Role.supervisor.rank()
      and holds.is_current(old db, seen)
      and (old db.holds).row(seen.animal)?.plan == seen_plan.value {
    succeeds
  }

  _ = access.to_change(tx, :supervise)
  hold = holds.current(db, seen)
  seen_plan.check_unchanged(
    hold.plan,
    "A counselor has just updated this hold. Cancel, and take another look.",
  )
  if keeps_place { moves.release(edit db, seen.animal) } else { moves.pass(edit db, seen.animal) }
  history.record(edit db, edit tx, :hold_ended(keeps_place), seen.animal, hold.household, reason)
}
