// Moving a household's hold to another animal that it's waiting for.
import server/backend { Tx }
import ./access
import ./history
import ./holds { HoldId }
import ./moves
import ./records { AnimalId, Hold, Note }
import ./skips
import ./state { State }

// This is a pass and an offer in one change, so no colleague can take `animal` in between.
export mutation switch_hold(
  edit db: State,
  edit tx: Tx,
  seen: HoldId,
  animal: AnimalId,
  note: Note = "",
) {
  _ = access.to_change(tx, :counsel)
  household = holds.current(db, seen).household
  hold = Hold { id: tx.new_id(), household, counselor: tx.user_id, offered: tx.now }
  skipped = skips.made_by(db, animal, hold)
  moves.switch(edit db, seen.animal, animal, hold)
  skips.record(edit db.skips, edit tx, skipped)
  history.record(edit db, edit tx, :passed, seen.animal, household, note)
  history.record(edit db, edit tx, :offered, animal, household)
}
