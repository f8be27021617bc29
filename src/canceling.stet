// Canceling a batch, which frees its shelves and minutes for others.
import calls { Seen }
import server/backend { Tx, User }
import server/private_rows { Private }
import ../share/days { Day }
import ../share/stays { Chore, Stay }
import ./access { OpenBatch }
import ./batches { ListedBatch }
import ./cellar_time { today }
import ./exactness
import ./ledger
import ./state { Batch, State }
import ./work

export mutation cancel(user: User, edit db: State, edit tx: Tx, seen: Seen<ListedBatch>) {
  found = access.batch(db, user, seen.value.id)
  day = today(tx.now)
  if access.cancel_refusal(db, user, found, day) is some(reason) { fail calls.forbidden(reason) }
  seen.check_unchanged(batches.listed(db, found, day))

  // Minutes that have been spent today can't be given to another batch.
  first_free_day = if was_worked_on(db, found, day) { day + 1 } else { day }
  spec accepted = found.batch.stay
  stay = Stay { ..found.batch.stay, canceled_from: first_free_day }
  ledger.release(edit db, found.batch.stay, first_free_day)
  db.batches.put(found.id, Private(found.farm_id, Batch { ..found.batch, stay }))
  proof exactness.survives_canceling(old db, db, seen.value.id, accepted, first_free_day)
}

fn was_worked_on(db: State, found: OpenBatch, day: Day) -> Bool {
  Chore.all.any(chore => work.tick_for(db, found, day, chore) is not none)
}
