// Changing a batch's number of wheels, which a farm only knows once the cheese is made.
import calls { Seen }
import server/backend { Tx, User }
import server/private_rows { Private }
import ../share/offers { Obstacle }
import ../share/stays { Stay, Wheels }
import ./access
import ./cellar_time { today }
import ./ledger
import ./state { Batch, State }

// What a change begins from. It leaves out the farm's name and the batch's phase, which can change
// while the batch doesn't.
pub data Count { batch_id: Text, wheels: Wheels }

// The batch isn't planned again, so it keeps its recipe and its days, whatever has changed since.
export mutation change_wheels(
  user: User,
  edit db: State,
  edit tx: Tx,
  seen: Seen<Count>,
  wheels: Wheels,
) {
  found = access.batch(db, user, seen.value.batch_id)
  if access.recount_refusal(db, user, found, today(tx.now)) is some(reason) {
    fail calls.forbidden(reason)
  }

  accepted = found.batch.stay
  seen.check_unchanged(Count { batch_id: found.id, wheels: accepted.wheels })
  if wheels == accepted.wheels { return }

  // The batch's own room is freed first, so that it isn't counted twice. A refusal undoes that.
  stay = Stay { ..accepted, wheels }
  ledger.release(edit db, accepted, accepted.arrival)
  if wheels > accepted.wheels { check_room(db, stay) }
  ledger.reserve(edit db, stay)
  db.batches.put(found.id, Private(found.farm_id, Batch { ..found.batch, stay }))
}

// Closed days aren't checked, since an earlier batch keeps the jobs that it has on them.
fn check_room(db: State, stay: Stay) {
  shortage = ledger.first_shortage(db, stay) else return
  reason = Obstacle.short_of(shortage.resource).reason_on(shortage.day)
  most = ledger.most_wheels(db, stay) else fail calls.invalid(reason, field: "wheels")
  fail calls.invalid(
    "{reason} This batch can have up to {most.with_noun("wheel", "wheels")}.",
    field: "wheels",
  )
}
