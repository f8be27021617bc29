// Changing a batch's number of wheels, which a farm only knows once the cheese is made.
import calls { Seen }
import server/backend { Tx, User }
import server/private_rows { Private }
import ../share/days { Day }
import ../share/loads { Resource }
import ../share/offers { Obstacle }
import ../share/stays { Stay, Wheels }
import ./access
import ./cellar_time { today }
import ./exactness
import ./ledger
import ./rules
import ./state { Batch, State }

// What a change begins from. It leaves out the farm's name and the batch's phase, which can change
// while the batch doesn't.
pub data Count { batch_id: Text, wheels: Wheels }

// A number that isn't higher needs no room, however full the cellar is.
spec fn can_have(db: State, accepted: Stay, wheels: Wheels) -> Bool {
  wheels <= accepted.wheels or ledger.has_room(db, Stay { ..accepted, wheels }, accepted)
}

spec fn is_true_refusal(db: State, stay: Stay, accepted: Stay, message: Text) -> Bool {
  any day: Day, resource: Resource, most: Wheels? {
    ledger.is_short(db, stay, day, resource, accepted)
      and ledger.is_most_wheels(db, stay, most, accepted)
      and message == refusal_with(day, resource, most)
  }
}

spec fn is_recounted(stored: Private<Batch>, saved: Private<Batch>, wheels: Wheels) -> Bool {
  was = rules.opened(stored)
  saved.owner == stored.owner
    and identical(rules.opened(saved), Batch { ..was, stay: Stay { ..was.stay, wheels } })
}

// The batch isn't planned again, so it keeps its recipe and its days, whatever has changed since.
export mutation change_wheels(
  user: User,
  edit db: State,
  edit tx: Tx,
  seen: Seen<Count>,
  wheels: Wheels,
) {
  spec id = seen.value.batch_id
  spec current = (old db).batches.row(id).map(stored => rules.opened(stored).stay)
  spec is_in_order =
    access.may_recount(old db, user, id, today(old tx.now)) and current?.wheels == seen.value.wheels

  // Whoever may change the wheels can, if they've seen the present number and there's room.
  claim succeeds == (is_in_order and current is some(was) and can_have(old db, was, wheels))

  // If only room is lacking, they're told of a real shortage, and of the most wheels that fit.
  claim if is_in_order and current is some(was) and not can_have(old db, was, wheels) {
    fails calls.CallError(e) and is_true_refusal(old db, Stay { ..was, wheels }, was, e.message)
  }

  // Nothing else about the batch changes, and nor does anything else but the ledger.
  claim if succeeds {
    identical(db, State { ..old db, batches: db.batches, booked: db.booked })
      and db.batches.differs_only_at((old db).batches, id)
      and (old db).batches.row(id) is some(stored)
      and db.batches.row(id) is some(saved)
      and is_recounted(stored, saved, wheels)
  }

  claim if wheels == seen.value.wheels { identical(db, old db) }
  claim if succeeds and exactness.holds(old db) { exactness.holds(db) }

  found = access.batch(db, user, seen.value.batch_id)
  if access.recount_refusal(db, user, found, today(tx.now)) is some(reason) {
    fail calls.forbidden(reason)
  }

  accepted = found.batch.stay
  seen.check_unchanged(Count { batch_id: found.id, wheels: accepted.wheels })
  if wheels == accepted.wheels { return }

  stay = Stay { ..accepted, wheels }
  if wheels > accepted.wheels { check_room(db, stay, accepted) }
  ledger.release(edit db, accepted, accepted.arrival)
  ledger.reserve(edit db, stay)
  db.batches.put(found.id, Private(found.farm_id, Batch { ..found.batch, stay }))

  // The claim about the saved batch isn't proved in time without this step.
  prove (old db).batches.row(id) is some(stored)
    and db.batches.row(id) is some(saved)
    and is_recounted(stored, saved, wheels)
  proof exactness.survives_recounting(old db, db, id, accepted, Stay { ..accepted, wheels })
}

// Closed days aren't checked, since an earlier batch keeps the jobs that it has on them.
fn check_room(db: State, stay: Stay, accepted: Stay) {
  claim succeeds == ledger.has_room(db, stay, accepted)
  claim if fails e { is_true_refusal(db, stay, accepted, e.message) }

  shortage = ledger.first_shortage(db, stay, replacing: accepted) else return
  most = ledger.most_wheels(db, stay, replacing: accepted)
  fail calls.invalid(refusal_with(shortage.day, shortage.resource, most), field: "wheels")
}

fn refusal_with(day: Day, resource: Resource, most_wheels: Wheels?) -> Text {
  reason = Obstacle.short_of(resource).reason_on(day)
  most = most_wheels else return reason
  "{reason} This batch can have up to {most.with_noun("wheel", "wheels")}."
}
