// Canceling a batch, which frees its shelves and minutes for others.
import calls { Seen }
import server/backend { Tx, User }
import server/private_rows { Private }
import ../share/days { Day }
import ../share/stays { Chore, Stay }
import ./access { OpenBatch }
import ./batches { ListedBatch }
import ./cellar_time { today }
import ./closed_days
import ./exactness
import ./ledger
import ./rules
import ./state { Batch, State }
import ./work

export mutation cancel(user: User, edit db: State, edit tx: Tx, seen: Seen<ListedBatch>) {
  spec id = seen.value.id
  spec current_day = today(old tx.now)

  // Whoever may cancel a batch can, if they've seen it as it is.
  claim if succeeds { access.may_cancel(old db, user, id, current_day) }
  claim if access.may_cancel(old db, user, id, current_day) {
    succeeds == (seen.value == batches.listed(old db, access.batch(old db, user, id), current_day))
  }

  // It's freed from today, or from tomorrow if any of today's work on it is ticked, unless its
  // handover has to wait for an open day. Nothing else about it changes, and nor does any other
  // batch.
  claim if succeeds {
    is_begun = has_ticks_on(old db, id, current_day)
    db.batches.differs_only_at((old db).batches, id)
      and (old db).batches.row(id) is some(stored)
      and db.batches.row(id) is some(saved)
      and rules.opened(saved).stay.canceled_from is some(from)
      and is_canceled_from(stored, saved, from)
      and is_leaving_day(
        old db,
        rules.opened(stored).stay,
        if is_begun { current_day + 1 } else { current_day },
        from,
      )
  }

  claim if succeeds and exactness.holds(old db) { exactness.holds(db) }

  found = access.batch(db, user, seen.value.id)
  day = today(tx.now)
  if access.cancel_refusal(db, user, found, day) is some(reason) { fail calls.forbidden(reason) }
  seen.check_unchanged(batches.listed(db, found, day))

  // Minutes that have been spent today can't be given to another batch.
  earliest = if was_worked_on(db, found, day) { day + 1 } else { day }
  first_free_day = leaving_day(db, found.batch.stay, earliest)
  spec accepted = found.batch.stay
  stay = Stay { ..found.batch.stay, canceled_from: first_free_day }
  ledger.release(edit db, found.batch.stay, first_free_day)
  db.batches.put(found.id, Private(found.farm_id, Batch { ..found.batch, stay }))

  // Without this step, the claim about the saved batch takes a long search.
  prove (old db).batches.row(id) is some(stored)
    and db.batches.row(id) is some(saved)
    and is_canceled_from(stored, saved, first_free_day)
  proof exactness.survives_canceling(old db, db, seen.value.id, accepted, first_free_day)
}

spec fn is_canceled_from(
  stored: Private<Batch>,
  saved: Private<Batch>,
  canceled_from: Day,
) -> Bool {
  was = rules.opened(stored)
  saved.owner == stored.owner
    and identical(rules.opened(saved), Batch { ..was, stay: Stay { ..was.stay, canceled_from } })
}

spec fn has_ticks_on(db: State, id: Text, day: Day) -> Bool {
  opaque

  any chore: Chore { db.ticks.row((id, day, chore.name)) is not none }
}

fn was_worked_on(db: State, found: OpenBatch, day: Day) -> Bool {
  claim result == has_ticks_on(db, found.id, day)

  Chore.all.any(chore => work.tick_for(db, found, day, chore) is not none)
}

// The day from which a stay is canceled, if it could be from `earliest`. Wheels that have come in
// wait for an open day, but no longer than they were to stay.
fn leaving_day(db: State, stay: Stay, earliest: Day) -> Day {
  claim if earliest <= stay.ready() { is_leaving_day(db, stay, earliest, result) }

  if earliest <= stay.arrival { return earliest }
  for day in earliest..stay.ready() {
    if not closed_days.is_closed(db, day) { return day }
  }

  stay.ready()
}

spec fn is_leaving_day(db: State, stay: Stay, earliest: Day, answer: Day) -> Bool {
  if earliest <= stay.arrival { return answer == earliest }
  earliest <= answer <= stay.ready()
    and (answer == stay.ready() or not closed_days.is_closed(db, answer))
    and every day in earliest..answer { closed_days.is_closed(db, day) }
}
