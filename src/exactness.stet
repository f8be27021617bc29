// The rule that the ledger is exact: it has just what the batches need. The limits on the ledger
// would mean nothing without it.
import server/private_rows { Private }
import ../share/days { Day }
import ../share/loads { Load, Resource }
import ../share/stays { Stay }
import ./ledger { booked_on }
import ./rules
import ./state { Batch, State }

pub spec fn holds(db: State) -> Bool {
  opaque

  every day: Day {
    booked_on(db, day).drying == db.batches.sum(stored => need_of(stored, day).drying)
      and booked_on(db, day).ripening == db.batches.sum(stored => need_of(stored, day).ripening)
      and booked_on(db, day).labor == db.batches.sum(stored => need_of(stored, day).labor)
  }
}

fn need_of(stored: Private<Batch>, day: Day) -> Load { rules.opened(stored).stay.need_on(day) }

// This keeps the ledger exact as the program runs, by testing the days that a change touched. A
// day's totals can go wrong by changing when no batch has, or by staying put when one has.
pub fn ledger_has_what_batches_need(before: State, after: State) -> Bool {
  after.booked.all_changes(before.booked, (day, _, _) => day_adds_up(before, after, day))
    and after.batches.all_changes(before.batches, (_, old_row, new_row) => {
      days_add_up(before, after, old_row) and days_add_up(before, after, new_row)
    })
}

fn days_add_up(before: State, after: State, row: Private<Batch>?) -> Bool {
  stored = row else return true
  stay = rules.opened(stored).stay
  every day in stay.arrival..stay.end() { day_adds_up(before, after, day) }
}

fn day_adds_up(before: State, after: State, day: Day) -> Bool {
  total_adds_up(before, after, day, :drying)
    and total_adds_up(before, after, day, :ripening)
    and total_adds_up(before, after, day, :labor)
}

fn total_adds_up(before: State, after: State, day: Day, resource: Resource) -> Bool {
  needed =
    after.batches.total_change(before.batches, stored => need_of(stored, day).amount(resource))
  needed
    == i128(booked_on(after, day).amount(resource)) - i128(booked_on(before, day).amount(resource))
}

// ## Proofs
// Only a booking, a change of wheels and a cancellation touch the ledger, and each ends by using
// its lemma.

pub proof fn holds_at_first() { claim holds(State {}) }

pub proof fn survives_booking(before: State, after: State, id: Text, stay: Stay) {
  require after.batches.differs_only_at(before.batches, id)
  require before.batches.row(id) is none and has_stay(after, id, stay)
  require every day: Day {
    booked_on(after, day) == booked_on(before, day).plus(stay.need_on(day))
  }

  claim if holds(before) { holds(after) }
}

pub proof fn survives_recounting(before: State, after: State, id: Text, was: Stay, now: Stay) {
  require after.batches.differs_only_at(before.batches, id)
  require has_stay(before, id, was) and has_stay(after, id, now)
  require every day: Day {
    booked_on(after, day) == booked_on(before, day).minus(was.need_on(day)).plus(now.need_on(day))
  }

  claim if holds(before) { holds(after) }
}

pub proof fn survives_canceling(before: State, after: State, id: Text, stay: Stay, first_day: Day) {
  require after.batches.differs_only_at(before.batches, id)
  require has_stay(before, id, stay) and stay.canceled_from is none
  require has_stay(after, id, Stay { ..stay, canceled_from: first_day })
  require every day: Day {
    was = booked_on(before, day)
    booked_on(after, day) == if day >= first_day { was.minus(stay.need_on(day)) } else { was }
  }

  claim if holds(before) { holds(after) }
}

spec fn has_stay(db: State, id: Text, stay: Stay) -> Bool {
  db.batches.row(id) is some(stored) and identical(rules.opened(stored).stay, stay)
}
