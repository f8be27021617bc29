// The store's rules on shelves and minutes.
import server/saved_state { Tx }
import ../../share/days { Day }
import ../ledger { booked_on, capacity_on }
import ../rules { is_master, is_same_capacity }
import ../state { State }

pub fn check(before: State, after: State, edit tx: Tx, today: Day) {
  // NOTES 1
  var kept = tx.keeps_rule(
    "nothing is booked beyond a day's capacity",
    nothing_is_booked_beyond_capacity(before, after),
  )
  proved require kept

  // NOTES 5
  kept = tx.keeps_rule(
    "the capacity isn't cut below what's promised",
    capacity_is_not_cut_below_promises(before, after, today),
  )
  proved require kept

  // NOTES 10
  kept =
    tx.keeps_rule("only the master sets the capacity", only_master_sets_capacity(before, after, tx))
  proved require kept
}

// A day's totals may always go down, since the capacity may have been cut after that day passed.
fn nothing_is_booked_beyond_capacity(before: State, after: State) -> Bool {
  after.booked.all_changes(before.booked, (day, _, _) => {
    booked = booked_on(after, day)
    booked.is_within(capacity_on(after, day)) or booked.is_within(booked_on(before, day))
  })
}

fn capacity_is_not_cut_below_promises(before: State, after: State, today: Day) -> Bool {
  is_same_capacity(before, after) or ledger.first_overbooked(after, today) is none
}

fn only_master_sets_capacity(before: State, after: State, tx: Tx) -> Bool {
  is_same_capacity(before, after) or is_master(tx)
}
