// The store's rules on closed days.
import server/saved_state { Tx }
import ../../share/days { Day }
import ../../share/stays { Chore, Stay }
import ../closed_days
import ../rules { is_same_capacity, opened }
import ../state { State }
import ../stay_plan
import ../stranding

pub fn check(before: State, after: State, edit tx: Tx, today: Day) {
  // NOTES 14
  var kept = tx.keeps_rule(
    "a new batch is planned by the days that are closed",
    new_batch_is_planned_by_closed_days(before, after),
  )
  proved require kept

  // NOTES 13
  kept = tx.keeps_rule(
    "no booking or cancellation puts a job on a closed day",
    no_job_is_put_on_closed_day(before, after),
  )
  proved require kept

  // NOTES 13
  kept = tx.keeps_rule(
    "a day isn't closed while a batch has a job on it",
    day_is_not_closed_while_it_has_job(before, after, today),
  )
  proved require kept

  // NOTES 15
  kept = tx.keeps_rule(
    "a day that's closed as a special day is only opened alone",
    closed_special_day_is_only_opened_alone(before, after),
  )
  proved require kept
}

fn new_batch_is_planned_by_closed_days(before: State, after: State) -> Bool {
  after.batches.all_changes(before.batches, (_, old_row, new_row) => {
    if old_row is not none { return true }
    stored = new_row else return true
    stay = opened(stored).stay
    stay == stay_plan.plan(before, stay.recipe, stay.wheels, stay.arrival)
  })
}

// A batch from before closed days were planned for keeps the jobs that it already has on them.
fn no_job_is_put_on_closed_day(before: State, after: State) -> Bool {
  after.batches.all_changes(before.batches, (_, old_row, new_row) => {
    stored = new_row else return true
    stay = opened(stored).stay
    accepted = old_row else return closed_days.first_closed_job(after, stay) is none
    keeps_new_jobs_off_closed_days(after, opened(accepted).stay, stay)
  })
}

fn keeps_new_jobs_off_closed_days(db: State, accepted: Stay, changed: Stay) -> Bool {
  claim result == every day: Day, chore: Chore {
    if closed_days.is_closed(db, day) and changed.has_chore(day, chore) {
      accepted.has_chore(day, chore)
    }
  }

  every day in changed.arrival..=changed.end() {
    not closed_days.is_closed(db, day)
      or changed.chores_on(day).all(chore => accepted.has_chore(day, chore))
  }
}

fn day_is_not_closed_while_it_has_job(before: State, after: State, today: Day) -> Bool {
  if is_same_capacity(before, after) { return true }
  rows = after.batches.all_by(it => it.end).from(today).values()
  stays = rows.map(stored => copy opened(stored).stay)
  stranding.first_stranded_day(before, after, stays, today) is none
}

// Removing it counts as opening it.
fn closed_special_day_is_only_opened_alone(before: State, after: State) -> Bool {
  after.special_days.all_changes(before.special_days, (day, was, now) => {
    was?.minutes != 0
      or now?.minutes == 0
      or after.special_days.all_changes(before.special_days, (other, _, _) => other == day)
  })
}
