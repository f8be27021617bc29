// The store's rules on booking, changing and canceling a batch.
import server/saved_state { Tx }
import ../../share/days { Day }
import ../../share/stays { Chore, Stay }
import ../quota
import ../rules { is_master, opened }
import ../state { Batch, State }

pub fn check(before: State, after: State, edit tx: Tx, today: Day) {
  // NOTES 4 and 6
  var kept = tx.keeps_rule(
    "a new batch has a recipe as it's offered, and a date that hasn't passed",
    new_batch_has_offered_recipe_and_date(before, after, today),
  )
  proved require kept

  // NOTES 6, 7 and 16
  kept = tx.keeps_rule(
    "an accepted batch can only be canceled, or have its wheels changed",
    accepted_batch_is_only_canceled_or_recounted(before, after, today),
  )
  proved require kept

  // NOTES 17
  kept = tx.keeps_rule(
    "wheels aren't changed once they're in, or once their batch is canceled",
    wheels_are_not_changed_once_in_or_canceled(before, after, today),
  )
  proved require kept

  // NOTES, After booking
  kept = tx.keeps_rule(
    "a cancellation leaves today's work if any of it is done",
    cancellation_leaves_todays_work(before, after, today),
  )
  proved require kept

  // NOTES 8, 10 and 17
  kept = tx.keeps_rule(
    "only the master books, changes or cancels for someone else",
    only_master_acts_for_someone_else(before, after, tx),
  )
  proved require kept

  // NOTES, Booking
  kept = tx.keeps_rule(
    "only the master books more than a day's quota of batches",
    only_master_books_more_than_quota(before, after, tx, today),
  )
  proved require kept

  // NOTES, After booking
  kept = tx.keeps_rule(
    "only the master cancels once the wheels are in",
    only_master_cancels_once_wheels_are_in(before, after, tx, today),
  )
  proved require kept
}

fn new_batch_has_offered_recipe_and_date(before: State, after: State, today: Day) -> Bool {
  after.batches.all_changes(before.batches, (_, old_row, new_row) => {
    if old_row is not none { return true }
    stored = new_row else return true
    has_offered_recipe_and_date(before, opened(stored), today)
  })
}

pub fn has_offered_recipe_and_date(db: State, batch: Batch, today: Day) -> Bool {
  db.recipes.get(batch.recipe_id) is some(listing)
    and listing.is_offered
    and batch.stay.recipe == listing.recipe
    and batch.stay.arrival >= today
    and batch.stay.canceled_from is none
}

fn accepted_batch_is_only_canceled_or_recounted(before: State, after: State, today: Day) -> Bool {
  after.batches.all_changes(before.batches, (_, old_row, new_row) => {
    accepted = old_row else return true
    changed = new_row else return false
    changed.owner == accepted.owner
      and (is_just_canceled(opened(accepted), opened(changed), today)
        or is_just_recounted(opened(accepted), opened(changed)))
  })
}

fn is_just_recounted(accepted: Batch, changed: Batch) -> Bool {
  wheels = changed.stay.wheels
  wheels != accepted.stay.wheels
    and changed == Batch { ..accepted, stay: Stay { ..accepted.stay, wheels } }
}

fn is_just_canceled(accepted: Batch, changed: Batch, today: Day) -> Bool {
  canceled_from = changed.stay.canceled_from else return false
  accepted.stay.canceled_from is none
    and canceled_from >= today
    and changed == Batch { ..accepted, stay: Stay { ..accepted.stay, canceled_from } }
}

// This binds the master too.
fn wheels_are_not_changed_once_in_or_canceled(before: State, after: State, today: Day) -> Bool {
  after.batches.all_changes(before.batches, (id, old_row, new_row) => {
    accepted = old_row else return true
    changed = new_row else return true
    stay = opened(accepted).stay
    opened(changed).stay.wheels == stay.wheels
      or (stay.canceled_from is none
        and today <= stay.arrival
        and before.ticks.count_under(id) == 0)
  })
}

// Otherwise a ticked job would drop off the list, and its minutes would be given out again.
fn cancellation_leaves_todays_work(before: State, after: State, today: Day) -> Bool {
  after.batches.all_changes(before.batches, (id, old_row, new_row) => {
    if old_row is none { return true }
    changed = new_row else return true
    canceled_from = opened(changed).stay.canceled_from else return true
    canceled_from > today or not Chore.all.any(chore => after.ticks.has((id, today, chore.name)))
  })
}

fn only_master_acts_for_someone_else(before: State, after: State, tx: Tx) -> Bool {
  is_master(tx)
    or after.batches.all_changes(before.batches, (_, _, row) => row?.owner == tx.user_id)
}

fn only_master_books_more_than_quota(before: State, after: State, tx: Tx, today: Day) -> Bool {
  if is_master(tx) { return true }
  added = after.batches.size() - before.batches.size()
  added <= 0 or added <= quota.batches_a_day - quota.used(before, tx.user_id, today)
}

fn only_master_cancels_once_wheels_are_in(before: State, after: State, tx: Tx, today: Day) -> Bool {
  is_master(tx) or after.batches.all_changes(before.batches, (id, old_row, _) => {
    accepted = old_row else return true
    today <= opened(accepted).stay.arrival and before.ticks.count_under(id) == 0
  })
}
