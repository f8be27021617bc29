// The tests behind `State.rules`. Each compares the State before a change with the State after it,
// and reads only what the change touched.
import server/private_rows { Private }
import ../share/aging { Stage }
import ../share/days { Day }
import ../share/stays { Chore, Stay }
import ./account
import ./closed_days
import ./ledger { booked_on, capacity_on }
import ./naming
import ./quota
import ./recipes
import ./state { Batch, State }
import ./stay_plan
import ./stranding

// Only the rules may call this, apart from claims, which never run. main.stet makes sure of that.
pub fn opened(stored: Private<Batch>) -> read Batch {
  from stored

  stored.read(private_rows.read_as(stored.owner)) else panic("an owner can read their own row")
}

// A day's totals may always go down, since the capacity may have been cut after that day passed.
pub fn nothing_is_overbooked(before: State, after: State) -> Bool {
  after.booked.all_changes(before.booked, (day, _, _) => {
    booked = booked_on(after, day)
    booked.is_within(capacity_on(after, day)) or booked.is_within(booked_on(before, day))
  })
}

pub fn promises_are_covered(before: State, after: State, today: Day) -> Bool {
  is_same_capacity(before, after) or ledger.first_overbooked(after, today) is none
}

pub fn is_same_capacity(before: State, after: State) -> Bool {
  after.capacity == before.capacity
    and after.special_days.all_changes(before.special_days, (_, _, _) => false)
}

// Twins that are already saved can stay. ADMIN_EMAIL adds a master in a change of their own, and is
// the way back into a cellar, so a name mustn't stop it.
pub fn names_stay_distinct(before: State, after: State, user_id: Str) -> Bool {
  after.names.all_changes(before.names, (id, old_name, new_name) => {
    name = new_name else return true
    is_new_admin = id == user_id and old_name is none and name == account.admin_name
    old_name == name or is_new_admin or naming.is_free(after.names, id, name, it => it)
  })
}

pub fn recipes_stay_distinct(before: State, after: State) -> Bool {
  after.recipes.all_changes(before.recipes, (id, old_listing, new_listing) => {
    listing = new_listing else return false
    old_listing?.recipe.name == listing.recipe.name
      or naming.is_free(after.recipes, id, listing.recipe.name, it => it.recipe.name)
  })
}

// A `where` can't ask for this, since names were saved without it.
pub fn new_names_can_be_read(before: State, after: State) -> Bool {
  after.names.all_new_values(
    before.names,
    name => copy name,
    name => naming.has_letter_or_digit(name),
  )
    and after.recipes.all_new_values(
      before.recipes,
      it => copy it.recipe.name,
      name => naming.has_letter_or_digit(name),
    )
}

// One that was saved before this rule can still be retired and offered.
pub fn written_care_comes_due(before: State, after: State) -> Bool {
  after.recipes.all_changes(before.recipes, (_, old_listing, new_listing) => {
    listing = new_listing else return true
    method = listing.recipe.method
    old_listing?.recipe == listing.recipe
      or (gives_its_care(method.drying) and gives_its_care(method.ripening))
  })
}

fn gives_its_care(stage: Stage) -> Bool {
  is_turned = stage.turn_every is none or stage.comes_due(stage.turn_every)
  is_washed = stage.wash_every is none or stage.comes_due(stage.wash_every)
  stage.days == 0 or (is_turned and is_washed)
}

pub fn new_batches_are_sound(before: State, after: State, today: Day) -> Bool {
  after.batches.all_changes(before.batches, (_, old_row, new_row) => {
    if old_row is not none { return true }
    stored = new_row else return true
    is_sound(before, opened(stored), today)
  })
}

pub fn is_sound(db: State, batch: Batch, today: Day) -> Bool {
  db.recipes.get(batch.recipe_id) is some(listing)
    and listing.is_offered
    and batch.stay.recipe == listing.recipe
    and batch.stay.arrival >= today
    and batch.stay.canceled_from is none
}

pub fn new_batches_are_planned(before: State, after: State) -> Bool {
  after.batches.all_changes(before.batches, (_, old_row, new_row) => {
    if old_row is not none { return true }
    stored = new_row else return true
    stay = opened(stored).stay
    stay == stay_plan.plan(before, stay.recipe, stay.wheels, stay.arrival)
  })
}

// A batch from before closed days were planned for keeps the jobs that it already has on them.
pub fn new_jobs_are_on_open_days(before: State, after: State) -> Bool {
  after.batches.all_changes(before.batches, (_, old_row, new_row) => {
    stored = new_row else return true
    stay = opened(stored).stay
    accepted = old_row else return closed_days.first_closed_job(after, stay) is none
    keeps_new_jobs_off_closed_days(after, opened(accepted).stay, stay)
  })
}

fn keeps_new_jobs_off_closed_days(db: State, accepted: Stay, changed: Stay) -> Bool {
  claim result == every day: Day, chore: Chore {
    if closed_days.is_closed(db, day) and changed.has_chore(day, chore) {
      accepted.has_chore(day, chore)
    }
  }

  every day in changed.arrival..=changed.end() {
    not closed_days.is_closed(db, day)
      or changed.chores_on(day).all(chore => accepted.has_chore(day, chore))
  }
}

pub fn days_with_jobs_stay_open(before: State, after: State, today: Day) -> Bool {
  if is_same_capacity(before, after) { return true }
  rows = after.batches.all_by(it => it.end).from(today).values()
  stays = rows.map(stored => copy opened(stored).stay)
  stranding.first_stranded_day(before, after, stays, today) is none
}

// A holiday is a special day with 0 minutes. Removing one counts as opening it.
pub fn holidays_open_alone(before: State, after: State) -> Bool {
  after.special_days.all_changes(before.special_days, (day, was, now) => {
    was?.minutes != 0
      or now?.minutes == 0
      or after.special_days.all_changes(before.special_days, (other, _, _) => other == day)
  })
}

pub fn new_batches_are_in_quota(before: State, after: State, user_id: Str, today: Day) -> Bool {
  added = after.batches.size() - before.batches.size()
  added <= 0 or added <= quota.batches_a_day - quota.used(before, user_id, today)
}

pub fn accepted_batches_stand(before: State, after: State, today: Day) -> Bool {
  after.batches.all_changes(before.batches, (_, old_row, new_row) => {
    accepted = old_row else return true
    changed = new_row else return false
    changed.owner == accepted.owner
      and (is_just_canceled(opened(accepted), opened(changed), today)
        or is_just_recounted(opened(accepted), opened(changed)))
  })
}

fn is_just_recounted(accepted: Batch, changed: Batch) -> Bool {
  wheels = changed.stay.wheels
  wheels != accepted.stay.wheels
    and changed == Batch { ..accepted, stay: Stay { ..accepted.stay, wheels } }
}

fn is_just_canceled(accepted: Batch, changed: Batch, today: Day) -> Bool {
  canceled_from = changed.stay.canceled_from else return false
  accepted.stay.canceled_from is none
    and canceled_from >= today
    and changed == Batch { ..accepted, stay: Stay { ..accepted.stay, canceled_from } }
}

// This binds the master too.
pub fn only_awaited_wheels_change(before: State, after: State, today: Day) -> Bool {
  after.batches.all_changes(before.batches, (id, old_row, new_row) => {
    accepted = old_row else return true
    changed = new_row else return true
    stay = opened(accepted).stay
    opened(changed).stay.wheels == stay.wheels
      or (stay.canceled_from is none
        and today <= stay.arrival
        and before.ticks.count_under(id) == 0)
  })
}

// Otherwise a ticked job would drop off the list, and its minutes would be given out again.
pub fn done_work_stands(before: State, after: State, today: Day) -> Bool {
  after.batches.all_changes(before.batches, (id, old_row, new_row) => {
    if old_row is none { return true }
    changed = new_row else return true
    canceled_from = opened(changed).stay.canceled_from else return true
    canceled_from > today or not Chore.all.any(chore => after.ticks.has((id, today, chore.name)))
  })
}

pub fn arrived_batches_are_untouched(before: State, after: State, today: Day) -> Bool {
  after.batches.all_changes(before.batches, (id, old_row, _) => {
    accepted = old_row else return true
    today <= opened(accepted).stay.arrival and before.ticks.count_under(id) == 0
  })
}

pub fn new_ticks_are_due(before: State, after: State, today: Day) -> Bool {
  after.ticks.all_changes(before.ticks, ((id, day, name), _, new_tick) => {
    if new_tick is none { return true }
    stored = after.batches.get(id) else return false
    chore = Chore.from_name(name) else return false
    day <= today and opened(stored).stay.has_chore(day, chore)
  })
}
