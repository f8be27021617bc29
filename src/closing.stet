// The days on which the cellar is closed, and how a new batch is planned around them.
import time
import ../share/aging { Leeway, Recipe, Room, Stage }
import ../share/days { Day }
import ../share/stays { Shifts, Stay, Wheels }
import ./ledger
import ./state { State }

pub fn is_closed(db: State, day: Day) -> Bool { ledger.capacity_on(db, day).labor == 0 }

// The usual week may have changed since a day passed, and its special day can't have.
pub fn is_known_closed(db: State, day: Day, today: Day) -> Bool {
  is_closed(db, day) and (day >= today or db.special_days.has(day))
}

// The stay that a batch would have if it were accepted now. A job that can't be shifted within its
// room's leeway is left on the day that it's due, where `first_closed_job` finds it.
pub fn plan(db: State, recipe: Recipe, wheels: Wheels, arrival: time.DayNumber) -> Stay {
  method = recipe.method
  drying_wait = wait_after(db, arrival, method.drying)
  ripening_wait = wait_after(db, arrival + method.drying.days + drying_wait, method.ripening)
  var stay = Stay { recipe, wheels, arrival, shifts: Shifts { drying_wait, ripening_wait } }
  stay.shifts.early_care = early_care(db, stay)
  stay
}

// How long wheels that enter a room on `first` have to wait, after their days there, for an open
// day.
fn wait_after(db: State, first: Day, stage: Stage) -> Leeway {
  if stage.days == 0 { return 0 }
  for wait in 0..=stage.leeway {
    if not is_closed(db, first + stage.days + wait) { return wait }
  }

  0
}

fn early_care(db: State, stay: Stay) -> Map<Day, Day> {
  var early = Map<Day, Day>()
  method = stay.recipe.method
  if method.drying.leeway == 0 and method.ripening.leeway == 0 { return early }
  for due in stay.arrival..stay.ready() {
    day = day_for_care(db, stay, due)
    if day != due { early[due] = day }
  }

  early
}

fn day_for_care(db: State, stay: Stay, due: Day) -> Day {
  room = stay.room_on(due) else return due
  if not stay.is_due(room, due, :turn) and not stay.is_due(room, due, :wash) { return due }
  earliest = max(stay.first_day_in(room), due - stay.recipe.method.stage(room).leeway)
  for day in reverse earliest..=due {
    if not is_closed(db, day) { return day }
  }

  due
}

pub spec fn avoids_closed_days(db: State, stay: Stay) -> Bool {
  every day: Day { not (is_closed(db, day) and stay.has_job(day)) }
}

// `answer` is the first closed day on which the stay has a job.
pub spec fn is_first_closed_job(db: State, stay: Stay, answer: Day) -> Bool {
  is_closed(db, answer) and stay.has_job(answer) and every day: Day {
    if day < answer { not (is_closed(db, day) and stay.has_job(day)) }
  }
}

pub fn first_closed_job(db: State, stay: Stay) -> Day? {
  claim (result is none) == avoids_closed_days(db, stay)
  claim if result is some(day) { is_first_closed_job(db, stay, day) }

  for day in stay.arrival..=stay.end() {
    if is_closed(db, day) and stay.has_job(day) { return day }
  }

  none
}

// The day from which a stay is canceled, if it could be from `earliest`. Wheels that have come in
// wait for an open day, but no longer than they were to stay.
pub fn leaving_day(db: State, stay: Stay, earliest: Day) -> Day {
  if earliest <= stay.arrival { return earliest }
  for day in earliest..stay.ready() {
    if not is_closed(db, day) { return day }
  }

  stay.ready()
}

// The day was open before a change, and is closed after it.
pub fn is_being_closed(before: State, after: State, day: Day) -> Bool {
  is_closed(after, day) and not is_closed(before, day)
}

// The first day, from `today` on, that a change closes although one of the stays has a job on it.
pub fn first_stranded_day(before: State, after: State, stays: [Stay], today: Day) -> Day? {
  last = try stays.map(stay => stay.end()).max()
  for day in today..=last {
    if is_being_closed(before, after, day) and stays.any(stay => stay.has_job(day)) { return day }
  }

  none
}
