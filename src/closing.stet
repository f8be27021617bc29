// The days on which the cellar is closed, and how a new batch is planned around them.
import time
import ../share/aging { Leeway, Recipe, Room }
import ../share/days { Day }
import ../share/stays { Stay, Wheels }
import ./ledger
import ./state { State }

pub fn is_closed(db: State, day: Day) -> Bool {
  // The rules and the plans both call this, so only this claim would notice a mistake in it.
  claim result == (ledger.capacity_on(db, day).labor <= 0)

  ledger.capacity_on(db, day).labor == 0
}

// The usual week may have changed since a day passed, and its special day can't have.
pub fn is_known_closed(db: State, day: Day, today: Day) -> Bool {
  is_closed(db, day) and (day >= today or db.special_days.has(day))
}

// ## Planning

spec fn is_closed_throughout(db: State, first: Day, last: Day) -> Bool {
  every day in first..=last { is_closed(db, day) }
}

// `answer` is the first open day from `due` to `latest`, or `due` if there's none.
spec fn is_put_off_to(db: State, due: Day, latest: Day, answer: Day) -> Bool {
  if is_closed_throughout(db, due, latest) { return answer == due }
  due <= answer <= latest and every day in due..=answer { is_closed(db, day) == (day < answer) }
}

// `answer` is the last open day from `earliest` to `due`, or `due` if there's none.
spec fn is_brought_forward_to(db: State, due: Day, earliest: Day, answer: Day) -> Bool {
  if is_closed_throughout(db, earliest, due) { return answer == due }
  earliest <= answer <= due and every day in answer..=due { is_closed(db, day) == (day > answer) }
}

// Wheels leave each room on the first open day after their days there, within its leeway.
spec fn is_planned_wait(db: State, stay: Stay, room: Room, wait: Leeway) -> Bool {
  opaque

  stage = stay.recipe.method.stage(room)
  due = stay.first_day_in(room) + stage.days
  if stage.days == 0 { wait == 0 } else { is_put_off_to(db, due, due + stage.leeway, due + wait) }
}

// Care is given on the last open day up to the one that it's due on, within its room's leeway.
spec fn has_planned_care(db: State, stay: Stay) -> Bool {
  opaque

  every room: Room, due: Day {
    if stay.is_due(room, due, :turn) or stay.is_due(room, due, :wash) {
      earliest = max(stay.first_day_in(room), due - stay.recipe.method.stage(room).leeway)
      is_brought_forward_to(db, due, earliest, stay.care_day(due))
    }
  }
}

// The stay that a batch would have if it were accepted now. A job that can't be shifted within its
// room's leeway is left on the day that it's due, where `first_closed_job` finds it.
pub fn plan(db: State, recipe: Recipe, wheels: Wheels, arrival: time.DayNumber) -> Stay {
  claim identical(result, Stay { recipe, wheels, arrival, shifts: result.shifts })
  claim stays.is_within_leeway(result)
  claim is_planned_wait(db, result, :drying, result.shifts.drying_wait)
  claim is_planned_wait(db, result, :ripening, result.shifts.ripening_wait)
  claim has_planned_care(db, result)

  var stay = Stay { recipe, wheels, arrival }
  stay.shifts.drying_wait = wait_in(db, stay, :drying)
  stay.shifts.ripening_wait = wait_in(db, stay, :ripening)
  stay.shifts.early_care = early_care(db, stay)
  stay
}

// How long the wheels have to wait for an open day, after their days in the room.
fn wait_in(db: State, stay: Stay, room: Room) -> Leeway {
  claim is_planned_wait(db, stay, room, result)

  stage = stay.recipe.method.stage(room)
  if stage.days == 0 { return 0 }
  for wait in 0..=stage.leeway {
    if not is_closed(db, stay.first_day_in(room) + stage.days + wait) { return wait }
  }

  0
}

fn early_care(db: State, stay: Stay) -> Map<Day, Day> {
  claim every due: Day { (result.get(due) else due) == day_for_care(db, stay, due) }

  var early = Map<Day, Day>()
  method = stay.recipe.method
  if method.drying.leeway == 0 and method.ripening.leeway == 0 { return early }
  for due in stay.arrival..stay.ready() {
    invariant every other: Day {
      (early.get(other) else other)
        == if other < due { day_for_care(db, stay, other) } else { other }
    }

    day = day_for_care(db, stay, due)
    if day != due { early[due] = day }
  }

  early
}

fn day_for_care(db: State, stay: Stay, due: Day) -> Day {
  claim if stay.room_on(due) is some(room)
      and (stay.is_due(room, due, :turn) or stay.is_due(room, due, :wash)) {
    is_brought_forward_to(
      db,
      due,
      max(stay.first_day_in(room), due - stay.recipe.method.stage(room).leeway),
      result,
    )
  } else {
    result == due
  }

  room = stay.room_on(due) else return due
  if not stay.is_due(room, due, :turn) and not stay.is_due(room, due, :wash) { return due }
  earliest = max(stay.first_day_in(room), due - stay.recipe.method.stage(room).leeway)
  for day in reverse earliest..=due {
    if not is_closed(db, day) { return day }
  }

  due
}

pub spec fn avoids_closed_days(db: State, stay: Stay) -> Bool {
  every day: Day { not (is_closed(db, day) and stay.has_job(day)) }
}

// `answer` is the first closed day on which the stay has a job.
pub spec fn is_first_closed_job(db: State, stay: Stay, answer: Day) -> Bool {
  is_closed(db, answer) and stay.has_job(answer) and every day: Day {
    if day < answer { not (is_closed(db, day) and stay.has_job(day)) }
  }
}

pub fn first_closed_job(db: State, stay: Stay) -> Day? {
  claim (result is none) == avoids_closed_days(db, stay)
  claim if result is some(day) { is_first_closed_job(db, stay, day) }

  for day in stay.arrival..=stay.end() {
    if is_closed(db, day) and stay.has_job(day) { return day }
  }

  none
}

// A plan leaves a job on a closed day only if that's the arrival, or if the job is due then and its
// room's leeway reaches no open day. So no batch is refused for a job that could have been shifted.
pub proof fn only_stuck_jobs_are_left(
  db: State,
  recipe: Recipe,
  wheels: Wheels,
  arrival: time.DayNumber,
  day: Day,
) {
  spec stay = plan(db, recipe, wheels, arrival)
  claim if is_closed(db, day) {
    stay.has_job(day)
      == (day == arrival or is_stuck(db, stay, :drying, day) or is_stuck(db, stay, :ripening, day))
  }
}

spec fn is_stuck(db: State, stay: Stay, room: Room, day: Day) -> Bool {
  (stage, first) = (stay.recipe.method.stage(room), stay.first_day_in(room))
  if stage.days > 0 and day == first + stage.days {
    return is_closed_throughout(db, day, day + stage.leeway)
  }

  (stay.is_due(room, day, :turn) or stay.is_due(room, day, :wash))
    and is_closed_throughout(db, max(first, day - stage.leeway), day)
}

// ## Later changes

// The day from which a stay is canceled, if it could be from `earliest`. Wheels that have come in
// wait for an open day, but no longer than they were to stay.
pub fn leaving_day(db: State, stay: Stay, earliest: Day) -> Day {
  claim if earliest <= stay.ready() { is_leaving_day(db, stay, earliest, result) }

  if earliest <= stay.arrival { return earliest }
  for day in earliest..stay.ready() {
    if not is_closed(db, day) { return day }
  }

  stay.ready()
}

pub spec fn is_leaving_day(db: State, stay: Stay, earliest: Day, answer: Day) -> Bool {
  if earliest <= stay.arrival { return answer == earliest }
  earliest <= answer <= stay.ready()
    and (answer == stay.ready() or not is_closed(db, answer))
    and every day in earliest..answer { is_closed(db, day) }
}

// The day was open before a change, and is closed after it.
pub fn is_being_closed(before: State, after: State, day: Day) -> Bool {
  // The rules and the settings both call this, so only this claim would notice a mistake in it.
  claim result
    == (ledger.capacity_on(before, day).labor > 0 and ledger.capacity_on(after, day).labor == 0)

  is_closed(after, day) and not is_closed(before, day)
}

pub spec fn is_stranded(before: State, after: State, accepted: [Stay], day: Day) -> Bool {
  is_being_closed(before, after, day) and any stay in accepted { stay.has_job(day) }
}

// The first day, from `today` on, that a change closes although one of these stays has a job on it.
pub fn first_stranded_day(before: State, after: State, accepted: [Stay], today: Day) -> Day? {
  claim if result is some(day) { day >= today and is_stranded(before, after, accepted, day) }
  claim every day: Day {
    if day >= today and is_stranded(before, after, accepted, day) {
      result is some(first) and first <= day
    }
  }

  last = try accepted.map(stay => stay.end()).max()
  for day in today..=last {
    if is_being_closed(before, after, day) and accepted.any(stay => stay.has_job(day)) {
      return day
    }
  }

  none
}
