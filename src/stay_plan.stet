// Plans a new batch's stay, by shifting its jobs off the days that are closed.
import time
import ../share/aging { Leeway, Recipe, Room }
import ../share/days { Day }
import ../share/stays { Stay, Wheels }
import ./closed_days { is_closed }
import ./state { State }

spec fn is_closed_throughout(db: State, first: Day, last: Day) -> Bool {
  every day in first..=last { is_closed(db, day) }
}

// `answer` is the first open day from `due` to `latest`, or `due` if there's none.
spec fn is_put_off_to(db: State, due: Day, latest: Day, answer: Day) -> Bool {
  if is_closed_throughout(db, due, latest) { return answer == due }
  due <= answer <= latest and every day in due..=answer { is_closed(db, day) == (day < answer) }
}

// `answer` is the last open day from `earliest` to `due`, or `due` if there's none.
spec fn is_brought_forward_to(db: State, due: Day, earliest: Day, answer: Day) -> Bool {
  if is_closed_throughout(db, earliest, due) { return answer == due }
  earliest <= answer <= due and every day in answer..=due { is_closed(db, day) == (day > answer) }
}

// Wheels leave each room on the first open day after their days there, within its leeway.
spec fn is_planned_wait(db: State, stay: Stay, room: Room, wait: Leeway) -> Bool {
  opaque

  stage = stay.recipe.method.stage(room)
  due = stay.first_day_in(room) + stage.days
  if stage.days == 0 { wait == 0 } else { is_put_off_to(db, due, due + stage.leeway, due + wait) }
}

// Care is given on the last open day up to the one that it's due on, within its room's leeway.
spec fn has_planned_care(db: State, stay: Stay) -> Bool {
  opaque

  every room: Room, due: Day {
    if stay.is_due(room, due, :turn) or stay.is_due(room, due, :wash) {
      earliest = max(stay.first_day_in(room), due - stay.recipe.method.stage(room).leeway)
      is_brought_forward_to(db, due, earliest, stay.care_day(due))
    }
  }
}

// The stay that a batch would have if it were accepted now. A job that can't be shifted within its
// room's leeway is left on the day that it's due, where `first_closed_job` finds it.
pub fn plan(db: State, recipe: Recipe, wheels: Wheels, arrival: time.DayNumber) -> Stay {
  claim identical(result, Stay { recipe, wheels, arrival, shifts: result.shifts })
  claim stays.is_within_leeway(result)
  claim is_planned_wait(db, result, :drying, result.shifts.drying_wait)
  claim is_planned_wait(db, result, :ripening, result.shifts.ripening_wait)
  claim has_planned_care(db, result)

  var stay = Stay { recipe, wheels, arrival }
  stay.shifts.drying_wait = wait_in(db, stay, :drying)
  stay.shifts.ripening_wait = wait_in(db, stay, :ripening)
  stay.shifts.early_care = early_care(db, stay)
  stay
}

// How long the wheels have to wait for an open day, after their days in the room.
fn wait_in(db: State, stay: Stay, room: Room) -> Leeway {
  claim is_planned_wait(db, stay, room, result)

  stage = stay.recipe.method.stage(room)
  if stage.days == 0 { return 0 }
  for wait in 0..=stage.leeway {
    if not is_closed(db, stay.first_day_in(room) + stage.days + wait) { return wait }
  }

  0
}

fn early_care(db: State, stay: Stay) -> Map<Day, Day> {
  claim every due: Day { (result.get(due) else due) == day_for_care(db, stay, due) }

  var early = Map<Day, Day>()
  method = stay.recipe.method
  if method.drying.leeway == 0 and method.ripening.leeway == 0 { return early }
  for due in stay.arrival..stay.ready() {
    invariant every other: Day {
      (early.get(other) else other)
        == if other < due { day_for_care(db, stay, other) } else { other }
    }

    day = day_for_care(db, stay, due)
    if day != due { early[due] = day }
  }

  early
}

fn day_for_care(db: State, stay: Stay, due: Day) -> Day {
  claim if stay.room_on(due) is some(room)
      and (stay.is_due(room, due, :turn) or stay.is_due(room, due, :wash)) {
    is_brought_forward_to(
      db,
      due,
      max(stay.first_day_in(room), due - stay.recipe.method.stage(room).leeway),
      result,
    )
  } else {
    result == due
  }

  room = stay.room_on(due) else return due
  if not stay.is_due(room, due, :turn) and not stay.is_due(room, due, :wash) { return due }
  earliest = max(stay.first_day_in(room), due - stay.recipe.method.stage(room).leeway)
  for day in reverse earliest..=due {
    if not is_closed(db, day) { return day }
  }

  due
}

// A plan leaves a job on a closed day only if that's the arrival, or if the job is due then and its
// room's leeway reaches no open day. So no batch is refused for a job that could have been shifted.
pub proof fn only_stuck_jobs_are_left(
  db: State,
  recipe: Recipe,
  wheels: Wheels,
  arrival: time.DayNumber,
  day: Day,
) {
  spec stay = plan(db, recipe, wheels, arrival)
  claim if is_closed(db, day) {
    stay.has_job(day)
      == (day == arrival or is_stuck(db, stay, :drying, day) or is_stuck(db, stay, :ripening, day))
  }
}

spec fn is_stuck(db: State, stay: Stay, room: Room, day: Day) -> Bool {
  (stage, first) = (stay.recipe.method.stage(room), stay.first_day_in(room))
  if stage.days > 0 and day == first + stage.days {
    return is_closed_throughout(db, day, day + stage.leeway)
  }

  (stay.is_due(room, day, :turn) or stay.is_due(room, day, :wash))
    and is_closed_throughout(db, max(first, day - stage.leeway), day)
}
