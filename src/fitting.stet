// Whether a new batch fits, which takes both open days and room, and the search for a date on which
// it would. ledger.tests checks both against a slow model.
import time
import ../share/days { Day }
import ../share/stays { Stay }
import ./closed_days
import ./ledger
import ./state { State }
import ./stay_plan

pub spec fn fits(db: State, stay: Stay) -> Bool {
  closed_days.avoids_closed_days(db, stay) and ledger.has_room(db, stay, none)
}

pub fn can_take(db: State, stay: Stay) -> Bool {
  claim result == fits(db, stay)

  ledger.first_shortage(db, stay) is none and closed_days.first_closed_job(db, stay) is none
}

// `answer` is the first day after the stay's arrival, and no later than `last`, on which it would
// fit if it were planned afresh. It's none only if there's no such day.
pub spec fn is_next_arrival(db: State, stay: Stay, last: Day, answer: Day?) -> Bool {
  (if answer is some(found) { stay.arrival < found <= last }) and every day: time.DayNumber {
    if stay.arrival < day <= (answer else last) {
      fits(db, stay_plan.plan(db, stay.recipe, stay.wheels, day)) == (answer == day)
    }
  }
}

pub fn next_arrival(db: State, stay: Stay, last: time.DayNumber) -> Day? {
  claim is_next_arrival(db, stay, last, result)

  for day in stay.arrival + 1..=last {
    if can_take(db, stay_plan.plan(db, stay.recipe, stay.wheels, day)) { return day }
  }

  none
}
