// The days on which the cellar is closed, and whether a stay keeps its jobs off them.
import ../share/days { Day }
import ../share/stays { Stay }
import ./ledger
import ./state { State }

pub fn is_closed(db: State, day: Day) -> Bool {
  // The rules and the plans both call this, so only this claim would notice a mistake in it.
  claim result == (ledger.capacity_on(db, day).labor <= 0)

  ledger.capacity_on(db, day).labor == 0
}

// The usual week may have changed since a day passed, and its special day can't have.
pub fn is_known_closed(db: State, day: Day, today: Day) -> Bool {
  is_closed(db, day) and (day >= today or db.special_days.has(day))
}

pub spec fn avoids_closed_days(db: State, stay: Stay) -> Bool {
  every day: Day { not (is_closed(db, day) and stay.has_job(day)) }
}

// `answer` is the first closed day on which the stay has a job.
pub spec fn is_first_closed_job(db: State, stay: Stay, answer: Day) -> Bool {
  is_closed(db, answer) and stay.has_job(answer) and every day: Day {
    if day < answer { not (is_closed(db, day) and stay.has_job(day)) }
  }
}

pub fn first_closed_job(db: State, stay: Stay) -> Day? {
  claim (result is none) == avoids_closed_days(db, stay)
  claim if result is some(day) { is_first_closed_job(db, stay, day) }

  for day in stay.arrival..=stay.end() {
    if is_closed(db, day) and stay.has_job(day) { return day }
  }

  none
}
