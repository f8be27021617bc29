// Whether a change to the capacity would strand a job, by closing the day that it's on.
import ../share/days { Day }
import ../share/stays { Stay }
import ./closed_days { is_closed }
import ./ledger
import ./state { State }

// The day was open before a change, and is closed after it.
pub fn is_being_closed(before: State, after: State, day: Day) -> Bool {
  // The rules and the settings both call this, so only this claim would notice a mistake in it.
  claim result
    == (ledger.capacity_on(before, day).labor > 0 and ledger.capacity_on(after, day).labor == 0)

  is_closed(after, day) and not is_closed(before, day)
}

pub spec fn is_stranded(before: State, after: State, accepted: [Stay], day: Day) -> Bool {
  is_being_closed(before, after, day) and any stay in accepted { stay.has_job(day) }
}

// The first day, from `today` on, that a change closes although one of these stays has a job on it.
pub fn first_stranded_day(before: State, after: State, accepted: [Stay], today: Day) -> Day? {
  claim if result is some(day) { day >= today and is_stranded(before, after, accepted, day) }
  claim every day: Day {
    if day >= today and is_stranded(before, after, accepted, day) {
      result is some(first) and first <= day
    }
  }

  last = try accepted.map(stay => stay.end()).max()
  for day in today..=last {
    if is_being_closed(before, after, day) and accepted.any(stay => stay.has_job(day)) {
      return day
    }
  }

  none
}
