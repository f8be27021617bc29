// What's booked on each day, and whether there's room for more. The ledger holds only totals, so a
// farmer can be told what fits without anyone reading another farm's batches.
import time
import ../share/days { Day }
import ../share/loads { Load, Resource }
import ../share/stays { Stay, Wheels }
import ./state { State }

// A day on which there isn't enough of something.
pub data Shortage { day: Day, resource: Resource }

pub fn booked_on(db: State, day: Day) -> Load { db.booked.get(day) else Load {} }

pub fn capacity_on(db: State, day: Day) -> Load {
  minutes = db.special_days.get(day)?.minutes else db.capacity.usual_minutes(day)
  Load { drying: db.capacity.drying, ripening: db.capacity.ripening, labor: minutes }
}

// There's room for the stay on every one of its days, beside all that's booked.
pub spec fn fits(db: State, stay: Stay) -> Bool {
  every day in stay.arrival..stay.end() {
    booked_on(db, day).plus(stay.need_on(day)).is_within(capacity_on(db, day))
  }
}

pub fn first_shortage(db: State, stay: Stay) -> Shortage? {
  claim (result is none) == fits(db, stay)

  for day in stay.arrival..stay.end() {
    wanted = booked_on(db, day).plus(stay.need_on(day))
    if wanted.excess_over(capacity_on(db, day)) is some(resource) {
      return Shortage { day, resource }
    }
  }

  none
}

// Returns the first day after the stay's arrival, and no later than `last`, on which it would fit.
pub fn next_arrival(db: State, stay: Stay, last: time.DayNumber) -> Day? {
  claim if result is some(found) {
    stay.arrival < found <= last and fits(db, stay.arriving_on(found))
  }

  claim every day in stay.arrival + 1..=last {
    if fits(db, stay.arriving_on(day)) { result is some(found) and found <= day }
  }

  for day in stay.arrival + 1..=last {
    if first_shortage(db, stay.arriving_on(day)) is none { return day }
  }

  none
}

// For a stay that doesn't fit, returns the most wheels that would on the same date. Fewer wheels
// never need more of anything, so the search can halve its range.
pub fn most_wheels(db: State, stay: Stay) -> Wheels? {
  claim if result is some(wheels) { fits(db, Stay { ..stay, wheels }) }

  var enough_room_for = 0, too_many: Int = stay.wheels
  while too_many - enough_room_for > 1 {
    wheels = (enough_room_for + too_many) / 2
    if first_shortage(db, Stay { ..stay, wheels }) is none {
      enough_room_for = wheels
    } else {
      too_many = wheels
    }
  }

  Wheels.of(enough_room_for)
}

// Returns the first day, of `today` and those after it, that has more booked than there's room for.
pub fn first_overbooked(db: State, today: Day) -> Shortage? {
  claim (result is none) == every day: Day {
    if day >= today and db.booked.row(day) is some(load) { load.is_within(capacity_on(db, day)) }
  }

  for day in db.booked.all().from(today).keys() {
    if booked_on(db, day).excess_over(capacity_on(db, day)) is some(resource) {
      return Shortage { day, resource }
    }
  }

  none
}

pub fn reserve(edit db: State, stay: Stay) {
  claim every day: Day {
    booked_on(db, day) == booked_on(old db, day).plus(stay.need_on(day))
  }

  claim only_ledger_differs(old db, db)

  for day in stay.arrival..stay.end() {
    invariant every other: Day {
      was = booked_on(old db, other)
      booked_on(db, other) == if other < day { was.plus(stay.need_on(other)) } else { was }
    }

    db.booked.put(day, booked_on(db, day).plus(stay.need_on(day)))
  }
}

// Frees what the stay needs on `first_day` and after it.
pub fn release(edit db: State, stay: Stay, first_day: Day) {
  claim every day: Day {
    was = booked_on(old db, day)
    booked_on(db, day) == if day >= first_day { was.minus(stay.need_on(day)) } else { was }
  }

  claim only_ledger_differs(old db, db)

  for day in max(first_day, stay.arrival)..stay.end() {
    invariant every other: Day {
      was = booked_on(old db, other)
      booked_on(db, other)
        == if first_day <= other < day { was.minus(stay.need_on(other)) } else { was }
    }

    db.booked.put(day, booked_on(db, day).minus(stay.need_on(day)))
  }
}

spec fn only_ledger_differs(before: State, after: State) -> Bool {
  identical(after, State { ..before, booked: after.booked })
    and after.booked.has_same_origin(before.booked)
}
