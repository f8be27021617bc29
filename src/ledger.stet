// What's booked on each day, and whether there's room for more. The ledger holds only totals, so a
// farmer can be told what fits without anyone reading another farm's batches.
import ../share/days { Day }
import ../share/loads { Load, Resource }
import ../share/stays { Stay, Wheels }
import ./state { State }

// A day on which there isn't enough of something.
pub data Shortage { day: Day, resource: Resource }

pub fn booked_on(db: State, day: Day) -> Load { db.booked.get(day) else Load {} }

pub fn capacity_on(db: State, day: Day) -> Load {
  // The rules and the bookings both call this, so only these claims would notice a mistake in it.
  // Day 4 was a Monday.
  claim result.drying == db.capacity.drying and result.ripening == db.capacity.ripening
  claim result.labor
    == if db.special_days.row(day) is some(special) {
      special.minutes
    } else {
      db.capacity.week[(day - 4).floor_mod(7)]
    }

  minutes = db.special_days.get(day)?.minutes else db.capacity.usual_minutes(day)
  Load { drying: db.capacity.drying, ripening: db.capacity.ripening, labor: minutes }
}

// There's room for the stay on every one of its days, beside all that's booked. If it's
// `replacing` an accepted stay, it can use that one's room too.
pub spec fn has_room(db: State, stay: Stay, replacing: Stay?) -> Bool {
  every day in stay.arrival..stay.end() {
    (booked, need, limit) = (booked_on(db, day), stay.need_on(day), capacity_on(db, day))
    freed = replacing?.need_on(day) else Load {}
    booked.drying + need.drying <= limit.drying + freed.drying
      and booked.ripening + need.ripening <= limit.ripening + freed.ripening
      and booked.labor + need.labor <= limit.labor + freed.labor
  }
}

// There isn't enough of `resource` for the stay on `day`, which is one of its days.
pub spec fn is_short(
  db: State,
  stay: Stay,
  day: Day,
  resource: Resource,
  replacing: Stay?,
) -> Bool {
  freed = replacing?.need_on(day) else Load {}
  stay.arrival <= day < stay.end()
    and booked_on(db, day).amount(resource) + stay.need_on(day).amount(resource)
      > capacity_on(db, day).amount(resource) + freed.amount(resource)
}

pub fn first_shortage(db: State, stay: Stay, replacing: Stay? = none) -> Shortage? {
  claim (result is none) == has_room(db, stay, replacing)
  claim if result is some(found) { is_short(db, stay, found.day, found.resource, replacing) }

  for day in stay.arrival..stay.end() {
    var wanted = booked_on(db, day).plus(stay.need_on(day))
    if replacing is some(accepted) { wanted = wanted.minus(accepted.need_on(day)) }
    if wanted.excess_over(capacity_on(db, day)) is some(resource) {
      return Shortage { day, resource }
    }
  }

  none
}

// `answer` is the most wheels that fit on the stay's date. It's none only if not even one does.
pub spec fn is_most_wheels(db: State, stay: Stay, answer: Wheels?, replacing: Stay?) -> Bool {
  every wheels: Wheels {
    has_room(db, Stay { ..stay, wheels }, replacing) == (wheels <= (answer else 0))
  }
}

// This is for a stay that lacks room. Fewer wheels never need more of anything, so the search can
// halve its range.
pub fn most_wheels(db: State, stay: Stay, replacing: Stay? = none) -> Wheels? {
  claim if result is some(wheels) { has_room(db, Stay { ..stay, wheels }, replacing) }
  claim if not has_room(db, stay, replacing) { is_most_wheels(db, stay, result, replacing) }

  var enough_room_for = 0, too_many: Int = stay.wheels
  while too_many - enough_room_for > 1 {
    invariant if not has_room(db, stay, replacing) {
      not has_room(db, Stay { ..stay, wheels: too_many }, replacing)
    }

    wheels = (enough_room_for + too_many) / 2
    if first_shortage(db, Stay { ..copy stay, wheels }, replacing) is none {
      enough_room_for = wheels
    } else {
      too_many = wheels
    }
  }

  proof fewer_wheels_fit_too(db, stay, replacing)
  Wheels.of(enough_room_for)
}

proof fn fewer_wheels_fit_too(db: State, stay: Stay, replacing: Stay?) {
  claim every fewer: Wheels, more: Wheels {
    if fewer <= more and has_room(db, Stay { ..stay, wheels: more }, replacing) {
      has_room(db, Stay { ..stay, wheels: fewer }, replacing)
    }
  }
}

// Returns the first day, of `today` and those after it, that has more booked than there's room for.
pub fn first_overbooked(db: State, today: Day) -> Shortage? {
  claim (result is none) == every day: Day {
    if day >= today and db.booked.row(day) is some(load) { load.is_within(capacity_on(db, day)) }
  }

  for day in db.booked.all().from(today).keys() {
    if booked_on(db, day).excess_over(capacity_on(db, day)) is some(resource) {
      return Shortage { day, resource }
    }
  }

  none
}

pub fn reserve(edit db: State, stay: Stay) {
  claim every day: Day {
    booked_on(db, day) == booked_on(old db, day).plus(stay.need_on(day))
  }

  claim only_ledger_differs(old db, db)

  for day in stay.arrival..stay.end() {
    invariant every other: Day {
      was = booked_on(old db, other)
      booked_on(db, other) == if other < day { was.plus(stay.need_on(other)) } else { was }
    }

    db.booked.put(day, booked_on(db, day).plus(stay.need_on(day)))
  }
}

// Frees what the stay needs on `first_day` and after it.
pub fn release(edit db: State, stay: Stay, first_day: Day) {
  claim every day: Day {
    was = booked_on(old db, day)
    booked_on(db, day) == if day >= first_day { was.minus(stay.need_on(day)) } else { was }
  }

  claim only_ledger_differs(old db, db)

  for day in max(first_day, stay.arrival)..stay.end() {
    invariant every other: Day {
      was = booked_on(old db, other)
      booked_on(db, other)
        == if first_day <= other < day { was.minus(stay.need_on(other)) } else { was }
    }

    db.booked.put(day, booked_on(db, day).minus(stay.need_on(day)))
  }
}

spec fn only_ledger_differs(before: State, after: State) -> Bool {
  identical(after, State { ..before, booked: after.booked })
    and after.booked.has_same_origin(before.booked)
}
