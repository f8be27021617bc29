// The master's settings: the shelves, the usual week, and the days that differ from it.
import calls { Edit, Seen }
import time
import server/backend { Now, Staff, Tx, User }
import ../share/days { Day }
import ../share/limits { Capacity, Minutes }
import ./access
import ./cellar_time { today }
import ./ledger
import ./roles { Role }
import ./rules
import ./state { Reason, SpecialDay, State }
import ./stranding

// The most special days that can be set at once, so that a slip in the year doesn't add hundreds.
const longest_run = 92

pub data ListedDay { key day: Day, minutes: Int, reason: Text }
pub data Settings { today: Day, capacity: Capacity, special_days: List<ListedDay> }

fn listed(day: Day, special: SpecialDay) -> ListedDay {
  ListedDay { day, minutes: special.minutes, reason: special.reason }
}

export query settings(staff: Staff, db: State, now: Now) -> Settings {
  access.check_master(staff.role)
  upcoming = db.special_days.all().from(today(now)).map(row => listed(row.key(), row.value()))
  Settings { today: today(now), capacity: db.capacity, special_days: upcoming }
}

// allow(mass-assignment): the master sets every field of a Capacity.
export mutation set_capacity(
  staff: Staff,
  edit db: State,
  edit tx: Tx,
  change: Edit<Capacity>,
) -> Capacity {
  access.check_master(staff.role)
  before = copy db
  db.capacity = change.over(db.capacity)
  check_change(before, db, staff, today(tx.now))
  db.capacity
}

export mutation set_special_days(
  staff: Staff,
  edit db: State,
  edit tx: Tx,
  first: time.Date,
  last: time.Date?,
  minutes: Minutes,
  reason: Reason,
) {
  access.check_master(staff.role)
  (first_day, last_day) = (days.of(first), days.of(last else first))
  if first_day < today(tx.now) { fail calls.invalid("That day has passed.", field: "first") }
  if last_day < first_day {
    fail calls.invalid("That's before the first day.", field: "last")
  }

  if last_day - first_day >= longest_run {
    fail calls.invalid("Set up to {longest_run} days at a time.", field: "last")
  }

  before = copy db
  set_run(edit db, first_day, last_day, SpecialDay { minutes, reason })
  check_change(before, db, staff, today(tx.now))
}

fn set_run(edit db: State, first_day: Day, last_day: Day, special: SpecialDay) {
  // A run is refused just if it would open a holiday. The rules can't tell that, since they only
  // see the days that change, and would hold if every run were refused.
  claim fails
    == (last_day > first_day
      and special.minutes > 0
      and any day in first_day..=last_day { (old db).special_days.row(day)?.minutes == 0 })

  claim identical(db, State { ..old db, special_days: db.special_days })
  claim every day: Day {
    is_set = succeeds and first_day <= day <= last_day
    db.special_days.row(day) == if is_set { some(special) } else { (old db).special_days.row(day) }
  }

  if last_day > first_day and special.minutes > 0 { check_no_holiday(db, first_day, last_day) }
  for day in first_day..=last_day { db.special_days.put(day, special) }
}

fn check_no_holiday(db: State, first_day: Day, last_day: Day) {
  for day in first_day..=last_day {
    if db.special_days.get(day)?.minutes == 0 {
      fail calls.invalid(
        "{days.long(day)} is closed as a special day. To open it, remove it or set it alone."
      )
    }
  }
}

export mutation remove_special_day(
  staff: Staff,
  edit db: State,
  edit tx: Tx,
  seen: Seen<ListedDay>,
) {
  access.check_master(staff.role)
  day = seen.value.day
  special = db.special_days.get(day) else return
  seen.check_unchanged(listed(day, special))
  if day < today(tx.now) { fail calls.invalid("That day has passed.") }
  before = copy db
  db.special_days.remove(day)
  check_change(before, db, staff, today(tx.now))
}

// Call this after an edit. A refusal then undoes it.
fn check_change(before: State, after: State, staff: Staff, first_day: Day) {
  check_no_job_is_stranded(before, after, User.of_staff(staff), first_day)
  check_promises_are_covered(after, first_day)
}

// The ledger can't tell, since receiving, moving and handing over take no minutes.
fn check_no_job_is_stranded(before: State, after: State, master: User, first_day: Day) {
  // The rules would hold if no day could ever be closed, so this says exactly when one can.
  claim if master.role >= Role.hand.rank() {
    succeeds == every id: Text, day: Day {
      if day >= first_day
          and stranding.is_being_closed(before, after, day)
          and after.batches.row(id) is some(stored) {
        not rules.opened(stored).stay.has_job(day)
      }
    }
  }

  stays = access.batches_staying_until(after, master, first_day).map(found => found.batch.stay)
  day = stranding.first_stranded_day(before, after, stays, first_day) else return
  fail calls.invalid(
    "The cellar can't close on {days.long(day)}, since accepted batches have work on it."
  )
}

fn check_promises_are_covered(db: State, first_day: Day) {
  shortage = ledger.first_overbooked(db, first_day) else return
  promised = ledger.booked_on(db, shortage.day).amount(shortage.resource)
  what = match shortage.resource {
    :drying => "{promised.with_noun("place", "places")} in the drying room"
    :ripening => "{promised.with_noun("place", "places")} in the ripening room"
    :labor => "{promised.with_noun("minute", "minutes")} of work"
  }

  fail calls.invalid("Accepted batches already need {what} on {days.long(shortage.day)}.")
}
