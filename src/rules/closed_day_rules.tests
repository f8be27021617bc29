import ../../share/stays { Shifts }
import ../helpers/edits { batch_on, book, broken_by_master, broken_in, cancel_from, cellar, closed }
import ../helpers/samples { march_day }
import ../state { SpecialDay }

test "a new batch is planned by the days that are closed" {
  var idling = batch_on(20)
  idling.stay.shifts = each(
    Shifts { drying_wait: 1 },
    Shifts { ripening_wait: 1 },
    Shifts { early_care: Map.of([21], it => (march_day(it), march_day(20))) },
  )
  expect broken_by_master(db => book(edit db, "2", "bo", idling))
    == "a new batch is planned by the days that are closed"
}

test "no booking or cancellation puts a job on a closed day" {
  // Ann's batch has no job on the 10th, and one from the 20th is moved on the 23rd, and leaves on
  // the 29th.
  rule = "no booking or cancellation puts a job on a closed day"
  var closing = cellar()
  for of_march in [10, each(23, 29)] { closing.special_days.put(march_day(of_march), closed) }
  expect broken_in(closing, 5, "max", :master, db => book(edit db, "2", "bo", batch_on(20))) == rule
  expect broken_in(closing, 5, "max", :master, db => cancel_from(edit db, 10)) == rule
  expect broken_in(closing, 5, "max", :master, db => cancel_from(edit db, 11)) is none
}

test "a day isn't closed while a batch has a job on it" {
  // Ann's batch is moved on Saturday the 6th, and leaves on the 12th.
  rule = "a day isn't closed while a batch has a job on it"
  expect broken_by_master(db => db.special_days.put(march_day(13), closed)) is none
  expect broken_by_master(db => db.special_days.put(march_day(each(6, 12)), closed)) == rule
  expect broken_by_master(db => db.capacity.week[5] = 0) == rule
  expect broken_in(cellar(), 12, "max", :master, db => db.special_days.put(march_day(12), closed))
    == rule

  var earlier = cellar()
  earlier.capacity.week[5] = 0
  expect broken_in(earlier, 5, "max", :master, db => db.special_days.put(march_day(6), closed))
    is none
}

test "a day that's closed as a special day is only opened alone" {
  rule = "a day that's closed as a special day is only opened alone"
  busy = SpecialDay { minutes: 900, reason: "" }
  var holiday = cellar()
  for of_march in [20, 21] { holiday.special_days.put(march_day(of_march), closed) }
  expect broken_in(holiday, 5, "max", :master, db => db.special_days.put(march_day(20), busy))
    is none
  expect broken_in(holiday, 5, "max", :master, db => db.special_days.remove(march_day(20))) is none

  (is_removed, other) = (each(false, true), each(19, 21))
  expect broken_in(holiday, 5, "max", :master, db => {
    if is_removed {
      db.special_days.remove(march_day(20))
    } else {
      db.special_days.put(march_day(20), busy)
    }

    db.special_days.put(march_day(other), busy)
  }) == rule
}
