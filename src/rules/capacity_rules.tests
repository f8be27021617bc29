import ../helpers/edits {
  batch_on, book, broken_by, broken_by_master, broken_in, cellar, closed, recounted, replace_with,
}
import ../helpers/samples { march_day, roomy }
import ../roles { Role }
import ../state { SpecialDay }

test "nothing is booked beyond a day's capacity" {
  expect broken_by_master(db => book(edit db, "2", "bo", batch_on(5))) is none
  expect broken_by_master(db => {
    book(edit db, "2", "bo", batch_on(5))
    book(edit db, "3", "cy", batch_on(8))
  }) == "nothing is booked beyond a day's capacity"

  var raised = recounted()
  raised.stay.wheels = 21
  expect broken_in(cellar(), 3, "max", :master, db => replace_with(edit db, raised))
    == "nothing is booked beyond a day's capacity"
}

test "the capacity isn't cut below what's promised" {
  rule = "the capacity isn't cut below what's promised"
  expect broken_by_master(db => db.capacity.ripening = 20) is none
  expect broken_by_master(db => db.capacity.ripening = 19) == rule
  expect broken_by_master(db => db.special_days.put(march_day(4), closed)) is none
  expect broken_by_master(db => db.special_days.put(march_day(5), closed)) == rule
}

test "only the master sets the capacity" {
  (role, holiday) = (each(Role.farmer, Role.hand), SpecialDay { minutes: 0, reason: "" })
  expect broken_by("max", :master, db => db.capacity = roomy) is none
  expect broken_by("bo", role, db => db.capacity = roomy) == "only the master sets the capacity"
  expect broken_by("bo", role, db => db.special_days.put(5, holiday))
    == "only the master sets the capacity"
}
