import server/private_rows { Private }
import ../../share/aging { Recipe }
import ../../share/stays { Shifts }
import ../helpers/edits {
  batch_on, book, broken_by, broken_by_master, broken_in, cancel_from, cellar, put_tick, recounted,
  replace_with,
}
import ../helpers/samples { march_day, tomme }
import ../roles { Role }
import ../state { Tally }

test "a new batch has a recipe as it's offered, and a date that hasn't passed" {
  good = batch_on(5)
  bad = each(
    batch_on(4),
    Batch { ..good, recipe_id: "retired" },
    Batch { ..good, recipe_id: "missing" },
    Batch { ..good, stay: Stay { ..good.stay, recipe: Recipe { ..tomme, name: "Brie" } } },
  )
  expect broken_by_master(db => book(edit db, "2", "bo", bad))
    == "a new batch has a recipe as it's offered, and a date that hasn't passed"
}

test "an accepted batch can only be canceled, or have its wheels changed" {
  accepted = batch_on(3)
  renamed = Stay { ..accepted.stay, recipe: Recipe { ..tomme, name: "Brie" } }
  changed = each(Private("ann", Batch { ..accepted, stay: renamed }), Private("bo", accepted))
  expect broken_by_master(db => db.batches.put("1", changed))
    == "an accepted batch can only be canceled, or have its wheels changed"
}

test "a cancellation can't reach into the past, or delete the batch" {
  rule = "an accepted batch can only be canceled, or have its wheels changed"
  expect broken_by_master(db => cancel_from(edit db, 5)) is none
  expect broken_by_master(db => cancel_from(edit db, 4)) == rule
  expect broken_by_master(db => {
    cancel_from(edit db, 3)
    db.batches.remove("1")
  }) == rule
}

test "changing the wheels changes nothing else about a batch" {
  good = recounted()
  bad = each(
    Batch { ..good, number: 2 },
    Batch { ..good, note: "Raw milk" },
    Batch { ..good, recipe_id: "retired" },
    Batch { ..good, stay: Stay { ..good.stay, arrival: march_day(4) } },
    Batch { ..good, stay: Stay { ..good.stay, canceled_from: march_day(4) } },
    Batch { ..good, stay: Stay { ..good.stay, shifts: Shifts { drying_wait: 1 } } },
    Batch { ..good, stay: Stay { ..good.stay, recipe: Recipe { ..tomme, name: "Brie" } } },
  )
  expect broken_in(cellar(), 3, "max", :master, db => replace_with(edit db, good)) is none
  expect broken_in(cellar(), 3, "max", :master, db => replace_with(edit db, bad))
    == "an accepted batch can only be canceled, or have its wheels changed"
}

test "wheels aren't changed once they're in, or once their batch is canceled" {
  rule = "wheels aren't changed once they're in, or once their batch is canceled"
  (user_id, role) = each(("ann", Role.farmer), ("max", Role.master))
  var changed = recounted()
  expect broken_in(cellar(), 3, user_id, role, db => replace_with(edit db, changed)) is none
  expect broken_in(cellar(), 4, user_id, role, db => replace_with(edit db, changed)) == rule

  var received = cellar()
  put_tick(edit received, "1", 3, each("receive", "turn"))
  expect broken_in(received, 3, user_id, role, db => replace_with(edit db, changed)) == rule

  var canceled = cellar()
  cancel_from(edit canceled, 2)
  changed.stay.canceled_from = march_day(2)
  expect broken_in(canceled, 2, user_id, role, db => replace_with(edit db, changed)) == rule
}

test "a cancellation leaves today's work if any of it is done" {
  var begun = cellar()
  put_tick(edit begun, "1", 3, each("receive", "turn"))
  expect broken_in(begun, 3, "max", :master, db => cancel_from(edit db, 4)) is none
  expect broken_in(begun, 4, "max", :master, db => cancel_from(edit db, 4)) is none
  expect broken_in(begun, 3, "max", :master, db => cancel_from(edit db, 3))
    == "a cancellation leaves today's work if any of it is done"
}

test "only the master books, changes or cancels for someone else" {
  expect broken_by("bo", :farmer, db => book(edit db, "2", "bo", batch_on(5))) is none
  expect broken_by("bo", each(:farmer, :hand), db => book(edit db, "2", "ann", batch_on(5)))
    == "only the master books, changes or cancels for someone else"
  expect broken_in(
    cellar(),
    3,
    "bo",
    each(:farmer, :hand),
    db => replace_with(edit db, recounted()),
  ) == "only the master books, changes or cancels for someone else"
  expect broken_by("bo", :farmer, db => cancel_from(edit db, 5))
    == "only the master books, changes or cancels for someone else"
}

test "only the master books more than a day's quota of batches" {
  rule = "only the master books more than a day's quota of batches"
  var busy = cellar()
  busy.tallies.put("bo", Tally { day: march_day(5), batches: 399 })
  expect broken_in(busy, 5, "bo", :farmer, db => book(edit db, "2", "bo", batch_on(20))) is none
  expect broken_in(busy, 5, "bo", :farmer, db => {
    book(edit db, "2", "bo", batch_on(20))
    book(edit db, "3", "bo", batch_on(20))
  }) == rule

  busy.tallies.put("bo", Tally { day: march_day(5), batches: 400 })
  expect broken_in(busy, 5, "bo", :farmer, db => book(edit db, "2", "bo", batch_on(20))) == rule
  expect broken_in(busy, 6, "bo", :farmer, db => book(edit db, "2", "bo", batch_on(20))) is none
  expect broken_in(busy, 5, "bo", :master, db => book(edit db, "2", "bo", batch_on(20))) is none
}

test "only the master cancels once the wheels are in" {
  rule = "only the master cancels once the wheels are in"
  var received = cellar()
  put_tick(edit received, "1", 3, "receive")
  expect broken_in(cellar(), 3, "ann", :farmer, db => cancel_from(edit db, 3)) is none
  expect broken_in(cellar(), 4, "ann", :farmer, db => cancel_from(edit db, 4)) == rule
  expect broken_in(received, 3, "ann", :farmer, db => cancel_from(edit db, 4)) == rule
}
