// These tests break each rule in `State.rules` on purpose. The mutations never do, so nothing else
// would notice if a rule were weakened or removed.
import ../share/aging { Method, Stage }
import ../share/stays { Shifts }
import ./helpers/samples { march, march_day, roomy, tomme }
import ./ledger

const closed = SpecialDay { minutes: 0, reason: "" }

// Ten tommes, which take 20 places.
fn batch_on(day_of_march: Int) -> Batch {
  stay = Stay { recipe: tomme, wheels: 10, arrival: march_day(day_of_march) }
  Batch { number: 1, recipe_id: "tomme", stay, note: "" }
}

fn book(edit db: State, id: Str, farm_id: Str, batch: Batch) {
  ledger.reserve(edit db, batch.stay)
  db.batches.put(id, Private(farm_id, batch))
}

// The cellar can ripen 40 places, and has Ann's batch from 3 March.
fn cellar() -> State {
  var db = State { capacity: Capacity { ..roomy, ripening: 40 } }
  db.recipes.insert("tomme", Listing { recipe: tomme, is_offered: true })
  db.recipes.insert("retired", Listing { recipe: tomme, is_offered: false })
  book(edit db, "1", "ann", batch_on(3))
  db
}

// Returns the rule that's broken if `user_id` makes this edit on that day of March.
fn broken_in(
  before: State,
  of_march: Int,
  user_id: Str,
  role: Role,
  make_edit: fn(edit State),
) -> Text? {
  var after = copy before
  var tx = saved_state.fake_tx(user_id, march(of_march).start_of_day(), role.rank())
  make_edit(edit after)
  saved_state.run_rules(before, after, edit tx)
  tx.broken_rule.map(error => Text("{error.text()}"))
}

fn broken_by(user_id: Str, role: Role, make_edit: fn(edit State)) -> Text? {
  broken_in(cellar(), 5, user_id, role, make_edit)
}

fn broken_by_master(make_edit: fn(edit State)) -> Text? { broken_by("max", :master, make_edit) }

test "only the master renames anyone, or names someone else" {
  rule = "only the master renames anyone, or names someone else"
  expect broken_by("ann", :farmer, db => db.names.put("ann", "Ann")) is none
  expect broken_by("max", :master, db => db.names.put("ann", "Ann")) is none
  expect broken_by("bo", each(:farmer, :hand), db => db.names.put("ann", "Ann")) == rule

  var named = cellar()
  named.names.put("ann", "Ann")
  expect broken_in(named, 5, "max", :master, db => db.names.put("ann", "Bo")) is none
  expect broken_in(named, 5, "ann", :farmer, db => db.names.put("ann", "Bo")) == rule
  expect broken_in(named, 5, "ann", :farmer, db => db.names.remove("ann")) == rule
}

test "an account isn't given a name that reads like another's" {
  rule = "an account isn't given a name that reads like another's"
  var named = cellar()
  named.names.put("ann", "Ann")
  named.names.put("max", "Max")
  expect broken_in(named, 5, "max", :master, db => db.names.put("ann", "ANN")) is none
  expect broken_in(named, 5, "max", :master, db => db.names.put(each("bo", "max"), "A\u{ad}NN"))
    == rule

  // Only the change that ADMIN_EMAIL makes is let off.
  named.names.put("admin", "Cellar master")
  expect broken_in(named, 5, "bo", :master, db => db.names.put("bo", "Cellar master")) is none
  expect broken_in(named, 5, "bo", :master, db => db.names.put("bo", "Ann")) == rule
  for id in ["bo", "max"] {
    expect broken_in(named, 5, "max", :master, db => db.names.put(id, "Cellar master")) == rule
  }
}

test "only the master writes recipes" {
  id = each("tomme", "new")
  renamed = Listing { recipe: Recipe { ..tomme, name: "Brie" }, is_offered: true }
  expect broken_by("max", :master, db => db.recipes.put(id, renamed)) is none
  expect broken_by("bo", each(:farmer, :hand), db => db.recipes.put(id, renamed))
    == "only the master writes recipes"
}

test "a recipe is never deleted, or given another's name" {
  (rule, id) = ("a recipe is never deleted, or given another's name", each("retired", "new"))
  namesake = Listing {
    recipe: Recipe { ..tomme, name: each(" TOMME", "Tom\u{200b}me") },
    is_offered: true,
  }

  expect broken_by_master(db => db.recipes.put(id, namesake)) == rule
  expect broken_by_master(db => db.recipes.remove("retired")) == rule
}

test "a new or changed name has a letter or a digit" {
  rule = "a new or changed name has a letter or a digit"
  unseen = Listing { recipe: Recipe { ..tomme, name: "\u{ad}" }, is_offered: true }
  var named = cellar()
  named.names.put("ann", "Ann")
  for id in ["ann", "new"] {
    expect broken_in(named, 5, "max", :master, db => db.names.put(id, "\u{ad}")) == rule
  }

  for id in ["tomme", "new"] {
    expect broken_by_master(db => db.recipes.put(id, unseen)) == rule
  }

  named.recipes.put("earlier", unseen)
  retired = Listing { ..unseen, is_offered: false }
  expect broken_in(named, 5, "max", :master, db => db.recipes.put("earlier", retired)) is none
}

test "a new or edited recipe has no care that never comes due" {
  rule = "a new or edited recipe has no care that never comes due"
  stage = each(
    Stage { days: 6, turn_every: 7, wash_every: 6 },
    Stage { days: 6, turn_every: none, wash_every: 7 },
  )
  method =
    each(Method { ..tomme.method, drying: stage }, Method { ..tomme.method, ripening: stage })
  brie = Listing { recipe: Recipe { ..tomme, name: "Brie", method }, is_offered: true }
  for id in ["tomme", "new"] {
    expect broken_by_master(db => db.recipes.put(id, brie)) == rule
  }

  var earlier = cellar()
  earlier.recipes.put("brie", brie)
  var changed = Listing { ..brie, is_offered: false }
  expect broken_in(earlier, 5, "max", :master, db => db.recipes.put("brie", changed)) is none
  changed.recipe.description = "A white rind."
  expect broken_in(earlier, 5, "max", :master, db => db.recipes.put("brie", changed)) == rule
}

test "only the master sets the capacity" {
  (role, holiday) = (each(Role.farmer, Role.hand), SpecialDay { minutes: 0, reason: "" })
  expect broken_by("max", :master, db => db.capacity = roomy) is none
  expect broken_by("bo", role, db => db.capacity = roomy) == "only the master sets the capacity"
  expect broken_by("bo", role, db => db.special_days.put(5, holiday))
    == "only the master sets the capacity"
}

test "nothing is booked beyond a day's capacity" {
  expect broken_by_master(db => book(edit db, "2", "bo", batch_on(5))) is none
  expect broken_by_master(db => {
    book(edit db, "2", "bo", batch_on(5))
    book(edit db, "3", "cy", batch_on(8))
  }) == "nothing is booked beyond a day's capacity"

  var raised = recounted()
  raised.stay.wheels = 21
  expect broken_in(cellar(), 3, "max", :master, db => replace_with(edit db, raised))
    == "nothing is booked beyond a day's capacity"
}

test "the ledger has just what the batches need" {
  rule = "the ledger has just what the batches need"
  expect broken_by_master(db => db.batches.put("2", Private("bo", batch_on(5)))) == rule
  expect broken_by_master(db => db.booked.remove(march_day(6))) == rule
  stray = each(Load { drying: 1 }, Load { ripening: 1 }, Load { labor: 1 })
  expect broken_by_master(db => db.booked.put(march_day(30), stray)) == rule
}

test "the capacity isn't cut below what's promised" {
  rule = "the capacity isn't cut below what's promised"
  expect broken_by_master(db => db.capacity.ripening = 20) is none
  expect broken_by_master(db => db.capacity.ripening = 19) == rule
  expect broken_by_master(db => db.special_days.put(march_day(4), closed)) is none
  expect broken_by_master(db => db.special_days.put(march_day(5), closed)) == rule
}

test "a new batch has a recipe as it's offered, and a date that hasn't passed" {
  good = batch_on(5)
  bad = each(
    batch_on(4),
    Batch { ..good, recipe_id: "retired" },
    Batch { ..good, recipe_id: "missing" },
    Batch { ..good, stay: Stay { ..good.stay, recipe: Recipe { ..tomme, name: "Brie" } } },
  )
  expect broken_by_master(db => book(edit db, "2", "bo", bad))
    == "a new batch has a recipe as it's offered, and a date that hasn't passed"
}

test "an accepted batch can only be canceled, or have its wheels changed" {
  accepted = batch_on(3)
  renamed = Stay { ..accepted.stay, recipe: Recipe { ..tomme, name: "Brie" } }
  changed = each(Private("ann", Batch { ..accepted, stay: renamed }), Private("bo", accepted))
  expect broken_by_master(db => db.batches.put("1", changed))
    == "an accepted batch can only be canceled, or have its wheels changed"
}

test "a cancellation can't reach into the past, or delete the batch" {
  rule = "an accepted batch can only be canceled, or have its wheels changed"
  expect broken_by_master(db => cancel_from(edit db, 5)) is none
  expect broken_by_master(db => cancel_from(edit db, 4)) == rule
  expect broken_by_master(db => {
    cancel_from(edit db, 3)
    db.batches.remove("1")
  }) == rule
}

fn cancel_from(edit db: State, day_of_march: Int) {
  var batch = batch_on(3)
  ledger.release(edit db, batch.stay, march_day(day_of_march))
  batch.stay.canceled_from = march_day(day_of_march)
  db.batches.put("1", Private("ann", batch))
}

// Ann's batch, with 9 wheels in place of its 10.
fn recounted() -> Batch {
  Batch { ..batch_on(3), stay: Stay { ..batch_on(3).stay, wheels: 9 } }
}

// Saves `changed` in place of Ann's batch, and keeps the ledger exact.
fn replace_with(edit db: State, changed: Batch) {
  stay = copy rules.opened(db.batches.get("1") else panic("it's booked")).stay
  ledger.release(edit db, stay, stay.arrival)
  book(edit db, "1", "ann", changed)
}

test "changing the wheels changes nothing else about a batch" {
  good = recounted()
  bad = each(
    Batch { ..good, number: 2 },
    Batch { ..good, note: "Raw milk" },
    Batch { ..good, recipe_id: "retired" },
    Batch { ..good, stay: Stay { ..good.stay, arrival: march_day(4) } },
    Batch { ..good, stay: Stay { ..good.stay, canceled_from: march_day(4) } },
    Batch { ..good, stay: Stay { ..good.stay, shifts: Shifts { drying_wait: 1 } } },
    Batch { ..good, stay: Stay { ..good.stay, recipe: Recipe { ..tomme, name: "Brie" } } },
  )
  expect broken_in(cellar(), 3, "max", :master, db => replace_with(edit db, good)) is none
  expect broken_in(cellar(), 3, "max", :master, db => replace_with(edit db, bad))
    == "an accepted batch can only be canceled, or have its wheels changed"
}

test "wheels aren't changed once they're in, or once their batch is canceled" {
  rule = "wheels aren't changed once they're in, or once their batch is canceled"
  (user_id, role) = each(("ann", Role.farmer), ("max", Role.master))
  var changed = recounted()
  expect broken_in(cellar(), 3, user_id, role, db => replace_with(edit db, changed)) is none
  expect broken_in(cellar(), 4, user_id, role, db => replace_with(edit db, changed)) == rule

  var received = cellar()
  tick(edit received, "1", 3, each("receive", "turn"))
  expect broken_in(received, 3, user_id, role, db => replace_with(edit db, changed)) == rule

  var canceled = cellar()
  cancel_from(edit canceled, 2)
  changed.stay.canceled_from = march_day(2)
  expect broken_in(canceled, 2, user_id, role, db => replace_with(edit db, changed)) == rule
}

test "a new batch is planned by the days that are closed" {
  var idling = batch_on(20)
  idling.stay.shifts = each(
    Shifts { drying_wait: 1 },
    Shifts { ripening_wait: 1 },
    Shifts { early_care: Map.of([21], it => (march_day(it), march_day(20))) },
  )
  expect broken_by_master(db => book(edit db, "2", "bo", idling))
    == "a new batch is planned by the days that are closed"
}

test "no booking or cancellation puts a job on a closed day" {
  // Ann's batch has no job on the 10th, and one from the 20th is moved on the 23rd, and leaves on
  // the 29th.
  rule = "no booking or cancellation puts a job on a closed day"
  var closing = cellar()
  for of_march in [10, each(23, 29)] { closing.special_days.put(march_day(of_march), closed) }
  expect broken_in(closing, 5, "max", :master, db => book(edit db, "2", "bo", batch_on(20))) == rule
  expect broken_in(closing, 5, "max", :master, db => cancel_from(edit db, 10)) == rule
  expect broken_in(closing, 5, "max", :master, db => cancel_from(edit db, 11)) is none
}

test "a day isn't closed while a batch has a job on it" {
  // Ann's batch is moved on Saturday the 6th, and leaves on the 12th.
  rule = "a day isn't closed while a batch has a job on it"
  expect broken_by_master(db => db.special_days.put(march_day(13), closed)) is none
  expect broken_by_master(db => db.special_days.put(march_day(each(6, 12)), closed)) == rule
  expect broken_by_master(db => db.capacity.week[5] = 0) == rule
  expect broken_in(cellar(), 12, "max", :master, db => db.special_days.put(march_day(12), closed))
    == rule

  var earlier = cellar()
  earlier.capacity.week[5] = 0
  expect broken_in(earlier, 5, "max", :master, db => db.special_days.put(march_day(6), closed))
    is none
}

test "a day that's closed as a special day is only opened alone" {
  rule = "a day that's closed as a special day is only opened alone"
  busy = SpecialDay { minutes: 900, reason: "" }
  var holiday = cellar()
  for of_march in [20, 21] { holiday.special_days.put(march_day(of_march), closed) }
  expect broken_in(holiday, 5, "max", :master, db => db.special_days.put(march_day(20), busy))
    is none
  expect broken_in(holiday, 5, "max", :master, db => db.special_days.remove(march_day(20))) is none

  (is_removed, other) = (each(false, true), each(19, 21))
  expect broken_in(holiday, 5, "max", :master, db => {
    if is_removed {
      db.special_days.remove(march_day(20))
    } else {
      db.special_days.put(march_day(20), busy)
    }

    db.special_days.put(march_day(other), busy)
  }) == rule
}

fn tick(edit db: State, id: Str, of_march: Int, chore_name: Str) {
  db.ticks.put((id, march_day(of_march), chore_name), Tick { user_id: "max", at: Moment.epoch() })
}

test "a cancellation leaves today's work if any of it is done" {
  var begun = cellar()
  tick(edit begun, "1", 3, each("receive", "turn"))
  expect broken_in(begun, 3, "max", :master, db => cancel_from(edit db, 4)) is none
  expect broken_in(begun, 4, "max", :master, db => cancel_from(edit db, 4)) is none
  expect broken_in(begun, 3, "max", :master, db => cancel_from(edit db, 3))
    == "a cancellation leaves today's work if any of it is done"
}

test "only the master cancels once the wheels are in" {
  rule = "only the master cancels once the wheels are in"
  var received = cellar()
  tick(edit received, "1", 3, "receive")
  expect broken_in(cellar(), 3, "ann", :farmer, db => cancel_from(edit db, 3)) is none
  expect broken_in(cellar(), 4, "ann", :farmer, db => cancel_from(edit db, 4)) == rule
  expect broken_in(received, 3, "ann", :farmer, db => cancel_from(edit db, 4)) == rule
}

test "only a job that's on a list is ticked, and not before its day" {
  (id, of_march, chore_name) =
    each(("1", 6, "move"), ("1", 5, "wash"), ("1", 5, "taste"), ("2", 5, "turn"))
  expect broken_by_master(db => tick(edit db, "1", 3, "receive")) is none
  expect broken_by_master(db => tick(edit db, id, of_march, chore_name))
    == "only a job that's on a list is ticked, and not before its day"
}

test "only the master books, changes or cancels for someone else" {
  expect broken_by("bo", :farmer, db => book(edit db, "2", "bo", batch_on(5))) is none
  expect broken_by("bo", each(:farmer, :hand), db => book(edit db, "2", "ann", batch_on(5)))
    == "only the master books, changes or cancels for someone else"
  expect broken_in(
    cellar(),
    3,
    "bo",
    each(:farmer, :hand),
    db => replace_with(edit db, recounted()),
  ) == "only the master books, changes or cancels for someone else"
  expect broken_by("bo", :farmer, db => cancel_from(edit db, 5))
    == "only the master books, changes or cancels for someone else"
}

test "only the master books more than a day's quota of batches" {
  rule = "only the master books more than a day's quota of batches"
  var busy = cellar()
  busy.tallies.put("bo", Tally { day: march_day(5), batches: 399 })
  expect broken_in(busy, 5, "bo", :farmer, db => book(edit db, "2", "bo", batch_on(20))) is none
  expect broken_in(busy, 5, "bo", :farmer, db => {
    book(edit db, "2", "bo", batch_on(20))
    book(edit db, "3", "bo", batch_on(20))
  }) == rule

  busy.tallies.put("bo", Tally { day: march_day(5), batches: 400 })
  expect broken_in(busy, 5, "bo", :farmer, db => book(edit db, "2", "bo", batch_on(20))) == rule
  expect broken_in(busy, 6, "bo", :farmer, db => book(edit db, "2", "bo", batch_on(20))) is none
  expect broken_in(busy, 5, "bo", :master, db => book(edit db, "2", "bo", batch_on(20))) is none
}

test "only staff tick off work, each in their own name" {
  place: (Text, Day, Text) = ("1", march_day(5), "turn")
  hals = Tick { user_id: "hal", at: Moment.epoch() }
  rule = "only staff tick off work, each in their own name"
  expect broken_by("hal", :hand, db => db.ticks.put(place, hals)) is none
  expect broken_by("hal", :farmer, db => db.ticks.put(place, hals)) == rule
  expect broken_by("ida", :hand, db => db.ticks.put(place, hals)) == rule
}
