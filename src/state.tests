// These tests break each rule in `State.rules` on purpose. The mutations never do, so nothing else
// would notice if a rule were weakened or removed.
import ./samples { tomme }

// Returns the rule that's broken if `user_id` makes this edit in a cellar with one recipe.
fn broken_by(user_id: Str, role: Role, make_edit: fn(edit State)) -> Text? {
  var before = State {}
  before.recipes.insert("tomme", Listing { recipe: tomme, is_offered: true })
  var after = copy before, tx = saved_state.fake_tx(user_id, Moment.epoch(), role.rank())
  make_edit(edit after)
  saved_state.run_rules(before, after, edit tx)
  tx.broken_rule.map(error => Text("{error.text()}"))
}

test "only the master can set someone else's name" {
  expect broken_by("ann", :farmer, db => db.names.put("ann", "Ann")) is none
  expect broken_by("max", :master, db => db.names.put("ann", "Ann")) is none
  expect broken_by("bo", each(:farmer, :hand), db => db.names.put("ann", "Ann"))
    == "only the master can set someone else's name"
}

test "only the master writes recipes" {
  id = each("tomme", "new")
  renamed = Listing { recipe: Recipe { ..tomme, name: "Brie" }, is_offered: true }
  expect broken_by("max", :master, db => db.recipes.put(id, renamed)) is none
  expect broken_by("bo", each(:farmer, :hand), db => db.recipes.put(id, renamed))
    == "only the master writes recipes"
}

test "only the master sets the capacity" {
  (role, holiday) = (each(Role.farmer, Role.hand), SpecialDay { minutes: 0, reason: "" })
  expect broken_by("max", :master, db => db.capacity = samples.roomy) is none
  expect broken_by("bo", role, db => db.capacity = samples.roomy)
    == "only the master sets the capacity"
  expect broken_by("bo", role, db => db.special_days.put(5, holiday))
    == "only the master sets the capacity"
}
