import ../../share/aging { Recipe }
import ../helpers/edits { broken_by, broken_by_master, broken_in, cellar }
import ../helpers/samples { tomme }
import ../state { Listing }

test "an account isn't given a name that reads like another's" {
  rule = "an account isn't given a name that reads like another's"
  var named = cellar()
  named.names.put("ann", "Ann")
  named.names.put("max", "Max")
  expect broken_in(named, 5, "max", :master, db => db.names.put("ann", "ANN")) is none
  expect broken_in(named, 5, "max", :master, db => db.names.put(each("bo", "max"), "A\u{ad}NN"))
    == rule

  // Only the change that ADMIN_EMAIL makes is let off.
  named.names.put("admin", "Cellar master")
  expect broken_in(named, 5, "bo", :master, db => db.names.put("bo", "Cellar master")) is none
  expect broken_in(named, 5, "bo", :master, db => db.names.put("bo", "Ann")) == rule
  for id in ["bo", "max"] {
    expect broken_in(named, 5, "max", :master, db => db.names.put(id, "Cellar master")) == rule
  }
}

test "a new or changed name has a letter or a digit" {
  rule = "a new or changed name has a letter or a digit"
  unseen = Listing { recipe: Recipe { ..tomme, name: "\u{ad}" }, is_offered: true }
  var named = cellar()
  named.names.put("ann", "Ann")
  for id in ["ann", "new"] {
    expect broken_in(named, 5, "max", :master, db => db.names.put(id, "\u{ad}")) == rule
  }

  for id in ["tomme", "new"] {
    expect broken_by_master(db => db.recipes.put(id, unseen)) == rule
  }

  named.recipes.put("earlier", unseen)
  retired = Listing { ..unseen, is_offered: false }
  expect broken_in(named, 5, "max", :master, db => db.recipes.put("earlier", retired)) is none
}

test "only the master renames anyone, or names someone else" {
  rule = "only the master renames anyone, or names someone else"
  expect broken_by("ann", :farmer, db => db.names.put("ann", "Ann")) is none
  expect broken_by("max", :master, db => db.names.put("ann", "Ann")) is none
  expect broken_by("bo", each(:farmer, :hand), db => db.names.put("ann", "Ann")) == rule

  var named = cellar()
  named.names.put("ann", "Ann")
  expect broken_in(named, 5, "max", :master, db => db.names.put("ann", "Bo")) is none
  expect broken_in(named, 5, "ann", :farmer, db => db.names.put("ann", "Bo")) == rule
  expect broken_in(named, 5, "ann", :farmer, db => db.names.remove("ann")) == rule
}
