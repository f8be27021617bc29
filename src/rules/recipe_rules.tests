import ../../share/aging { Method, Recipe }
import ../helpers/edits { broken_by, broken_by_master, broken_in, cellar }
import ../helpers/samples { tomme }
import ../state { Listing }

test "a recipe is never deleted, or given another's name" {
  (rule, id) = ("a recipe is never deleted, or given another's name", each("retired", "new"))
  namesake = Listing {
    recipe: Recipe { ..tomme, name: each(" TOMME", "Tom\u{200b}me") },
    is_offered: true,
  }

  expect broken_by_master(db => db.recipes.put(id, namesake)) == rule
  expect broken_by_master(db => db.recipes.remove("retired")) == rule
}

test "a new or edited recipe has no care that never comes due" {
  rule = "a new or edited recipe has no care that never comes due"
  stage = each(
    Stage { days: 6, turn_every: 7, wash_every: 6 },
    Stage { days: 6, turn_every: none, wash_every: 7 },
  )
  method =
    each(Method { ..tomme.method, drying: stage }, Method { ..tomme.method, ripening: stage })
  brie = Listing { recipe: Recipe { ..tomme, name: "Brie", method }, is_offered: true }
  for id in ["tomme", "new"] {
    expect broken_by_master(db => db.recipes.put(id, brie)) == rule
  }

  var earlier = cellar()
  earlier.recipes.put("brie", brie)
  var changed = Listing { ..brie, is_offered: false }
  expect broken_in(earlier, 5, "max", :master, db => db.recipes.put("brie", changed)) is none
  changed.recipe.description = "A white rind."
  expect broken_in(earlier, 5, "max", :master, db => db.recipes.put("brie", changed)) == rule
}

test "only the master writes recipes" {
  id = each("tomme", "new")
  renamed = Listing { recipe: Recipe { ..tomme, name: "Brie" }, is_offered: true }
  expect broken_by("max", :master, db => db.recipes.put(id, renamed)) is none
  expect broken_by("bo", each(:farmer, :hand), db => db.recipes.put(id, renamed))
    == "only the master writes recipes"
}
