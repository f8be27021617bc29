// The recipe book. A batch has its own copy of its recipe, so nothing here can change one.
import calls { CallError, Edit }
import unicode
import server/backend { Staff, Tx, User }
import ../share/aging { Method, Recipe, Room, Stage }
import ./access
import ./naming
import ./state { Listing, State }

pub data Entry { key id: Text, recipe: Recipe, is_offered: Bool }

pub fn entry_for(id: Str, listing: Listing) -> Entry {
  Entry { id, recipe: listing.recipe, is_offered: listing.is_offered }
}

// In alphabetical order, with those that are no longer offered last.
export query list(user: User, db: State) -> List<Entry> {
  var entries = List<Entry>()
  for row in db.recipes.all() {
    if access.may_see_recipe(user, row.value()) { entries.push(entry_for(row.key(), row.value())) }
  }

  entries.sorted_by(entry => (not entry.is_offered, unicode.name_key(entry.recipe.name)))
}

export query to_edit(staff: Staff, db: State, id: Text) -> Entry {
  entry_for(id, access.listing_to_edit(db, staff.role, id))
}

export mutation add(staff: Staff, edit db: State, edit tx: Tx, recipe: Recipe) -> Text {
  access.check_master(staff.role)
  id = tx.new_id()
  naming.check_recipe_name(db, id, recipe.name)
  check_care_comes_due(recipe.method)
  db.recipes.insert(id, Listing { recipe, is_offered: true })
  id
}

export mutation update(staff: Staff, edit db: State, id: Text, change: Edit<Recipe>) -> Recipe {
  listing = access.listing_to_edit(db, staff.role, id)
  recipe = change.over(listing.recipe)
  if recipe.name != listing.recipe.name { naming.check_recipe_name(db, id, recipe.name) }
  check_care_comes_due(recipe.method)
  db.recipes.put(id, Listing { ..listing, recipe })
  recipe
}

export mutation set_offered(staff: Staff, edit db: State, id: Text, is_offered: Bool) {
  listing = access.listing_to_edit(db, staff.role, id)
  db.recipes.put(id, Listing { ..listing, is_offered })
}

fn check_care_comes_due(method: Method) {
  // The rules would hold if every recipe were refused, so this says exactly when one is.
  claim succeeds == every room: Room {
    stage = method.stage(room)
    stage.days == 0 or max(stage.turn_every else 0, stage.wash_every else 0) <= stage.days
  }

  problems = care_problems(:drying, method.drying) + care_problems(:ripening, method.ripening)
  if not problems.is_empty() { fail calls.invalid_fields(problems) }
}

fn care_problems(room: Room, stage: Stage) -> List<CallError> {
  var problems = List<CallError>()
  for (field, interval) in [("turn_every", stage.turn_every), ("wash_every", stage.wash_every)] {
    if stage.days > 0 and interval is not none and not stage.comes_due(interval) {
      problems.push(
        calls.invalid(
          "This would never come due in {stage.days.with_noun("day", "days")} in the {room.name} room.",
          field: "method.{room.name}.{field}",
        )
      )
    }
  }

  problems
}
