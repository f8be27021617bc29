// The store's rules on recipes.
import server/saved_state { Tx }
import ../../share/aging { Stage }
import ../naming
import ../rules { is_master }
import ../state { State }

pub fn check(before: State, after: State, edit tx: Tx) {
  // NOTES, Recipes and Names
  var kept = tx.keeps_rule(
    "a recipe is never deleted, or given another's name",
    recipe_is_never_deleted_or_given_anothers_name(before, after),
  )
  proved require kept

  // NOTES, Recipes
  kept = tx.keeps_rule(
    "a new or edited recipe has no care that never comes due",
    new_recipe_has_no_care_that_never_comes_due(before, after),
  )
  proved require kept

  // NOTES 10
  kept =
    tx.keeps_rule("only the master writes recipes", only_master_writes_recipes(before, after, tx))
  proved require kept
}

fn recipe_is_never_deleted_or_given_anothers_name(before: State, after: State) -> Bool {
  after.recipes.all_changes(before.recipes, (id, old_listing, new_listing) => {
    listing = new_listing else return false
    old_listing?.recipe.name == listing.recipe.name
      or naming.is_free(after.recipes, id, listing.recipe.name, it => it.recipe.name)
  })
}

// One that was saved before this rule can still be retired and offered.
fn new_recipe_has_no_care_that_never_comes_due(before: State, after: State) -> Bool {
  after.recipes.all_changes(before.recipes, (_, old_listing, new_listing) => {
    listing = new_listing else return true
    method = listing.recipe.method
    old_listing?.recipe == listing.recipe
      or (gives_its_care(method.drying) and gives_its_care(method.ripening))
  })
}

fn gives_its_care(stage: Stage) -> Bool {
  is_turned = stage.turn_every is none or stage.comes_due(stage.turn_every)
  is_washed = stage.wash_every is none or stage.comes_due(stage.wash_every)
  stage.days == 0 or (is_turned and is_washed)
}

fn only_master_writes_recipes(before: State, after: State, tx: Tx) -> Bool {
  after.recipes.all_changes(before.recipes, (_, _, _) => is_master(tx))
}
