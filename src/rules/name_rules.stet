// The store's rules on names. That a recipe isn't given another's is in recipe_rules.stet.
import server/saved_state { Tx }
import ../account
import ../naming
import ../rules { is_master }
import ../state { State }

pub fn check(before: State, after: State, edit tx: Tx) {
  // NOTES 12
  var kept = tx.keeps_rule(
    "an account isn't given a name that reads like another's",
    account_is_not_given_anothers_name(before, after, tx.user_id),
  )
  proved require kept

  // NOTES, Names
  kept = tx.keeps_rule(
    "a new or changed name has a letter or a digit",
    new_name_has_letter_or_digit(before, after),
  )
  proved require kept

  // NOTES 10
  kept = tx.keeps_rule(
    "only the master renames anyone, or names someone else",
    only_master_renames(before, after, tx),
  )
  proved require kept
}

// Twins that are already saved can stay. ADMIN_EMAIL adds a master in a change of their own, and is
// the way back into a cellar, so a name mustn't stop it.
fn account_is_not_given_anothers_name(before: State, after: State, user_id: Str) -> Bool {
  after.names.all_changes(before.names, (id, old_name, new_name) => {
    name = new_name else return true
    is_new_admin = id == user_id and old_name is none and name == account.admin_name
    old_name == name or is_new_admin or naming.is_free(after.names, id, name, it => it)
  })
}

// A `where` can't ask for this, since names were saved without it.
fn new_name_has_letter_or_digit(before: State, after: State) -> Bool {
  after.names.all_new_values(
    before.names,
    name => copy name,
    name => naming.has_letter_or_digit(name),
  )
    and after.recipes.all_new_values(
      before.recipes,
      it => copy it.recipe.name,
      name => naming.has_letter_or_digit(name),
    )
}

fn only_master_renames(before: State, after: State, tx: Tx) -> Bool {
  is_master(tx) or after.names.all_changes(before.names, (id, old_name, _) => {
    id == tx.user_id and old_name is none
  })
}
