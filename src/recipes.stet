// The recipe book.
import unicode
import server/backend { User }
import ../share/aging { Recipe }
import ./access
import ./state { Listing, State }

pub data Entry { key id: Text, recipe: Recipe, is_offered: Bool }

fn entry_for(id: Str, listing: Listing) -> Entry {
  Entry { id, recipe: listing.recipe, is_offered: listing.is_offered }
}

// In alphabetical order, with those that are no longer offered last.
export query list(user: User, db: State) -> List<Entry> {
  var entries = List<Entry>()
  for row in db.recipes.all() {
    if access.may_see_recipe(user, row.value()) { entries.push(entry_for(row.key(), row.value())) }
  }

  entries.sorted_by(entry => (not entry.is_offered, unicode.name_key(entry.recipe.name)))
}
