// Who may see and do what. Queries and mutations ask these functions, and don't test the user
// themselves.
import calls
import server/backend { User }
import ./roles { Role }
import ./state { Listing, State }

pub fn is_master(rank: Int) -> Bool { rank >= Role.master.rank() }

pub fn check_master(rank: Int) {
  if not is_master(rank) { fail calls.forbidden("Only the cellar master can do that.") }
}

pub fn may_see_recipe(user: User, listing: Listing) -> Bool {
  listing.is_offered or is_master(user.role)
}

pub fn listing_to_edit(db: State, rank: Int, id: Str) -> Listing {
  check_master(rank)
  db.recipes.get(id) else fail calls.not_found("There's no such recipe.")
}
