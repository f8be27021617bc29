// Who may see and do what. Queries and mutations ask these functions, and don't test the user
// themselves.
import calls
import server/backend { Tx, User }
import ./roles { Role }
import ./state { Listing, State }

pub fn is_staff(rank: Int) -> Bool { rank >= Role.hand.rank() }
pub fn is_master(rank: Int) -> Bool { rank >= Role.master.rank() }

pub fn check_master(rank: Int) {
  if not is_master(rank) { fail calls.forbidden("Only the cellar master can do that.") }
}

pub fn may_see_recipe(user: User, listing: Listing) -> Bool {
  listing.is_offered or is_master(user.role)
}

pub fn listing_to_edit(db: State, rank: Int, id: Str) -> Listing {
  check_master(rank)
  db.recipes.get(id) else fail calls.not_found("There's no such recipe.")
}

pub fn listing_to_book(db: State, id: Str) -> Listing {
  if db.recipes.get(id) is some(listing) and listing.is_offered { return listing }
  fail calls.invalid("That recipe is no longer offered.")
}

// A farmer books for their own farm. The master can book for any, as when a farmer phones.
pub fn farm_to_book_for(user: User, tx: Tx, for_farm: Text?) -> Text {
  claim if succeeds { result == user.id or is_master(user.role) }

  farm_id = for_farm else user.id
  if not is_staff(user.role) and farm_id == user.id { return farm_id }
  check_master(user.role)
  if tx.members.get(farm_id) is some(farm) and not is_staff(farm.role) and not farm.disabled {
    return farm_id
  }

  fail calls.invalid("Choose a farm.", field: "for_farm")
}
