// Who may see and do what. Queries and mutations ask these functions, and don't test the user
// themselves.
import calls
import server/backend { Tx, User }
import server/members { Member }
import server/private_rows { Private }
import ../share/days { Day }
import ./quota
import ./roles { Role }
import ./rules
import ./state { Batch, Listing, State }

pub fn is_staff(rank: Int) -> Bool { rank >= Role.hand.rank() }
pub fn is_master(rank: Int) -> Bool { rank >= Role.master.rank() }

pub fn check_staff(user: User) {
  if not is_staff(user.role) { fail calls.forbidden("Only the cellar's staff can do that.") }
}

pub fn check_master(rank: Int) {
  if not is_master(rank) { fail calls.forbidden("Only the cellar master can do that.") }
}

// ## Recipes

pub fn may_see_recipe(user: User, listing: Listing) -> Bool {
  listing.is_offered or is_master(user.role)
}

pub fn listing_to_edit(db: State, rank: Int, id: Str) -> Listing {
  check_master(rank)
  db.recipes.get(id) else fail calls.not_found("There's no such recipe.")
}

pub fn listing_to_book(db: State, id: Str) -> Listing {
  if db.recipes.get(id) is some(listing) and listing.is_offered { return listing }
  fail calls.invalid("That recipe is no longer offered.")
}

// ## Batches

pub fn is_active_farm(member: Member) -> Bool { not is_staff(member.role) and not member.disabled }

pub fn check_may_book(user: User) {
  if is_staff(user.role) and not is_master(user.role) {
    fail calls.forbidden("Only a farmer or the cellar master can book a batch.")
  }
}

// A farmer books for their own farm. The master can book for any that isn't disabled, as when a
// farmer phones. A hand can't book.
pub spec fn may_book_for(user: User, tx: Tx, farm_id: Str) -> Bool {
  if user.role < Role.hand.rank() { return farm_id == user.id }
  user.role >= Role.master.rank()
    and tx.members.get(farm_id) is some(farm)
    and farm.role < Role.hand.rank()
    and not farm.disabled
}

pub fn farm_to_book_for(user: User, tx: Tx, for_farm: Text?) -> Text {
  claim succeeds == may_book_for(user, tx, for_farm else user.id)
  claim if succeeds { result == (for_farm else user.id) }

  check_may_book(user)
  farm_id = for_farm else user.id
  if not is_staff(user.role) and farm_id == user.id { return farm_id }
  check_master(user.role)
  if tx.members.get(farm_id) is some(farm) and is_active_farm(farm) { return farm_id }

  fail calls.invalid("Choose a farm.", field: "for_farm")
}

pub fn check_quota(db: State, user: User, today: Day) {
  if not is_master(user.role) and quota.used(db, user.id, today) >= quota.batches_a_day {
    fail calls.invalid(
      "A farm can book up to {quota.batches_a_day} batches a day. Try again tomorrow, or ask the cellar master."
    )
  }
}

// A batch that the user may see.
pub data OpenBatch { id: Text, farm_id: Text, batch: Batch }

// The batch under this id, or none if there isn't one that the user may see.
pub spec fn visible(db: State, user: User, id: Text) -> OpenBatch? {
  stored = try db.batches.row(id)
  if stored.owner != user.id and user.role < Role.hand.rank() { return none }
  OpenBatch { id, farm_id: stored.owner, batch: rules.opened(stored) }
}

// This is the only way for a query or a mutation to look inside a batch.
pub fn open_batch(user: User, id: Str, stored: Private<Batch>) -> OpenBatch? {
  claim (result is not none) == (stored.owner == user.id or user.role >= Role.hand.rank())

  reader = private_rows.read_as(if is_staff(user.role) { stored.owner } else { user.id })
  OpenBatch { id, farm_id: stored.owner, batch: try stored.read(reader) }
}

// Someone else's batch gets the same answer as one that doesn't exist.
pub fn batch(db: State, user: User, id: Str) -> OpenBatch {
  if db.batches.get(id) is some(stored) and open_batch(user, id, stored) is some(found) {
    return found
  }

  fail calls.not_found("There's no such batch.")
}

pub fn batches(db: State, user: User) -> List<OpenBatch> {
  claim succeeds and every found in result {
    visible(db, user, found.id) is some(saved) and identical(found, saved)
  }

  claim succeeds and every id: Text {
    if visible(db, user, id) is not none {
      any found in result { found.id == id }
    }
  }

  ids = if is_staff(user.role) {
    db.batches.all().keys()
  } else {
    db.batches.all_with_key(it => it.farm, user.id).keys()
  }

  ids.map(id => batch(db, user, id))
}

// The batches that leave on `day` or later.
pub fn batches_staying_until(db: State, user: User, day: Day) -> List<OpenBatch> {
  claim succeeds == (user.role >= Role.hand.rank())
  claim if succeeds {
    every found in result { identical(visible(db, user, found.id), some(found)) }
  }

  claim if succeeds {
    every id: Text {
      if visible(db, user, id) is some(saved) and saved.batch.stay.end() >= day {
        any found in result { found.id == id }
      }
    }
  }

  check_staff(user)
  ids = db.batches.all_by(it => it.end).from(day).keys()
  prove every id: Text {
    if db.batches.row(id) is some(stored) and rules.opened(stored).stay.end() >= day { ids.has(id) }
  }

  ids.map(id => batch(db, user, id))
}

// The master can cancel a batch until it's ready, and its farmer can until the wheels are in.
pub spec fn may_cancel(db: State, user: User, id: Text, today: Day) -> Bool {
  stored = db.batches.row(id) else return false
  stay = rules.opened(stored).stay
  waits = stay.shifts.drying_wait + stay.shifts.ripening_wait
  last_day =
    stay.arrival + stay.recipe.method.drying.days + stay.recipe.method.ripening.days + waits - 1
  if stay.canceled_from is not none { return false }
  if user.role >= Role.master.rank() { return today <= last_day }
  stored.owner == user.id and today <= stay.arrival and db.ticks.count_in(:under(id)) == 0
}

// Returns why the user may not cancel this batch, or none if they may. The batch's screen asks this
// too, so it offers only what the server would allow.
pub fn cancel_refusal(db: State, user: User, found: OpenBatch, today: Day) -> Str? {
  stay = found.batch.stay
  if stay.canceled_from is not none { return "This batch has already been canceled." }
  if today >= stay.ready() {
    return "This batch has finished aging, so it can't be canceled."
  }

  if is_master(user.role) { return none }
  if found.farm_id != user.id {
    return "Only its farmer or the cellar master can cancel a batch."
  }

  if are_wheels_in(db, found, today) {
    return "These wheels are already in the cellar. Ask the cellar master to take them out."
  }

  none
}

// Its farmer and the master can change a batch's wheels until they're in, unless it's canceled.
pub spec fn may_recount(db: State, user: User, id: Text, today: Day) -> Bool {
  stored = db.batches.row(id) else return false
  stay = rules.opened(stored).stay
  (user.role >= Role.master.rank() or (user.role < Role.hand.rank() and stored.owner == user.id))
    and stay.canceled_from is none
    and today <= stay.arrival
    and db.ticks.count_in(:under(id)) == 0
}

// Returns why the user may not change this batch's wheels, or none if they may. The batch's screen
// asks this too.
pub fn recount_refusal(db: State, user: User, found: OpenBatch, today: Day) -> Str? {
  is_its_farmer = found.farm_id == user.id and not is_staff(user.role)
  if not is_its_farmer and not is_master(user.role) {
    return "Only its farmer or the cellar master can change a batch's wheels."
  }

  if found.batch.stay.canceled_from is not none {
    return "This batch has been canceled, so its wheels can't be changed."
  }

  if are_wheels_in(db, found, today) {
    return "These wheels are already in the cellar, so their number can't be changed."
  }

  none
}

pub fn are_wheels_in(db: State, found: OpenBatch, today: Day) -> Bool {
  today > found.batch.stay.arrival or db.ticks.count_under(found.id) > 0
}
