// Asking whether a batch fits, and booking it.
import calls { Seen }
import time
import unicode
import server/backend { Now, Tx, User }
import server/private_rows { Private }
import ../share/aging { Note }
import ../share/days { Day }
import ../share/offers { Offer, booking_window }
import ../share/stays { Stay, Wheels }
import ./access
import ./account
import ./cellar_time { today }
import ./closed_days
import ./exactness
import ./fitting
import ./ledger
import ./quota
import ./recipes { Entry }
import ./roles { Role }
import ./rules
import ./rules/batch_rules
import ./state { Batch, Listing, State, database }
import ./stay_plan

pub data Farm { key id: Text, name: Text }

// ## What the claims below ask for
// These have their own 365 and 400, so that a slip in a constant doesn't change them too.

spec fn is_in_window(arrival: Day, current_day: Day) -> Bool {
  current_day <= arrival <= current_day + 365
}

// The stay that a request asks for, or none unless its recipe is offered and its date is in the
// booking window.
spec fn asked_for(
  db: State,
  now: Moment,
  recipe_id: Text,
  wheels: Wheels,
  arrival: time.DayNumber,
) -> Stay? {
  listing = try db.recipes.row(recipe_id)
  if not listing.is_offered or not is_in_window(arrival, today(now)) { return none }
  stay_plan.plan(db, listing.recipe, wheels, arrival)
}

spec fn has_quota_left(db: State, user: User, day: Day) -> Bool {
  user.role >= Role.master.rank() or quota.used(db, user.id, day) < 400
}

// The entry is what the recipe book has now.
spec fn is_current(db: State, entry: Entry) -> Bool {
  db.recipes.row(entry.id) == Listing { recipe: entry.recipe, is_offered: entry.is_offered }
}

// Its date is the earliest later one in the window that fits. If a job would fall on a closed day,
// it names the first, and offers no wheels. Otherwise the shortage that it names is real, and its
// wheels are the most that fit on the date that was asked for.
spec fn is_best_offer(db: State, stay: Stay, current_day: Day, offer: Offer) -> Bool {
  fitting.is_next_arrival(db, stay, current_day + 365, offer.next_arrival)
    and match offer.obstacle {
      :closed => closed_days.is_first_closed_job(db, stay, offer.day) and offer.most_wheels is none
      :short_of(resource) => closed_days.avoids_closed_days(db, stay)
        and ledger.is_short(db, stay, offer.day, resource, none)
        and ledger.is_most_wheels(db, stay, offer.most_wheels, none)
    }
}

// ## The form

// `farms` is none for a farmer, who can only book for their own.
pub data Desk { today: Day, farms: List<Farm>? }

// Accounts aren't in the State, so this can't take `db`.
export query desk(user: User, now: Now) -> Desk {
  access.check_may_book(user)
  if not access.is_master(user.role) { return Desk { today: today(now), farms: none } }

  farmers = database.members().list().items.filter(member => access.is_active_farm(member))
  farms = farmers.map(member => Farm {
    id: member.id,
    name: account.name_of(database.state(), member.id),
  })

  Desk { today: today(now), farms: farms.sorted_by(farm => unicode.name_key(farm.name)) }
}

pub type Verdict = fits(Stay) | refused(Offer) | unavailable(reason: Text)

// Says what `book` would, without booking.
export query check_room(
  _: User,
  db: State,
  now: Now,
  recipe_id: Text,
  wheels: Wheels,
  arrival: time.Date,
) -> Verdict {
  spec asked = asked_for(db, now, recipe_id, wheels, days.of(arrival))
  claim succeeds and match result {
    :unavailable(_) => asked is none
    :fits(shown) => asked is some(wanted) and fitting.fits(db, wanted) and identical(shown, wanted)
    :refused(offer) => asked is some(wanted)
      and not fitting.fits(db, wanted)
      and is_best_offer(db, wanted, today(now), offer)
  }

  listing = access.listing_to_book(db, recipe_id) catch e { return :unavailable(e.message) }
  check_arrival(days.of(arrival), today(now)) catch e { return :unavailable(e.message) }
  stay = stay_plan.plan(db, listing.recipe, wheels, days.of(arrival))
  :refused(counteroffer(db, stay, today(now)) else return :fits(stay))
}

// `days` is none until the form has enough in it to tell.
pub data FittingDays { days: List<Day>?, closed: List<Day> }

// The days, in the same month as `date`, on which the batch could arrive, and those that are
// closed.
export query fitting_days(
  _: User,
  db: State,
  now: Now,
  recipe_id: Text,
  wheels: Wheels?,
  date: time.Date,
) -> FittingDays {
  claim succeeds
    and if wheels is some(wanted) {
      every day: time.DayNumber {
        is_marked = result.days is some(marked) and marked.has(day)
        is_marked
          == (days.of_month(date.year_month()).has(day)
            and asked_for(db, now, recipe_id, wanted, day) is some(stay)
            and fitting.fits(db, stay))
      }
    }

  claim succeeds and every day: Day {
    result.closed.has(day)
      == (days.of_month(date.year_month()).has(day)
        and is_in_window(day, today(now))
        and closed_days.is_closed(db, day))
  }

  first = today(now)
  window = days.of_month(date.year_month()).filter(day => first <= day <= first + booking_window)
  closed = window.filter(day => closed_days.is_closed(db, day))
  count = wheels else return FittingDays { days: none, closed }
  listing = access.listing_to_book(db, recipe_id) catch _ {
    return FittingDays { days: none, closed }
  }

  fitting =
    window.filter(day => fitting.can_take(db, stay_plan.plan(db, listing.recipe, count, day)))
  FittingDays { days: fitting, closed }
}

// Returns none if the stay fits.
fn counteroffer(db: State, stay: Stay, current_day: Day) -> Offer? {
  claim (result is none) == fitting.fits(db, stay)
  claim if result is some(offer) { is_best_offer(db, stay, current_day, offer) }

  last = current_day + booking_window
  if closed_days.first_closed_job(db, stay) is some(day) {
    next_arrival = fitting.next_arrival(db, stay, last)
    return Offer { obstacle: :closed, day, next_arrival, most_wheels: none }
  }

  shortage = try ledger.first_shortage(db, stay)
  Offer {
    obstacle: :short_of(shortage.resource),
    day: shortage.day,
    next_arrival: fitting.next_arrival(db, stay, last),
    most_wheels: ledger.most_wheels(db, stay),
  }
}

fn check_arrival(arrival: Day, current_day: Day) {
  claim succeeds == is_in_window(arrival, current_day)

  if arrival < current_day {
    fail calls.invalid("That date has passed.", field: "arrival")
  }

  if arrival > current_day + booking_window {
    fail calls.invalid("Batches can be booked up to a year ahead.", field: "arrival")
  }
}

// ## Booking

// Changes take effect one at a time, so nobody else can take the room between the check and the
// reservation. `seen` keeps a farmer from being held to a recipe that they haven't read.
export mutation book(
  user: User,
  edit db: State,
  edit tx: Tx,
  seen: Seen<Entry>,
  wheels: Wheels,
  arrival: time.Date,
  note: Note,
  for_farm: Text?,
) -> Text {
  spec farm = for_farm else user.id
  spec asked = asked_for(old db, old tx.now, seen.value.id, wheels, days.of(arrival))
  spec is_in_order = access.may_book_for(user, old tx, farm)
    and has_quota_left(old db, user, today(old tx.now))
    and is_current(old db, seen.value)

  // A batch that fits is accepted, and no other is.
  claim succeeds == (is_in_order and asked is some(wanted) and fitting.fits(old db, wanted))

  // What's saved is one new batch, just as it was asked for. Its number counts only its own farm's.
  claim if succeeds {
    next_number = (old db).batches.count_by(it => it.farm, farm) + 1
    (old db).batches.row(result) is none
      and db.batches.differs_only_at((old db).batches, result)
      and asked is some(wanted)
      and identical(
        db.batches.row(result),
        some(Private(farm, Batch {
          number: next_number,
          recipe_id: seen.value.id,
          stay: wanted,
          note,
        })),
      )
  }

  // The store's rule says this too, but its proof often gets lost in the plan without it.
  claim if succeeds {
    db.batches.row(result) is some(stored)
      and batch_rules.has_offered_recipe_and_date(old db, rules.opened(stored), today(old tx.now))
  }

  // One that doesn't fit is refused with the best offer.
  claim if is_in_order and asked is some(wanted) and not fitting.fits(old db, wanted) {
    fails calls.CallError(e) and any offer: Offer {
      is_best_offer(old db, wanted, today(old tx.now), offer) and e.message == refusal_with(offer)
    }
  }

  farm_id = access.farm_to_book_for(user, tx, for_farm)
  access.check_quota(db, user, today(tx.now))
  recipe_id = seen.value.id
  listing = access.listing_to_book(db, recipe_id)
  seen.check_unchanged(
    recipes.entry_for(recipe_id, listing),
    message: "The recipe has just been changed. Please read it again before you book.",
  )

  stay = stay_plan.plan(db, listing.recipe, wheels, days.of(arrival))
  check_bookable(db, stay, today(tx.now))
  ledger.reserve(edit db, stay)
  spec booked = stay

  id = tx.new_id()
  number = db.batches.count_by(it => it.farm, farm_id) + 1
  db.batches.insert(id, Private(farm_id, Batch { number, recipe_id, stay, note }))
  proof exactness.survives_booking(old db, db, id, booked)
  id
}

fn check_bookable(db: State, stay: Stay, current_day: Day) {
  // The rules would all hold if every batch were refused, so this says exactly when one is taken.
  claim succeeds == (is_in_window(stay.arrival, current_day) and fitting.fits(db, stay))
  claim if is_in_window(stay.arrival, current_day) and fails e {
    any offer: Offer {
      is_best_offer(db, stay, current_day, offer) and e.message == refusal_with(offer)
    }
  }

  check_arrival(stay.arrival, current_day)
  if counteroffer(db, stay, current_day) is some(offer) { fail calls.invalid(refusal_with(offer)) }
}

fn refusal_with(offer: Offer) -> Text {
  "This batch wasn't booked. {offer.reason()} {offer.suggestion()}"
}
