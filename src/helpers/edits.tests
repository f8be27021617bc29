// Edits that no mutation would make, for breaking each of the store's rules on purpose. Nothing
// else would notice if a rule were weakened or removed.
import server/private_rows { Private }
import server/saved_state
import ../../share/limits { Capacity }
import ../../share/stays { Stay }
import ../ledger
import ../roles { Role }
import ../rules
import ../state { Batch, Listing, SpecialDay, State, Tick }
import ./samples { march, march_day, roomy, tomme }

pub const closed = SpecialDay { minutes: 0, reason: "" }

// Ten tommes, which take 20 places.
pub fn batch_on(day_of_march: Int) -> Batch {
  stay = Stay { recipe: tomme, wheels: 10, arrival: march_day(day_of_march) }
  Batch { number: 1, recipe_id: "tomme", stay, note: "" }
}

pub fn book(edit db: State, id: Str, farm_id: Str, batch: Batch) {
  ledger.reserve(edit db, batch.stay)
  db.batches.put(id, Private(farm_id, batch))
}

// The cellar can ripen 40 places, and has Ann's batch from 3 March.
pub fn cellar() -> State {
  var db = State { capacity: Capacity { ..roomy, ripening: 40 } }
  db.recipes.insert("tomme", Listing { recipe: tomme, is_offered: true })
  db.recipes.insert("retired", Listing { recipe: tomme, is_offered: false })
  book(edit db, "1", "ann", batch_on(3))
  db
}

// Returns the rule that's broken if `user_id` makes this edit on that day of March.
pub fn broken_in(
  before: State,
  of_march: Int,
  user_id: Str,
  role: Role,
  make_edit: fn(edit State),
) -> Text? {
  var after = copy before
  var tx = saved_state.fake_tx(user_id, march(of_march).start_of_day(), role.rank())
  make_edit(edit after)
  saved_state.run_rules(before, after, edit tx)
  tx.broken_rule.map(error => Text("{error.text()}"))
}

pub fn broken_by(user_id: Str, role: Role, make_edit: fn(edit State)) -> Text? {
  broken_in(cellar(), 5, user_id, role, make_edit)
}

pub fn broken_by_master(make_edit: fn(edit State)) -> Text? { broken_by("max", :master, make_edit) }

pub fn cancel_from(edit db: State, day_of_march: Int) {
  var batch = batch_on(3)
  ledger.release(edit db, batch.stay, march_day(day_of_march))
  batch.stay.canceled_from = march_day(day_of_march)
  db.batches.put("1", Private("ann", batch))
}

// Ann's batch, with 9 wheels in place of its 10.
pub fn recounted() -> Batch {
  Batch { ..batch_on(3), stay: Stay { ..batch_on(3).stay, wheels: 9 } }
}

// Saves `changed` in place of Ann's batch, and keeps the ledger exact.
pub fn replace_with(edit db: State, changed: Batch) {
  stay = copy rules.opened(db.batches.get("1") else panic("it's booked")).stay
  ledger.release(edit db, stay, stay.arrival)
  book(edit db, "1", "ann", changed)
}

pub fn put_tick(edit db: State, id: Str, of_march: Int, chore_name: Str) {
  db.ticks.put((id, march_day(of_march), chore_name), Tick { user_id: "max", at: Moment.epoch() })
}
