// What the server saves, and the rules that it follows. Rows are held in memory, and each change is
// synced to a log on disk before the reply is sent.
import server/members
import server/private_rows { Private }
import server/saved_state
import server/store
import ../share/aging { Note, Recipe }
import ../share/days { Day }
import ../share/limits { Capacity, Minutes }
import ../share/loads { Load }
import ../share/stays { Stay }
import ./cellar_time
import ./exactness
import ./quota
import ./roles { Role }
import ./rules
import ./rules/batch_rules
import ./rules/capacity_rules
import ./rules/closed_day_rules
import ./rules/name_rules
import ./rules/recipe_rules
import ./rules/tick_rules

// A form shows the message that follows the `where`.
pub type UserName = Text
  where not it.is_blank() and it.char_count() <= 100, "Enter a name of up to 100 characters."

pub type Reason = Text where it.char_count() <= 60, "Keep this to 60 characters."

// A day on which the staff's minutes aren't those of the usual week.
pub data SpecialDay { minutes: Minutes, reason: Reason }

// A recipe's page in the book. One that's no longer offered is kept, but can't be booked.
pub data Listing { recipe: Recipe, is_offered: Bool }

// Its stay has its own copy of the recipe. Each farm's batches are numbered from 1, so that a
// number says nothing about other farms.
pub data Batch { number: Int, recipe_id: Text, stay: Stay, note: Note }

pub data BatchIndexes { farm: store.Index<Text>, end: store.Index<Day> }

pub BatchIndexes is store.Indexes<Text, Private<Batch>> {
  fn add_keys(edit self, _id: Text, stored: Private<Batch>) {
    @farm.add(stored.owner)
    @end.add(stored.read_for_index(@end).stay.end())
  }
}

// Says that a chore was done.
pub data Tick { user_id: Text, at: Moment }

// How many batches someone booked on the last day that they booked any.
pub data Tally { day: Day, batches: Int }

pub type State {
  // By user id. Show these to others, and not email addresses.
  pub names: store.Table<Text, UserName> = store.Table(),
  pub recipes: store.Table<Text, Listing> = store.Table(),  // by id
  pub capacity: Capacity = limits.no_capacity,
  pub special_days: store.Table<Day, SpecialDay> = store.Table(),
  pub booked: store.Table<Day, Load> = store.Table(),  // what all of the batches need on each day

  // By id. A batch's owner is its farmer, and only access.stet can open one.
  pub batches: store.Table<Text, Private<Batch>, store.InMemory, BatchIndexes> = store.Table(),
  pub ticks: store.Table<(Text, Day, Text), Tick> = store.Table(),  // by batch, day and chore
  pub tallies: store.Table<Text, Tally> = store.Table(),            // by user id
}

pub State is store.Tables

pub const database = saved_state.Database<State>.new()

// Users sign in with an email address that they've shown is theirs. Their session is in a cookie.
pub const store_options: saved_state.Options = saved_state.Options {
  members: members.Options {
    token_transport: :cookie,
    names: :confirmed_emails,
    top_role: Role.master.rank(),  // so that a master who leaves can be removed by another
  },
}

pub State is saved_state.Stored {
  keeps_members = true
  keeps_jobs = true
  staff_role = Role.hand.rank()  // The lowest rank for an export that takes `Staff`.

  // The tally is kept here, so that no mutation can add a batch without being counted.
  fn add_to_change(before: State, edit after: State, edit tx: saved_state.Tx) {
    quota.count_new_batches(before, edit after, tx.user_id, cellar_time.today(tx.now))
  }

  // This runs after every change, and if a rule is broken, nothing is saved.
  fn rules(before: State, after: State, edit tx: saved_state.Tx) {
    // A new table won't compile until it's listed here, so that its rules aren't forgotten.
    State {
      names: _,
      recipes: _,
      capacity: _,
      special_days: _,
      booked: _,
      batches: _,
      ticks: _,
      tallies: _,
    } = after

    // NOTES 2. This rule stays here, since a function needs a `proved require` of its own to pass
    // on those of the functions that it calls.
    tx.guard_rule(
      "the ledger has just what the batches need",
      exactness.ledger_has_what_batches_need(before, after),
    )
    if not tx.skips_proof {
      proved require if exactness.holds(before) { exactness.holds(after) }
    }

    today = cellar_time.today(tx.now)
    capacity_rules.check(before, after, edit tx, today)
    name_rules.check(before, after, edit tx)
    recipe_rules.check(before, after, edit tx)
    batch_rules.check(before, after, edit tx, today)
    closed_day_rules.check(before, after, edit tx, today)
    tick_rules.check(before, after, edit tx, today)
  }
}
