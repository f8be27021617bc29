// What the server saves, and the rules that it follows. Rows are held in memory, and each change is
// synced to a log on disk before the reply is sent.
import server/members
import server/private_rows { Private }
import server/saved_state
import server/store
import ../share/aging { Note, Recipe }
import ../share/days { Day }
import ../share/limits { Capacity, Minutes }
import ../share/loads { Load }
import ../share/stays { Stay }
import ./cellar_time
import ./exactness
import ./quota
import ./roles { Role }
import ./rules

// A form shows the message that follows the `where`.
pub type UserName = Text
  where not it.is_blank() and it.char_count() <= 100, "Enter a name of up to 100 characters."

pub type Reason = Text where it.char_count() <= 60, "Keep this to 60 characters."

// A day on which the staff's minutes aren't those of the usual week.
pub data SpecialDay { minutes: Minutes, reason: Reason }

// A recipe's page in the book. One that's no longer offered is kept, but can't be booked.
pub data Listing { recipe: Recipe, is_offered: Bool }

// Its stay has its own copy of the recipe. Each farm's batches are numbered from 1, so that a
// number says nothing about other farms.
pub data Batch { number: Int, recipe_id: Text, stay: Stay, note: Note }

pub data BatchIndexes { farm: store.Index<Text>, end: store.Index<Day> }

pub BatchIndexes is store.Indexes<Text, Private<Batch>> {
  fn add_keys(edit self, _id: Text, stored: Private<Batch>) {
    @farm.add(stored.owner)
    @end.add(stored.read_for_index(@end).stay.end())
  }
}

// Says that a chore was done.
pub data Tick { user_id: Text, at: Moment }

// How many batches someone booked on the last day that they booked any.
pub data Tally { day: Day, batches: Int }

pub type State {
  // By user id. Show these to others, and not email addresses.
  pub names: store.Table<Text, UserName> = store.Table(),
  pub recipes: store.Table<Text, Listing> = store.Table(),  // by id
  pub capacity: Capacity = limits.no_capacity,
  pub special_days: store.Table<Day, SpecialDay> = store.Table(),
  pub booked: store.Table<Day, Load> = store.Table(),  // what all of the batches need on each day

  // By id. A batch's owner is its farmer, and only access.stet can open one.
  pub batches: store.Table<Text, Private<Batch>, store.InMemory, BatchIndexes> = store.Table(),
  pub ticks: store.Table<(Text, Day, Text), Tick> = store.Table(),  // by batch, day and chore
  pub tallies: store.Table<Text, Tally> = store.Table(),            // by user id
}

pub State is store.Tables

pub const database = saved_state.Database<State>.new()

// Users sign in with an email address that they've shown is theirs. Their session is in a cookie.
pub const store_options: saved_state.Options = saved_state.Options {
  members: members.Options {
    token_transport: :cookie,
    names: :confirmed_emails,
    top_role: Role.master.rank(),  // so that a master who leaves can be removed by another
  },
}

pub State is saved_state.Stored {
  keeps_members = true
  keeps_jobs = true
  staff_role = Role.hand.rank()  // The lowest rank for an export that takes `Staff`.

  // The tally is kept here, so that no mutation can add a batch without being counted.
  fn add_to_change(before: State, edit after: State, edit tx: saved_state.Tx) {
    quota.count_new_batches(before, edit after, tx.user_id, cellar_time.today(tx.now))
  }

  // This runs after every change, and if a rule is broken, nothing is saved. Each `proved require`
  // says that no mutation can break the rule above it. state.tests breaks each one on purpose.
  fn rules(before: State, after: State, edit tx: saved_state.Tx) {
    today = cellar_time.today(tx.now)

    never_overbooked = tx.keeps_rule(
      "nothing is booked beyond a day's capacity",
      rules.nothing_is_overbooked(before, after),
    )
    proved require never_overbooked

    tx.guard_rule(
      "the ledger has just what the batches need",
      exactness.ledger_adds_up(before, after),
    )
    if not tx.skips_proof {
      proved require if exactness.holds(before) { exactness.holds(after) }
    }

    promises_hold = tx.keeps_rule(
      "the capacity isn't cut below what's promised",
      rules.promises_are_covered(before, after, today),
    )
    proved require promises_hold

    names_are_distinct = tx.keeps_rule(
      "an account isn't given a name that reads like another's",
      rules.names_stay_distinct(before, after, tx.user_id),
    )
    proved require names_are_distinct

    recipes_are_distinct = tx.keeps_rule(
      "a recipe is never deleted, or given another's name",
      rules.recipes_stay_distinct(before, after),
    )
    proved require recipes_are_distinct

    names_can_be_read = tx.keeps_rule(
      "a new or changed name has a letter or a digit",
      rules.new_names_can_be_read(before, after),
    )
    proved require names_can_be_read

    care_is_given = tx.keeps_rule(
      "a new or edited recipe has no care that never comes due",
      rules.written_care_comes_due(before, after),
    )
    proved require care_is_given

    booked_as_offered = tx.keeps_rule(
      "a new batch has a recipe as it's offered, and a date that hasn't passed",
      rules.new_batches_are_sound(before, after, today),
    )
    proved require booked_as_offered

    batches_stand = tx.keeps_rule(
      "an accepted batch can only be canceled, or have its wheels changed",
      rules.accepted_batches_stand(before, after, today),
    )
    proved require batches_stand

    recounted_in_time = tx.keeps_rule(
      "wheels aren't changed once they're in, or once their batch is canceled",
      rules.only_awaited_wheels_change(before, after, today),
    )
    proved require recounted_in_time

    planned_as_closed = tx.keeps_rule(
      "a new batch is planned by the days that are closed",
      rules.new_batches_are_planned(before, after),
    )
    proved require planned_as_closed

    jobs_on_open_days = tx.keeps_rule(
      "no booking or cancellation puts a job on a closed day",
      rules.new_jobs_are_on_open_days(before, after),
    )
    proved require jobs_on_open_days

    no_job_stranded = tx.keeps_rule(
      "a day isn't closed while a batch has a job on it",
      rules.days_with_jobs_stay_open(before, after, today),
    )
    proved require no_job_stranded

    holidays_stand = tx.keeps_rule(
      "a day that's closed as a special day is only opened alone",
      rules.holidays_open_alone(before, after),
    )
    proved require holidays_stand

    work_stands = tx.keeps_rule(
      "a cancellation leaves today's work if any of it is done",
      rules.done_work_stands(before, after, today),
    )
    proved require work_stands

    ticks_are_due = tx.keeps_rule(
      "only a job that's on a list is ticked, and not before its day",
      rules.new_ticks_are_due(before, after, today),
    )
    proved require ticks_are_due

    // The rest are about who may change what. A new table won't compile until it's listed here.
    State { names, recipes, capacity: _, special_days: _, booked: _, batches, ticks, tallies: _ } =
      after
    is_master = tx.role >= Role.master.rank()

    only_own_first_name = names.all_changes(before.names, (member_id, old_name, _) => {
      member_id == tx.user_id and old_name is none
    })

    names_are_safe = tx.keeps_rule(
      "only the master renames anyone, or names someone else",
      only_own_first_name or is_master,
    )
    proved require names_are_safe

    recipes_by_master = recipes.all_changes(before.recipes, (_, _, _) => is_master)
    recipes_are_safe = tx.keeps_rule("only the master writes recipes", recipes_by_master)
    proved require recipes_are_safe

    same_capacity = rules.is_same_capacity(before, after)
    capacity_is_safe =
      tx.keeps_rule("only the master sets the capacity", same_capacity or is_master)
    proved require capacity_is_safe

    own_batches = batches.all_changes(before.batches, (_, _, row) => row?.owner == tx.user_id)
    batches_are_safe = tx.keeps_rule(
      "only the master books, changes or cancels for someone else",
      own_batches or is_master,
    )
    proved require batches_are_safe

    within_quota = tx.keeps_rule(
      "only the master books more than a day's quota of batches",
      is_master or rules.new_batches_are_in_quota(before, after, tx.user_id, today),
    )
    proved require within_quota

    canceled_in_time = tx.keeps_rule(
      "only the master cancels once the wheels are in",
      is_master or rules.arrived_batches_are_untouched(before, after, today),
    )
    proved require canceled_in_time

    ticks_by_staff = ticks.all_changes(before.ticks, (_, _, tick) => {
      tx.role >= Role.hand.rank() and (tick is none or tick?.user_id == tx.user_id)
    })

    ticks_are_safe =
      tx.keeps_rule("only staff tick off work, each in their own name", ticks_by_staff)
    proved require ticks_are_safe
  }
}
