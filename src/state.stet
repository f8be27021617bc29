// What the server saves, and the rules that it follows. Rows are held in memory, and each change is
// synced to a log on disk before the reply is sent.
import server/members
import server/saved_state
import server/store
import ../share/aging { Recipe }
import ../share/days { Day }
import ../share/limits { Capacity, Minutes }
import ../share/loads { Load }
import ./roles { Role }

// A form shows the message that follows the `where`.
pub type UserName = Text
  where not it.is_blank() and it.char_count() <= 100, "Enter a name of up to 100 characters."

pub type Reason = Text where it.char_count() <= 60, "Keep this to 60 characters."

// A day on which the staff's minutes aren't those of the usual week.
pub data SpecialDay { minutes: Minutes, reason: Reason }

// A recipe's page in the book. One that's no longer offered is kept, but can't be booked.
pub data Listing { recipe: Recipe, is_offered: Bool }

pub type State {
  // By user id. Show these to others, and not email addresses.
  pub names: store.Table<Text, UserName> = store.Table(),
  pub recipes: store.Table<Text, Listing> = store.Table(),  // by id
  pub capacity: Capacity = limits.no_capacity,
  pub special_days: store.Table<Day, SpecialDay> = store.Table(),
  pub booked: store.Table<Day, Load> = store.Table(),  // what all of the batches need on each day
}

pub State is store.Tables

pub const database = saved_state.Database<State>.new()

// Users sign in with an email address that they've shown is theirs. Their session is in a cookie.
pub const store_options: saved_state.Options = saved_state.Options {
  members: members.Options {
    token_transport: :cookie,
    names: :confirmed_emails,
    top_role: Role.master.rank(),  // so that a master who leaves can be removed by another
  },
}

pub State is saved_state.Stored {
  keeps_members = true
  keeps_jobs = true
  staff_role = Role.hand.rank()  // The lowest rank for an export that takes `Staff`.

  // This runs after every change, whichever mutation made it. If a rule is broken, nothing is
  // saved. state.tests breaks each one on purpose.
  fn rules(before: State, after: State, edit tx: saved_state.Tx) {
    State { names, recipes, capacity, special_days, booked: _ } = after
    is_master = tx.role >= Role.master.rank()

    only_own_name = names.all_changes(before.names, (member_id, _, _) => member_id == tx.user_id)
    tx.guard_rule("only the master can set someone else's name", only_own_name or is_master)

    recipes_by_master = recipes.all_changes(before.recipes, (_, _, _) => is_master)
    tx.guard_rule("only the master writes recipes", recipes_by_master)

    same_capacity = capacity == before.capacity
      and special_days.all_changes(before.special_days, (_, _, _) => false)
    tx.guard_rule("only the master sets the capacity", same_capacity or is_master)
  }
}
