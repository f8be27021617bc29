// How many batches a farmer can book in a day. A batch is kept for good, even if it's canceled, so
// with no limit one account could fill the server and the staff's list.
import ../share/days { Day }
import ./state { State, Tally }

// It's enough to book every open date in one sitting.
pub const batches_a_day = 400

pub fn used(db: State, user_id: Str, today: Day) -> Int {
  if db.tallies.get(user_id) is some(tally) and tally.day == today { tally.batches } else { 0 }
}

pub fn count_new_batches(before: State, edit after: State, user_id: Str, today: Day) {
  // New batches count against today and no other day, and against nobody else.
  spec new_batches = (old after).batches.size() - before.batches.size()
  claim if new_batches > 0 {
    every day: Day {
      used(after, user_id, day)
        == if day == today { used(before, user_id, today) + new_batches } else { 0 }
    }
  } else {
    identical(after.tallies, (old after).tallies)
  }

  claim after.tallies.differs_only_at((old after).tallies, user_id)

  added = after.batches.size() - before.batches.size()
  if added > 0 {
    after.tallies.put(user_id, Tally { day: today, batches: used(before, user_id, today) + added })
  }
}
