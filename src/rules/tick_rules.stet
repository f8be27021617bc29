// The store's rules on ticking off work.
import server/saved_state { Tx }
import ../../share/days { Day }
import ../../share/stays { Chore }
import ../roles { Role }
import ../rules { opened }
import ../state { State }

pub fn check(before: State, after: State, edit tx: Tx, today: Day) {
  // NOTES, Work
  var kept = tx.keeps_rule(
    "only a job that's on a list is ticked, and not before its day",
    only_listed_job_is_ticked_from_its_day(before, after, today),
  )
  proved require kept

  // NOTES 9
  kept = tx.keeps_rule(
    "only staff tick off work, each in their own name",
    only_staff_tick_in_own_name(before, after, tx),
  )
  proved require kept
}

fn only_listed_job_is_ticked_from_its_day(before: State, after: State, today: Day) -> Bool {
  after.ticks.all_changes(before.ticks, ((id, day, name), _, new_tick) => {
    if new_tick is none { return true }
    stored = after.batches.get(id) else return false
    chore = Chore.from_name(name) else return false
    day <= today and opened(stored).stay.has_chore(day, chore)
  })
}

fn only_staff_tick_in_own_name(before: State, after: State, tx: Tx) -> Bool {
  after.ticks.all_changes(before.ticks, (_, _, tick) => {
    tx.role >= Role.hand.rank() and (tick is none or tick?.user_id == tx.user_id)
  })
}
