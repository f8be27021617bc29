// Accepted batches. A farmer gets their own, and staff get all of them.
import server/backend { Now, User }
import ../share/days { Day }
import ../share/stays { Chore, Phase, Stay }
import ./access { OpenBatch }
import ./account
import ./cellar_time { today }
import ./state { State }
import ./work

pub data ListedBatch { key id: Text, farm: Text, number: Int, stay: Stay, note: Text, phase: Phase }
pub data BatchList { today: Day, batches: List<ListedBatch> }
pub data DoneChore { day: Day, chore: Chore }

pub data BatchDetail {
  today: Day,
  batch: ListedBatch,
  done: List<DoneChore>,
  is_recipe_changed: Bool,
  may_change_wheels: Bool,
  may_cancel: Bool,
  may_hand_over: Bool,
}

pub fn listed(db: State, found: OpenBatch, day: Day) -> ListedBatch {
  spec stay = found.batch.stay
  spec never_came = stay.canceled_from is some(from) and from <= stay.arrival
  spec is_handed_over = db.ticks.row((found.id, stay.end(), Chore.hand_over.name)) is not none

  // Every screen takes a batch's phase from here. None treats it as over while the cellar may still
  // have its wheels, or as current once they've gone.
  claim if result.phase.is_over() { never_came or is_handed_over }
  claim if never_came or (is_handed_over and day >= stay.end()) { result.phase.is_over() }

  // Nor does any say that wheels are in the cellar while they may still be at the farm.
  spec is_awaited =
    day < stay.arrival or (day == stay.arrival and db.ticks.count_in(:under(found.id)) == 0)
  claim (result.phase is :expected) == (stay.canceled_from is none and is_awaited)

  ListedBatch {
    id: found.id,
    farm: account.name_of(db, found.farm_id),
    number: found.batch.number,
    stay: found.batch.stay,
    note: found.batch.note,
    phase: phase_of(db, found, day),
  }
}

fn phase_of(db: State, found: OpenBatch, day: Day) -> Phase {
  stay = found.batch.stay
  is_handed_over = work.tick_for(db, found, stay.end(), :hand_over) is not none
  if stay.canceled_from is not none {
    return if stay.is_cut_short() and not is_handed_over { :cut_short } else { :canceled }
  }

  if day < stay.arrival or not access.are_wheels_in(db, found, day) { return :expected }
  match stay.room_on(day) {
    some(:drying) => :drying
    some(:ripening) => :ripening
    none => if is_handed_over { :collected } else { :ready }
  }
}

// In the order that they arrive.
export query list(user: User, db: State, now: Now) -> BatchList {
  // It has only batches that the user may see, and all of them.
  claim succeeds and every shown in result.batches {
    access.visible(db, user, shown.id) is some(found)
      and identical(shown, listed(db, found, today(now)))
  }

  claim succeeds and every id: Text {
    if access.visible(db, user, id) is not none {
      any shown in result.batches { shown.id == id }
    }
  }

  day = today(now)
  batches = access.batches(db, user).map(found => listed(db, found, day))
  BatchList { today: day, batches: batches.sorted_by(it => it.stay.arrival) }
}

export query detail(user: User, db: State, now: Now, id: Text) -> BatchDetail {
  // It's about a batch that the user may see, and has only that batch's ticks.
  claim succeeds == (access.visible(db, user, id) is not none)
  claim if succeeds {
    every it in result.done { db.ticks.row((id, it.day, it.chore.name)) is not none }
  }

  // The screen offers to cancel just when `cancel` would.
  claim if succeeds {
    result.may_cancel == access.may_cancel(db, user, id, today(now))
  }

  // It offers to change the wheels just when `change_wheels` would let the user.
  claim if succeeds {
    result.may_change_wheels == access.may_recount(db, user, id, today(now))
  }

  (found, day) = (access.batch(db, user, id), today(now))
  current_method = db.recipes.get(found.batch.recipe_id)?.recipe.method
  batch = listed(db, found, day)
  is_waiting = day >= batch.stay.end() and not batch.phase.is_over()
  BatchDetail {
    today: day,
    batch,
    done: done_chores(db, found),
    is_recipe_changed: current_method != found.batch.stay.recipe.method,
    may_change_wheels: access.recount_refusal(db, user, found, day) is none,
    may_cancel: access.cancel_refusal(db, user, found, day) is none,
    may_hand_over: access.is_staff(user.role) and is_waiting,
  }
}

fn done_chores(db: State, found: OpenBatch) -> List<DoneChore> {
  db.ticks.all().under(found.id).keys().map(((_, day, name)) => DoneChore {
    day,
    chore: Chore.from_name(name) else panic("a tick is saved under its chore's name"),
  })
}
