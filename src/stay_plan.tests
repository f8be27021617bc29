import ../share/aging { Method, Stage }
import ../share/stays { Chore }
import ./closed_days { first_closed_job }
import ./helpers/samples { march_day, roomy, six_days, tomme, tomme_with }
import ./state { SpecialDay }

fn closed_on(days_of_march: [Int]) -> State {
  var db = State { capacity: roomy }
  for day in days_of_march {
    db.special_days.put(march_day(day), SpecialDay { minutes: 0, reason: "" })
  }

  db
}

fn days_with(stay: Stay, chore: Chore) -> List<Int> {
  List.filled_by(80, i => i).filter(day => stay.has_chore(march_day(day), chore))
}

test "turnings that land on one day are one job, with one turning's minutes" {
  stay = plan(State { capacity: six_days }, tomme_with(1, 1), 10, march_day(5))
  expect days_with(stay, :turn) == [5, 6, 9, 11, 13]
  expect stay.need_on(march_day(6)).labor == 5
}

test "the longest leeway carries a batch over a fortnight, and no further" {
  fortnight = List.filled_by(14, i => i + 2)
  var recipe = tomme_with(14, 0)
  recipe.method.drying.days = each(1, 15)
  stay = plan(closed_on(fortnight), recipe, 10, march_day(1))
  expect first_closed_job(closed_on(fortnight), stay) is none
  expect days_with(stay, :turn) == [1, 17, 19, 21] and days_with(stay, :move) == [16]

  recipe.method.drying.days = each(1, 16)
  db = closed_on(fortnight + [16])
  expect first_closed_job(db, plan(db, recipe, 10, march_day(1)))
    == march_day(if recipe.method.drying.days == 1 { 2 } else { 16 })
}

test "wheels that never ripen wait for their handover by the drying room's leeway" {
  (db, leeway) = (State { capacity: six_days }, each(0, 1))
  var recipe = tomme_with(leeway, 14)
  recipe.method.ripening.days = 0
  stay = plan(db, recipe, 10, march_day(4))
  expect days_with(stay, :hand_over) == [7 + leeway] and days_with(stay, :move).is_empty()
  expect first_closed_job(db, stay) == if leeway == 0 { some(march_day(7)) } else { none }
}

// ## Against a slow model
// The model follows the words of NOTES.md, and gives up at the first job that can't be shifted.

type Few = Int where 0 <= it <= 4
type Early = Int where 1 <= it <= 20

data SmallStage { days: Few, turn_every: Few, wash_every: Few, leeway: Few }
data Outcome { jobs: Set<(Int, Text)> = Set(), rooms: List<Room> = [] }
data Stuck { day: Int }

fn SmallStage.stage(self) -> Stage {
  Stage {
    days: @days,
    turn_every: if @turn_every > 0 { @turn_every } else { none },
    wash_every: if @wash_every > 0 { @wash_every } else { none },
    leeway: @leeway,
  }
}

// The wheels arrive on the 1st.
fn model_plan(closed: [Int], stages: [SmallStage; 2]) -> Outcome {
  if closed.has(1) { fail Stuck { day: 1 } }
  var outcome = Outcome {}, day = 1
  for i, stage in stages {
    if stage.days == 0 { continue }
    outcome.jobs.add((day, if day == 1 { "receive" } else { "move" }))
    for nth in 1..=stage.days {
      for (name, interval) in [("turn", stage.turn_every), ("wash", stage.wash_every)] {
        if interval == 0 or nth % interval != 0 { continue }
        var given = day
        while closed.has(given) { given -= 1 }
        if day - given > stage.leeway { fail Stuck { day } }
        outcome.jobs.add((given, name))
      }

      outcome.rooms.push(Room.all[i])
      day += 1
    }

    due = day
    while closed.has(day) {
      outcome.rooms.push(Room.all[i])
      day += 1
    }

    if day - due > stage.leeway { fail Stuck { day: due } }
  }

  outcome.jobs.add((day, "hand_over"))
  outcome
}

test "a plan's jobs, rooms and refusals agree with the model" (
  stages: [SmallStage; 2],
  holidays: List<Early>,
) {
  if stages[0].days + stages[1].days == 0 { return }
  method = Method { ..tomme.method, drying: stages[0].stage(), ripening: stages[1].stage() }
  closed = holidays.map(day => Int(day))
  stay = plan(closed_on(closed), Recipe { ..tomme, method }, 10, march_day(1))
  refused_on = first_closed_job(closed_on(closed), stay)
  expected = model_plan(closed, stages) catch stuck {
    expect refused_on == march_day(stuck.day)
    return
  }

  expect refused_on is none
  for day in 0..40 {
    expect stay.room_on(march_day(day)) == expected.rooms.get(day - 1)
    for chore in Chore.all {
      expect stay.has_chore(march_day(day), chore) == expected.jobs.has((day, chore.name))
    }
  }
}
