// The whole server against a plain model, over generated histories. The model is written from
// NOTES.md. It keeps no totals, and calls none of the code that decides.
import calls { Edit, Seen }
import server/scenarios { TestClient, kill, start, wait }
import ../share/aging { Method, Recipe, Stage }
import ../share/days
import ../share/limits { Capacity }
import ./batches
import ./cellar
import ./main { play }
import ./people { invited }
import ./planning
import ./recipes { Entry }
import ./samples { canceling_of, job, march, open_cellar, request, set_capacity, tomme }
import ./work

// The numbers are small, so that steps often want the same day or the same batch.
type Few = Int where 0 <= it <= 3
type Farm = ann | bo

type Step =
  | book(farm: Farm, extra_wheels: Few, days_ahead: Few)
  | cancel(by: Farm?, batch: Few)  // The master cancels if no farm does.
  | tick(batch: Few)
  | edit_recipe(drying_days: Few, extra_ripening_days: Few)
  | set_shelves(drying: Few, ripening: Few)
  | set_minutes(days_ahead: Few, minutes: Few)
  | next_day
  | restart

type History = List<Step> where it.size <= 20

// A wheel takes a place, and a minute to turn on each day of drying. It takes 2 to wash on every
// 2nd day of ripening.
fn recipe_of(drying_days: Few, extra_ripening_days: Few) -> Recipe {
  drying = Stage { days: drying_days, turn_every: 1, wash_every: none }
  ripening = Stage { days: extra_ripening_days + 1, turn_every: none, wash_every: 2 }
  Recipe {
    ..tomme,
    method: Method { drying, ripening, places: 1, turn_seconds: 60, wash_seconds: 120 },
  }
}

// ## The model
// Its days are those of March. An amount is a list of the drying places, the ripening places and
// the minutes.

const horizon = 50  // No history reaches this day.

data Plan {
  id: Text = "",
  farm: Farm,
  wheels: Int,
  arrival: Int,
  drying_days: Int,
  ripening_days: Int,
  canceled_from: Int? = none,
  ticked_on: Int? = none,  // the latest day
}

fn Plan.need(self, day: Int) -> [Int; 3] {
  ripening_day = day - @arrival - @drying_days + 1
  if day < @arrival or ripening_day > @ripening_days or day >= (@canceled_from else horizon) {
    return [0, 0, 0]
  }

  if ripening_day < 1 { return [@wheels, 0, @wheels] }
  [0, @wheels, if ripening_day % 2 == 0 { 2 * @wheels } else { 0 }]
}

data Model {
  today: Int = 1,
  recipe: Recipe = recipe_of(1, 1),
  shelves: (Int, Int) = (4, 6),
  minutes: List<Int> = List.filled(horizon, 8),
  plans: List<Plan> = [],
}

fn Model.booked(self, day: Int) -> List<Int> {
  [0, 1, 2].map(i => @plans.sum(plan => plan.need(day)[i]))
}

fn Model.has_room(self) -> Bool {
  every day in @today..horizon {
    booked = @booked(day)
    booked[0] <= @shelves.0 and booked[1] <= @shelves.1 and booked[2] <= @minutes[day]
  }
}

fn Model.with_plan(self, plan: Plan) -> Model { Model { ..self, plans: @plans + [plan] } }

fn Model.may_cancel(self, by: Farm?, plan: Plan) -> Bool {
  if plan.canceled_from is not none { return false }
  if by is none {
    return @today < plan.arrival + plan.drying_days + plan.ripening_days
  }

  by == plan.farm and @today <= plan.arrival and plan.ticked_on is none
}

// ## Taking each step in both

data Cast { master: TestClient, farmers: List<TestClient>, recipe_id: Text }

fn take_step(edit model: Model, cast: Cast, step: Step) {
  match step {
    :book(farm, extra_wheels, days_ahead) => book(edit model, cast, farm, extra_wheels, days_ahead)
    :cancel(by, batch) => if batch < model.plans.size { cancel(edit model, cast, by, batch) }
    :tick(batch) => if batch < model.plans.size { tick(edit model, cast, batch) }
    :edit_recipe(drying_days, extra_ripening_days) =>
      edit_recipe(edit model, cast, recipe_of(drying_days, extra_ripening_days))
    :set_shelves(drying, ripening) => {
      changed = Model { ..model, shelves: (2 * drying, 2 * ripening) }
      expect (set_capacity(cast.master, capacity_of(changed)) succeeds) == changed.has_room()
      if changed.has_room() { model = changed }
    }
    :set_minutes(days_ahead, minutes) => {
      var changed = copy model
      changed.minutes[model.today + days_ahead] = 3 * minutes
      setting =
        Server.cellar.set_special_days(march(model.today + days_ahead), none, 3 * minutes, "")
      expect (cast.master.send(setting) succeeds) == changed.has_room()
      if changed.has_room() { model = changed }
    }
    :next_day => {
      wait(24h)
      model.today += 1
    }
    :restart => {
      kill()
      start([])
    }
  }
}

fn capacity_of(model: Model) -> Capacity {
  Capacity { drying: model.shelves.0, ripening: model.shelves.1, week: List.filled(7, 8) }
}

// One day of ripening has no 2nd day to wash on, so that's refused until the washing is cleared.
fn edit_recipe(edit model: Model, cast: Cast, take edited: Recipe) {
  if edited.method.ripening.days < 2 {
    saving = Server.recipes.update(cast.recipe_id, Edit.of(model.recipe, edited))
    expect cast.master.send(saving) fails e and e.field == "method.ripening.wash_every"
    edited.method.ripening.wash_every = none
  }

  model.recipe =
    cast.master.send(Server.recipes.update(cast.recipe_id, Edit.of(model.recipe, edited)))
}

fn book(edit model: Model, cast: Cast, farm: Farm, extra_wheels: Few, days_ahead: Few) {
  (method, arrival) = (model.recipe.method, model.today + days_ahead)
  plan = Plan {
    farm,
    wheels: extra_wheels + 1,
    arrival,
    drying_days: method.drying.days,
    ripening_days: method.ripening.days,
  }

  entry = Entry { id: cast.recipe_id, recipe: model.recipe, is_offered: true }
  booking = request(entry, extra_wheels + 1, arrival)
  if model.with_plan(plan).has_room() {
    model.plans.push(Plan { ..plan, id: cast.farmers[Int(farm)].send(booking) })
    return
  }

  // Nothing is booked or set beyond the next 10 days, so a batch that fits at all fits by the 11th.
  next = List
    .filled_by(11, i => arrival + 1 + i)
    .first_where(day => model.with_plan(Plan { ..plan, arrival: day }).has_room())
  suggestion = if next is some(day) {
    "{days.long(days.of(march(day)))}."
  } else {
    "fits this many wheels."
  }

  expect cast.farmers[Int(farm)].send(booking) fails e and e.message.ends_with(suggestion)
}

fn cancel(edit model: Model, cast: Cast, by: Farm?, batch: Int) {
  plan = copy model.plans[batch]
  client = if by is some(farm) { cast.farmers[Int(farm)] } else { cast.master }
  expect (client.send(canceling_of(cast.master, plan.id)) succeeds) == model.may_cancel(by, plan)
  if model.may_cancel(by, plan) {
    model.plans[batch].canceled_from = model.today
      + if plan.ticked_on == model.today { 1 } else { 0 }
  }
}

// Ticks the batch's first job of the day, of whatever kind.
fn tick(edit model: Model, cast: Cast, batch: Int) {
  jobs = cast.master.send(Server.work.list(none)).jobs
  first = jobs.first_where(it => it.id.batch_id == model.plans[batch].id) else return
  cast.master.send(Server.work.set_done(first.id, true))
  model.plans[batch].ticked_on = model.today
}

fn expect_agreement(model: Model, cast: Cast) {
  for i, planned in cast.master.send(Server.planning.month(none)).days {
    expect planned.usage.map(it => it.booked) == model.booked(i + 1)
  }

  jobs = cast.master.send(Server.work.list(none)).jobs
  for plan in model.plans {
    expect jobs.filter(it => it.id.batch_id == plan.id).sum(it => it.minutes)
      == plan.need(model.today)[2]
  }

  for farm in Farm.all {
    own = model.plans.filter(plan => plan.farm == farm)
    shown = cast.farmers[Int(farm)].send(Server.batches.list()).batches.sorted_by(it => it.number)
    expect shown.map(it => copy it.id) == own.map(plan => copy plan.id)
    expect shown.map(it => it.stay.ready() - days.of(march(0)))
      == own.map(plan => plan.arrival + plan.drying_days + plan.ripening_days)
  }
}

test "the server agrees with the model after every step" (history: History) with scenarios {
  set_time_limit(5m)
  play(() => {
    var model = Model {}
    (master, entry) = open_cellar(capacity_of(model))
    _ = master.send(Server.recipes.update(entry.id, Edit.of(tomme, model.recipe)))
    cast = Cast { master, farmers: [invited("ann").0, invited("bo").0], recipe_id: entry.id }

    // Few generated steps are bookings, so each history starts with some to work on.
    for step in [Step.book(:ann, 1, 0), :book(:bo, 1, 1)] + history {
      take_step(edit model, cast, step)
      expect_agreement(model, cast)
    }
  })
}
