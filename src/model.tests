// The whole server against a plain model, over generated histories. The model is written from
// NOTES.md. It keeps no totals, and calls none of the code that decides.
import calls { CallError, Edit, Seen }
import server/scenarios { TestClient, kill, start, wait }
import ../share/aging { Method, Recipe, Stage }
import ../share/days
import ../share/limits { Capacity, Minutes, Week }
import ../share/stays { Chore }
import ./batches
import ./cellar
import ./helpers/samples {
  canceling_of, march, march_day, open_cellar, recount, request, set_capacity, tomme,
}
import ./helpers/users { new_farmer }
import ./main { play }
import ./planning
import ./recipes { Entry }
import ./work

// The numbers are small, so that steps often want the same day or the same batch.
type Few = Int where 0 <= it <= 3
type Farm = ann | bo

type Step =
  | book(farm: Farm, extra_wheels: Few, days_ahead: Few)
  | cancel(by: Farm?, batch: Few)  // The master cancels if no farm does.
  | recount(by: Farm?, batch: Few, extra_wheels: Few)
  | tick(batch: Few, seen_extra_wheels: Few?)  // With none, the list is up to date.
  | edit_recipe(drying_days: Few, extra_ripening_days: Few, leeways: (Few, Few))
  | set_shelves(drying: Few, ripening: Few)
  | set_minutes(days_ahead: Few, extra_days: Few, minutes: Few)
  | close_weekday(days_ahead: Few?)  // This opens the other weekdays.
  | remove_special_day(days_ahead: Few)
  | next_day
  | restart

type History = List<Step> where it.size <= 20

// A wheel takes a place, and a minute to turn on each day of drying. It takes 2 to wash on every
// 2nd day of ripening.
fn recipe_of(drying_days: Few, extra_ripening_days: Few, leeways: (Few, Few)) -> Recipe {
  drying = Stage { days: drying_days, turn_every: 1, wash_every: none, leeway: leeways.0 }
  ripening = Stage {
    days: extra_ripening_days + 1,
    turn_every: none,
    wash_every: 2,
    leeway: leeways.1,
  }

  Recipe {
    ..tomme,
    method: Method { drying, ripening, places: 1, turn_seconds: 60, wash_seconds: 120 },
  }
}

// ## The model
// Its days are those of March. An amount is a list of the drying places, the ripening places and
// the minutes.

const horizon = 60  // No history reaches this day.

data Plan {
  id: Text = "",
  farm: Farm,
  wheels: Int,
  arrival: Int,
  ripens_from: Int,
  ready: Int,
  care: Set<(Int, Chore)>,
  canceled_from: Int? = none,
  ticked_on: Int? = none,  // the latest day
}

data Closed { day: Int }

fn Plan.jobs(self, day: Int) -> List<Chore> {
  end = @canceled_from else @ready
  if day == end and @arrival < end { return [:hand_over] }
  if day >= end { return [] }
  Chore.all.filter(chore => match chore {
    :receive => day == @arrival
    :move => day == @ripens_from and day != @arrival
    else => @care.has((day, chore))
  })
}

fn Plan.need(self, day: Int) -> [Int; 3] {
  if day < @arrival or day >= (@canceled_from else @ready) { return [0, 0, 0] }
  if day < @ripens_from {
    return [@wheels, 0, if @care.has((day, :turn)) { @wheels } else { 0 }]
  }

  [0, @wheels, if @care.has((day, :wash)) { 2 * @wheels } else { 0 }]
}

// It starts with Fridays closed, and a day's leeway.
data Model {
  today: Int = 1,
  recipe: Recipe = recipe_of(1, 1, (1, 1)),
  shelves: (Int, Int) = (4, 6),
  closed_weekday: Int? = 4,  // from 0 for Monday
  special_days: Map<Int, Int> = Map(),
  plans: List<Plan> = [],
}

fn Model.minutes(self, day: Int) -> Int {
  @special_days.get(day) else if @closed_weekday == (day - 1) % 7 { 0 } else { 8 }
}

// The nearest open day, going from `due` by `step`.
fn Model.shifted(self, due: Int, step: Int, leeway: Int) -> Int {
  var day = due
  while @minutes(day) == 0 { day += step }
  if (day - due).abs() > leeway { fail Closed { day: due } }
  day
}

fn Model.plan(self, farm: Farm, wheels: Int, arrival: Int) -> Plan {
  if @minutes(arrival) == 0 { fail Closed { day: arrival } }
  (drying, ripening) = (@recipe.method.drying, @recipe.method.ripening)
  var care = Set<(Int, Chore)>()
  for i in 0..drying.days { care.add((@shifted(arrival + i, -1, drying.leeway), :turn)) }
  ripens_from = @shifted(arrival + drying.days, 1, drying.leeway)
  for i in 1..ripening.days by 2 {
    care.add((@shifted(ripens_from + i, -1, ripening.leeway), :wash))
  }

  ready = @shifted(ripens_from + ripening.days, 1, ripening.leeway)
  Plan { farm, wheels, arrival, ripens_from, ready, care }
}

fn Model.booked(self, day: Int) -> List<Int> {
  [0, 1, 2].map(i => @plans.sum(plan => plan.need(day)[i]))
}

fn Model.has_room(self) -> Bool {
  every day in @today..horizon {
    booked = @booked(day)
    booked[0] <= @shelves.0 and booked[1] <= @shelves.1 and booked[2] <= @minutes(day)
  }
}

fn Model.fits(self, farm: Farm, wheels: Int, arrival: Int) -> Bool {
  plan = @plan(farm, wheels, arrival) catch _ { return false }
  Model { ..self, plans: @plans + [plan] }.has_room()
}

fn Model.with_wheels(self, batch: Int, wheels: Int) -> Model {
  var changed = copy self
  changed.plans[batch].wheels = wheels
  changed
}

fn Model.first_closed_job(self) -> Int? {
  List
    .filled_by(horizon - @today, i => @today + i)
    .first_where(day => @minutes(day) == 0 and @plans.any(plan => not plan.jobs(day).is_empty()))
}

fn Model.may_cancel(self, by: Farm?, plan: Plan) -> Bool {
  if plan.canceled_from is not none { return false }
  if by is none { return @today < plan.ready }
  by == plan.farm and @today <= plan.arrival and plan.ticked_on is none
}

fn Model.is_expected(self, plan: Plan) -> Bool {
  plan.canceled_from is none and @today <= plan.arrival and plan.ticked_on is none
}

fn Model.may_recount(self, by: Farm?, plan: Plan) -> Bool {
  @is_expected(plan) and (by is none or by == plan.farm)
}

// ## Taking each step in both

data Cast { master: TestClient, farmers: List<TestClient>, recipe_id: Text }

fn take_step(edit model: Model, cast: Cast, step: Step) {
  match step {
    :book(farm, extra_wheels, days_ahead) => book(edit model, cast, farm, extra_wheels, days_ahead)
    :cancel(by, batch) => if batch < model.plans.size { cancel(edit model, cast, by, batch) }
    :recount(by, batch, extra_wheels) =>
      change_wheels(edit model, cast, by, batch % model.plans.size, extra_wheels)
    :tick(batch, seen) => if batch < model.plans.size { tick(edit model, cast, batch, seen) }
    :edit_recipe(drying_days, extra_ripening_days, leeways) =>
      edit_recipe(edit model, cast, recipe_of(drying_days, extra_ripening_days, leeways))
    :set_shelves(drying, ripening) => {
      changed = Model { ..model, shelves: (2 * drying, 2 * ripening) }
      change(edit model, changed, () => set_capacity(cast.master, capacity_of(changed)))
    }
    :set_minutes(days_ahead, extra_days, minutes) =>
      set_minutes(edit model, cast, model.today + days_ahead, extra_days, 3 * minutes)
    :close_weekday(days_ahead) => {
      changed = Model { ..model, closed_weekday: days_ahead.map(n => (model.today - 1 + n) % 7) }
      change(edit model, changed, () => set_capacity(cast.master, capacity_of(changed)))
    }
    :remove_special_day(days_ahead) => {
      listed = cast.master.send(Server.cellar.settings()).special_days
      special = listed.first_where(it => it.day == march_day(model.today + days_ahead)) else return
      var changed = copy model
      _ = changed.special_days.swap_remove(model.today + days_ahead)
      change(
        edit model,
        changed,
        () => cast.master.send(Server.cellar.remove_special_day(Seen.of(special))),
      )
    }
    :next_day => {
      wait(24h)
      model.today += 1
    }
    :restart => {
      kill()
      start([])
    }
  }
}

// `save` has the server make the change to the capacity that `changed` has.
fn change(edit model: Model, changed: Model, save: fn() fails CallError) {
  if changed.first_closed_job() is some(day) {
    expect save() fails e and e.message.contains("close on {in_words(day)}")
  } else if changed.has_room() {
    save()
    model = changed
  } else {
    expect save() fails e and e.message.contains("already need")
  }
}

fn set_minutes(edit model: Model, cast: Cast, first: Int, extra_days: Few, minutes: Minutes) {
  run = List.filled_by(extra_days + 1, i => first + i)
  setting = Server.cellar.set_special_days(march(first), march(first + extra_days), minutes, "")
  holiday = run.first_where(day => model.special_days.get(day) == 0)
  if run.size >= 2 and minutes > 0 and holiday is some(day) {
    expect cast.master.send(setting) fails e and e.message.starts_with("{in_words(day)} is closed")
    return
  }

  var changed = copy model
  for day in run { changed.special_days[day] = minutes }
  change(edit model, changed, () => cast.master.send(setting))
}

fn in_words(day: Int) -> Text { days.long(march_day(day)) }

fn capacity_of(model: Model) -> Capacity {
  week: Week = List.filled_by(7, i => if model.closed_weekday == i { 0 } else { 8 })
  Capacity { drying: model.shelves.0, ripening: model.shelves.1, week }
}

// One day of ripening has no 2nd day to wash on, so that's refused until the washing is cleared.
fn edit_recipe(edit model: Model, cast: Cast, take edited: Recipe) {
  if edited.method.ripening.days < 2 {
    saving = Server.recipes.update(cast.recipe_id, Edit.of(model.recipe, edited))
    expect cast.master.send(saving) fails e and e.field == "method.ripening.wash_every"
    edited.method.ripening.wash_every = none
  }

  model.recipe =
    cast.master.send(Server.recipes.update(cast.recipe_id, Edit.of(model.recipe, edited)))
}

fn book(edit model: Model, cast: Cast, farm: Farm, extra_wheels: Few, days_ahead: Few) {
  (wheels, arrival) = (extra_wheels + 1, model.today + days_ahead)
  entry = Entry { id: cast.recipe_id, recipe: model.recipe, is_offered: true }
  booking = request(entry, wheels, arrival)
  if model.fits(farm, wheels, arrival) {
    model.plans.push(Plan {
      ..model.plan(farm, wheels, arrival),
      id: cast.farmers[Int(farm)].send(booking),
    })

    return
  }

  // Nothing is booked or set beyond the next 16 days, and from then on every week is the same.
  next = List.filled_by(24, i => arrival + 1 + i).first_where(day => model.fits(farm, wheels, day))
  suggestion = if next is some(day) { "{in_words(day)}." } else { "fits this many wheels." }
  var reason: Text = " enough "
  _ = model.plan(farm, wheels, arrival) catch closed {
    reason = "closed on {in_words(closed.day)}."
  }

  expect cast.farmers[Int(farm)].send(booking) fails e
    and e.message.contains(reason)
    and e.message.ends_with(suggestion)
}

fn cancel(edit model: Model, cast: Cast, by: Farm?, batch: Int) {
  plan = copy model.plans[batch]
  client = if by is some(farm) { cast.farmers[Int(farm)] } else { cast.master }
  expect (client.send(canceling_of(cast.master, plan.id)) succeeds) == model.may_cancel(by, plan)
  if not model.may_cancel(by, plan) { return }
  var day = model.today + if plan.ticked_on == model.today { 1 } else { 0 }
  while plan.arrival < day < plan.ready and model.minutes(day) == 0 { day += 1 }
  model.plans[batch].canceled_from = day
}

fn change_wheels(edit model: Model, cast: Cast, by: Farm?, batch: Int, extra_wheels: Few) {
  plan = copy model.plans[batch]
  client = if by is some(farm) { cast.farmers[Int(farm)] } else { cast.master }
  changing = recount(plan.id, plan.wheels, extra_wheels + 1)
  if not model.may_recount(by, plan) {
    expect client.send(changing) fails e and e.kind is :forbidden | :not_found
  } else if model.with_wheels(batch, extra_wheels + 1).has_room() {
    client.send(changing)
    model.plans[batch].wheels = extra_wheels + 1
  } else {
    most = [1, 2, 3].count(wheels => model.with_wheels(batch, wheels).has_room())
    expect client.send(changing) fails e and e.message.contains("up to {most} wheel")
  }
}

// Ticks the batch's first job of the day, of whatever kind.
fn tick(edit model: Model, cast: Cast, batch: Int, seen_extra_wheels: Few?) {
  jobs = cast.master.send(Server.work.list(none)).jobs
  first = jobs.first_where(it => it.id.batch_id == model.plans[batch].id) else return
  wheels = model.plans[batch].wheels
  seen = if seen_extra_wheels is some(extra) { extra + 1 } else { wheels }
  ticking = Server.work.set_done(first.id, seen, true)
  if seen == wheels {
    cast.master.send(ticking)
    model.plans[batch].ticked_on = model.today
  } else {
    expect cast.master.send(ticking) fails e and e.message.contains("now has {wheels} wheel")
  }
}

fn expect_agreement(model: Model, cast: Cast) {
  expect model.first_closed_job() is none
  for i, planned in cast.master.send(Server.planning.month(none)).days {
    expect planned.usage.map(it => it.booked) == model.booked(i + 1)
    if i + 1 >= model.today { expect planned.usage[2].capacity == model.minutes(i + 1) }
  }

  jobs = cast.master.send(Server.work.list(none)).jobs
  for plan in model.plans {
    listed = jobs.filter(it => it.id.batch_id == plan.id)
    expect listed.map(it => it.id.chore) == plan.jobs(model.today)
    expect listed.sum(it => it.minutes) == plan.need(model.today)[2]
  }

  for farm in Farm.all {
    own = model.plans.filter(plan => plan.farm == farm)
    shown = cast.farmers[Int(farm)].send(Server.batches.list()).batches.sorted_by(it => it.number)
    expect shown.map(it => copy it.id) == own.map(plan => copy plan.id)
    expect shown.map(it => Int(it.stay.wheels)) == own.map(plan => plan.wheels)
    expect shown.map(it => it.stay.ready() - march_day(0)) == own.map(plan => plan.ready)
    expect shown.map(it => it.phase is :expected) == own.map(plan => model.is_expected(plan))
  }
}

test "the server agrees with the model after every step" (history: History) with scenarios {
  set_time_limit(5m)
  play(() => {
    var model = Model {}
    (master, entry) = open_cellar(capacity_of(model))
    _ = master.send(Server.recipes.update(entry.id, Edit.of(tomme, model.recipe)))
    cast = Cast { master, farmers: [new_farmer("ann"), new_farmer("bo")], recipe_id: entry.id }

    // Few generated steps are bookings, so each history starts with some to work on.
    for step in [Step.book(:ann, 1, 0), :book(:bo, 1, 1)] + history {
      take_step(edit model, cast, step)
      expect_agreement(model, cast)
    }
  })
}
