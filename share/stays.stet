// A batch's stay: where its wheels are on each day, and what they need there. The bookings, the
// work lists and the page's drawings all come from this.
import time
import ./aging { Leeway, Recipe, Room }
import ./days { Day }
import ./loads { Load }

pub type Wheels = Int where 1 <= it <= 10_000, "Enter from 1 to 10,000 wheels."

// How a stay's jobs were shifted to keep them off closed days. A wait is how many days the wheels
// stay on in a room, after the recipe's days there.
pub data Shifts {
  drying_wait: Leeway = 0,
  ripening_wait: Leeway = 0,
  early_care: Map<Day, Day> = Map(),  // from the day that it's due to the day that it's given
}

// A stay that's been canceled needs nothing on the day `canceled_from`, or after it.
pub data Stay {
  recipe: Recipe,
  wheels: Wheels,
  arrival: time.DayNumber,
  canceled_from: Day? = none,
  shifts: Shifts = Shifts {},
}

// In the order that they're done on one day, so that a shelf is cleared before it's needed.
pub table Chore | title: Str {
  hand_over     | "Hand over"
  move          | "Move"
  receive       | "Receive"
  turn          | "Turn"
  wash          | "Wash"
}

pub fn Chore.is_care(self) -> Bool { self is :turn | :wash }

// A batch's status, in the order that the staff's list has them. It depends on ticks as well as on
// the stay, so the server works it out, in batches.phase_of.
pub table Phase | title: Str {
  cut_short     | "Cut short"
  ready         | "Ready"
  drying        | "Drying"
  ripening      | "Ripening"
  expected      | "Expected"
  collected     | "Collected"
  canceled      | "Canceled"
}

pub fn Phase.is_over(self) -> Bool { self is :collected | :canceled }

// The first day that isn't spent drying.
pub fn Stay.ripens_from(self) -> Day { @arrival + @recipe.method.drying.days + @shifts.drying_wait }

// The day of the handover, unless it's canceled.
pub fn Stay.ready(self) -> Day {
  @ripens_from() + @recipe.method.ripening.days + @shifts.ripening_wait
}

pub fn Stay.first_day_in(self, room: Room) -> Day {
  if room is :drying { @arrival } else { @ripens_from() }
}

// The morning on which the wheels leave. It's the arrival day if they never come.
pub fn Stay.end(self) -> Day {
  canceled_from = @canceled_from else return @ready()
  max(@arrival, min(canceled_from, @ready()))
}

// It was canceled after its wheels came in. That stays true once they've been collected.
pub fn Stay.is_cut_short(self) -> Bool { @canceled_from is not none and @end() > @arrival }

// What a batch is called on every screen, such as "Tomme #1".
pub fn Stay.title(self, batch_number: Int) -> Text { "{@recipe.name} #{batch_number}" }

pub fn Stay.places(self) -> Int { @wheels * @recipe.method.places }

pub fn Stay.room_on(self, day: Day) -> Room? {
  if day < @arrival or day >= @end() { return none }
  if day < @ripens_from() { :drying } else { :ripening }
}

pub fn Stay.has_chore(self, day: Day, chore: Chore) -> Bool {
  match chore {
    :receive => day == @arrival and day < @end()
    :move => day == @ripens_from() and @arrival < day < @end()
    :turn | :wash => @room_on(day) is some(room) and @is_given(room, day, chore)
    :hand_over => day == @end() and @arrival < day
  }
}

// Care that's given every 3 days is due on the 3rd day in a room, then on the 6th, and so on. None
// comes due while the wheels wait to leave.
pub fn Stay.is_due(self, room: Room, day: Day, chore: Chore) -> Bool {
  stage = @recipe.method.stage(room)
  interval = if chore is :turn { stage.turn_every } else { stage.wash_every }
  first = @first_day_in(room)
  first <= day < first + stage.days and interval is some(n) and (day - first + 1) % n == 0
}

// The day on which the care that's due on `due` is given.
pub fn Stay.care_day(self, due: Day) -> Day { @shifts.early_care.get(due) else due }

// It's one job, however many days' care has landed on this one.
fn Stay.is_given(self, room: Room, day: Day, chore: Chore) -> Bool {
  any due in day..=day + @recipe.method.stage(room).leeway {
    @is_due(room, due, chore) and @care_day(due) == day
  }
}

pub fn Stay.has_job(self, day: Day) -> Bool {
  claim result == any chore: Chore { @has_chore(day, chore) }

  Chore.all.any(chore => @has_chore(day, chore))
}

pub fn Stay.chores_on(self, day: Day) -> List<Chore> {
  claim every chore: Chore { result.has(chore) == @has_chore(day, chore) }

  Chore.all.filter(chore => @has_chore(day, chore))
}

// How long a chore takes for all of the wheels, rounded up.
pub fn Stay.minutes_for(self, chore: Chore) -> Int {
  match chore {
    :turn => (@wheels * @recipe.method.turn_seconds + 59) / 60
    :wash => (@wheels * @recipe.method.wash_seconds + 59) / 60
    else => 0
  }
}

pub fn Stay.need_on(self, day: Day) -> Load {
  claim never panics
  claim terminates

  room = @room_on(day) else return Load {}
  turning = if @has_chore(day, :turn) { @minutes_for(:turn) } else { 0 }
  washing = if @has_chore(day, :wash) { @minutes_for(:wash) } else { 0 }
  match room {
    :drying => Load { drying: @places(), labor: turning + washing }
    :ripening => Load { ripening: @places(), labor: turning + washing }
  }
}

// No job is shifted by more than its room's leeway, and none into a room that it isn't for.
pub spec fn is_within_leeway(stay: Stay) -> Bool {
  opaque

  every room: Room {
    (stage, first) = (stay.recipe.method.stage(room), stay.first_day_in(room))
    wait = if room is :drying { stay.shifts.drying_wait } else { stay.shifts.ripening_wait }
    wait <= stage.leeway and (stage.days > 0 or wait == 0) and every due: Day {
      if first <= due < first + stage.days {
        max(first, due - stage.leeway) <= stay.care_day(due) <= due
      }
    }
  }
}

// "Every 3 days" means on the 3rd, 6th and 9th day in a room, and each room has its own count.
pub spec fn recipe_calls_for(stay: Stay, day: Day, chore: Chore) -> Bool {
  method = stay.recipe.method
  days_drying = method.drying.days + stay.shifts.drying_wait
  is_drying = day - stay.arrival < days_drying
  stage = if is_drying { method.drying } else { method.ripening }
  day_in_room = day - stay.arrival + 1 - if is_drying { 0 } else { days_drying }
  1 <= day_in_room <= stage.days and match chore {
    :turn => stage.turn_every is some(n) and day_in_room % n == 0
    :wash => stage.wash_every is some(n) and day_in_room % n == 0
    else => false
  }
}

// Care is a job on just the days that the recipe calls for it, or that those were shifted to.
pub proof fn care_follows_the_recipe(stay: Stay, day: Day, chore: Chore) {
  require stay.canceled_from is none and is_within_leeway(stay) and chore.is_care()

  claim stay.has_chore(day, chore) == any due: Day {
    recipe_calls_for(stay, due, chore) and stay.care_day(due) == day
  }
}

// However a stay is shifted, its wheels get their days in each room, and at most its leeway more.
// Each turning and washing is given there, on its day or within the leeway before it.
pub proof fn wheels_get_their_days_and_care(stay: Stay, room: Room, due: Day, chore: Chore) {
  require stay.canceled_from is none and is_within_leeway(stay)

  spec stage = stay.recipe.method.stage(room)
  spec day_in_room = due - stay.first_day_in(room) + 1
  claim if 1 <= day_in_room <= stage.days { stay.room_on(due) == room }
  claim if stay.room_on(due) == room { 1 <= day_in_room <= stage.days + stage.leeway }
  claim if stay.room_on(due) == room and recipe_calls_for(stay, due, chore) {
    day = stay.care_day(due)
    due - stage.leeway <= day <= due and stay.room_on(day) == room and stay.has_chore(day, chore)
  }
}

// Care that's said to come due in a room is a job there on some day, and no other care is.
pub proof fn due_care_is_given(stay: Stay, room: Room, chore: Chore) {
  require stay.canceled_from is none and is_within_leeway(stay) and chore.is_care()

  spec stage = stay.recipe.method.stage(room)
  spec interval = if chore is :turn { stage.turn_every } else { stage.wash_every }
  claim stage.comes_due(interval)
    == any day: Day { stay.room_on(day) == room and stay.has_chore(day, chore) }

  if interval is some(n) and n <= stage.days {
    spec first_given = stay.care_day(stay.first_day_in(room) + n - 1)
    prove stay.room_on(first_given) == room and stay.has_chore(first_given, chore)
  }
}

// Wheels never come in, change rooms or leave without a job on that day's list to say so.
pub proof fn every_move_is_a_chore(stay: Stay, day: time.DayNumber) {
  spec was = stay.room_on(day - 1)
  spec now = stay.room_on(day)

  claim stay.has_chore(day, :receive) == (was is none and now is not none)
  claim stay.has_chore(day, :move) == (was is some(:drying) and now is some(:ripening))
  claim stay.has_chore(day, :hand_over) == (was is not none and now is none)
}

// Canceling leaves the days before it as they were, and nothing is needed from then on.
pub proof fn canceling_leaves_the_past(stay: Stay, canceled_from: Day, day: Day, chore: Chore) {
  require stay.canceled_from is none

  spec canceled = Stay { ..stay, canceled_from }
  claim canceled.need_on(day) == if day < canceled_from { stay.need_on(day) } else { Load {} }
  claim if day < canceled_from { canceled.has_chore(day, chore) == stay.has_chore(day, chore) }
}

// Changing the wheels moves no job and no day in a room, and fewer never need more of anything.
pub proof fn recounting_keeps_the_days(stay: Stay, wheels: Wheels, day: Day, chore: Chore) {
  spec changed = Stay { ..stay, wheels }
  claim changed.room_on(day) == stay.room_on(day)
  claim changed.has_chore(day, chore) == stay.has_chore(day, chore)
  claim if wheels <= stay.wheels { changed.need_on(day).is_within(stay.need_on(day)) }
}

// A farmer's wheels are never left without a shelf, or without the time to care for them.
pub proof fn wheels_are_provided_for(stay: Stay, day: Day) {
  require stay.canceled_from is none

  spec method = stay.recipe.method
  spec need = stay.need_on(day)
  spec age = day - stay.arrival
  spec days_drying = method.drying.days + stay.shifts.drying_wait
  spec days_ripening = method.ripening.days + stay.shifts.ripening_wait
  spec places = stay.wheels * method.places
  spec turning = if stay.has_chore(day, :turn) { stay.wheels * method.turn_seconds } else { 0 }
  spec washing = if stay.has_chore(day, :wash) { stay.wheels * method.wash_seconds } else { 0 }

  claim need.drying == if 0 <= age < days_drying { places } else { 0 }
  claim need.ripening == if 0 <= age - days_drying < days_ripening { places } else { 0 }
  claim turning + washing <= need.labor * 60 < turning + washing + 120
}
