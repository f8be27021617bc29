// The cellars that the tests use, and the calls that they make.
// A scene starts on Monday 1 March 2027.
import calls { Edit, ExportCall, Seen }
import time
import server/scenarios { TestClient }
import ../../share/aging { Leeway, Method, Recipe, Stage }
import ../../share/days { Day }
import ../../share/limits { Capacity }
import ../../share/loads { Resource }
import ../../share/stays { Chore, Wheels }
import ../batches
import ../booking
import ../canceling
import ../cellar
import ../main { play }
import ../planning
import ../recipes { Entry }
import ../recounting { Count }
import ../work { JobId }
import ./users { new_farmer, signed_in }

// Ten wheels of this take 20 places, and these minutes on each day of their stay:
//
//     room      drying      ripening
//     day       1   2   3   1   2   3   4   5   6
//     turning   5   5   5       5       5       5
//     washing                       15          15
pub const tomme = Recipe {
  name: "Tomme",
  description: "A gray rind.",
  method: Method {
    drying: Stage { days: 3, turn_every: 1, wash_every: none },
    ripening: Stage { days: 6, turn_every: 2, wash_every: 3 },
    places: 2,
    turn_seconds: 30,
    wash_seconds: 90,
  },
}

pub const roomy = Capacity { drying: 1_000, ripening: 1_000, week: List.filled(7, 600) }

// The first can ripen just ten tommes at a time, and the second can also dry just ten.
pub const tight_ripening = Capacity { ..roomy, ripening: 20 }
pub const tight_rooms = Capacity { ..tight_ripening, drying: 20 }

// With these two, work can be kept off Sundays.
pub const six_days = Capacity { ..roomy, week: [600, 600, 600, 600, 600, 600, 0] }

pub fn tomme_with(drying_leeway: Leeway, ripening_leeway: Leeway) -> Recipe {
  var recipe = copy tomme
  recipe.method.drying.leeway = drying_leeway
  recipe.method.ripening.leeway = ripening_leeway
  recipe
}

// It carries on into other months, so `march(0)` is the day before a scene starts.
pub fn march(day: Int) -> time.Date {
  time.Date { year: 2027, month: 3, day: 1 }.plus_days(day - 1) else panic("too far off")
}

pub fn march_day(day: Int) -> Day { days.of(march(day)) }

pub fn set_capacity(master: TestClient, capacity: Capacity) {
  current = master.send(Server.cellar.settings()).capacity
  _ = master.send(Server.cellar.set_capacity(Edit.of(current, capacity)))
}

// Returns the master of a cellar that offers the tomme, and that recipe's entry.
pub fn open_cellar(capacity: Capacity) -> (TestClient, Entry) {
  master = signed_in("admin")
  set_capacity(master, capacity)
  id = master.send(Server.recipes.add(tomme))
  (master, Entry { id, recipe: tomme, is_offered: true })
}

pub fn request(entry: Entry, wheels: Wheels, day_of_march: Int) -> ExportCall<Text> {
  Server.booking.book(Seen.of(entry), wheels, march(day_of_march), "", none)
}

// The same, as the master sends it.
pub fn request_for(
  farm_id: Text,
  entry: Entry,
  wheels: Wheels,
  day_of_march: Int,
) -> ExportCall<Text> {
  Server.booking.book(Seen.of(entry), wheels, march(day_of_march), "", farm_id)
}

// The call that cancels a batch, as `reader` sees it now.
pub fn canceling_of(reader: TestClient, batch_id: Text) -> ExportCall<()> {
  Server.canceling.cancel(Seen.of(reader.send(Server.batches.detail(batch_id)).batch))
}

// The call that changes a batch's wheels, from someone who saw that it had `seen`.
pub fn recount(batch_id: Str, seen: Wheels, wheels: Wheels) -> ExportCall<()> {
  Server.recounting.change_wheels(Seen.of(Count { batch_id, wheels: seen }), wheels)
}

// The call that ticks or unticks a job, from a list that has that many wheels.
pub fn tick(
  batch_id: Str,
  day_of_march: Int,
  chore: Chore,
  wheels: Wheels = 10,
  is_done: Bool = true,
) -> ExportCall<()> {
  Server.work.set_done(JobId { batch_id, day: march_day(day_of_march), chore }, wheels, is_done)
}

// The days of March on which a batch has each kind of job, as the work lists have them.
pub fn jobs_of(staff: TestClient, batch_id: Str) -> Text {
  jobs = List
    .filled_by(31, i => i + 1)
    .flat_map(day => staff.send(Server.work.list(march(day))).jobs)
    .filter(it => it.id.batch_id == batch_id)

  var kinds = List<Text>()
  for chore in [Chore.receive, :turn, :move, :wash, :hand_over] {
    dates = jobs.filter(it => it.id.chore == chore).map(it => Text("{days.to_date(it.id.day).day}"))
    if not dates.is_empty() { kinds.push("{chore.name} {dates.join(" ")}") }
  }

  kinds.join(", ")
}

// The days of March whose work lists have any washing.
pub fn washing_days(staff: TestClient) -> List<Int> {
  List
    .filled_by(31, i => i + 1)
    .filter(day => staff.send(Server.work.list(march(day))).jobs.any(it => it.id.chore is :wash))
}

// What the calendar has booked on each of the first 15 days of March.
pub fn booked_in_march(staff: TestClient, resource: Resource) -> List<Int> {
  staff.send(Server.planning.month(march(1))).days[..15].map(it => it.usage[Int(resource)].booked)
}

// The same as `open_cellar`, but it's closed on Sundays, and its tomme has a day's leeway in each
// room.
pub fn open_six_days() -> (TestClient, Entry) {
  (master, entry) = open_cellar(six_days)
  (master, with_leeway(master, entry, 1, 1))
}

// Plays a scene in that cellar, where Ann has booked ten tommes for Thursday the 4th. It's given
// the master, the tomme's entry, Ann, and her batch's id.
pub fn play_with_batch(scene: fn(TestClient, Entry, TestClient, Text)) {
  play(() => {
    ((master, entry), ann) = (open_six_days(), new_farmer("ann"))
    id = ann.send(Server.booking.book(Seen.of(entry), 10, march(4), "Raw milk", none))
    scene(master, entry, ann, id)
  })
}

// Edits the tomme's leeways, and returns its new entry.
pub fn with_leeway(master: TestClient, entry: Entry, drying: Leeway, ripening: Leeway) -> Entry {
  editing = Edit.of(entry.recipe, tomme_with(drying, ripening))
  Entry { ..entry, recipe: master.send(Server.recipes.update(entry.id, editing)) }
}

// ## Refusals that several features' tests expect

pub const needs_a_letter = "Put at least one letter or digit in the name."

pub fn cannot_close(date: Str) -> Text {
  "The cellar can't close on {date} March 2027, since accepted batches have work on it."
}
