// A month in a busy cellar. `busy_cellar` also suits `stet eval`, for looking at the screens.
import calls { Seen }
import server/scenarios { TestClient, wait }
import ../share/aging { Method, Recipe, Stage }
import ../share/days
import ../share/limits { Capacity }
import ./batches
import ./booking
import ./cellar
import ./helpers/samples { march, set_capacity }
import ./helpers/users { new_user, signed_in }
import ./main { play }
import ./planning
import ./recipes
import ./work

pub data Cast { master: TestClient, hand: TestClient, farms: List<TestClient> }

const book: List<Recipe> = [
  Recipe {
    name: "Reblochon",
    description: "Soft, with a saffron rind and a fine white bloom.",
    method: Method {
      drying: Stage { days: 6, turn_every: 1, wash_every: 6 },
      ripening: Stage { days: 18, turn_every: 2, wash_every: 4 },
      places: 1,
      turn_seconds: 12,
      wash_seconds: 40,
    },
  },
  Recipe {
    name: "Tomme de Savoie",
    description: "A gray natural rind, rubbed down once a week.",
    method: Method {
      drying: Stage { days: 4, turn_every: 1, wash_every: none },
      ripening: Stage { days: 56, turn_every: 3, wash_every: 7 },
      places: 2,
      turn_seconds: 20,
      wash_seconds: 60,
    },
  },
  Recipe {
    name: "Abondance",
    description: "Pressed and half cooked, and smeared with morge on spruce boards.",
    method: Method {
      drying: Stage { days: 2, turn_every: 1, wash_every: none },
      ripening: Stage { days: 100, turn_every: 2, wash_every: 2 },
      places: 6,
      turn_seconds: 45,
      wash_seconds: 120,
    },
  },
]

// Three farms ask for a batch on most days of March, and some are refused. It ends on the 12th.
pub fn busy_cellar() -> Cast {
  (master, (hand, _)) = (signed_in("admin"), new_user("helene", :hand, full_name: "Hélène Perrin"))
  set_capacity(master, Capacity {
    drying: 240,
    ripening: 1_200,
    week: [300, 300, 300, 300, 300, 270, 240],
  })

  master.send(Server.cellar.set_special_days(march(29), none, 200, "Easter Monday"))
  for recipe in book { _ = master.send(Server.recipes.add(recipe)) }

  names = ["Ferme des Aravis", "GAEC Le Chalet Neuf", "Bergerie du Col"]
  farms = List.filled_by(3, i => new_user("farm{i}", full_name: names[i]).0)
  entries = master.send(Server.recipes.list())
  for day in 1..=26 {
    if day % 4 == 0 { continue }
    entry = entries[(day + day / 3) % 3]
    wheels = (60 + day * 17 % 50) / entry.recipe.method.places
    note = if day % 2 == 1 { "Evening milk, salted yesterday." } else { "" }
    _ = farms[day % 3].post_call(
      Server.booking.book(Seen.of(entry), wheels, march(day), note, none)
    )
  }

  for _ in 1..12 {
    for job in hand.send(Server.work.list(none)).jobs {
      hand.send(Server.work.set_done(job.id, job.wheels, true))
    }

    wait(24h)
  }

  Cast { master, hand, farms }
}

test "the work lists, the calendar and the farms' batches agree on every day" with scenarios {
  set_time_limit(120s)
  play(() => {
    cast = busy_cellar()
    owned = cast.farms.flat_map(farm => farm.send(Server.batches.list()).batches)
    expect 10 < owned.size < 20  // Twenty were asked for.
    expect owned.size == cast.hand.send(Server.batches.list()).batches.size

    for planned in cast.hand.send(Server.planning.month(none)).days {
      jobs = cast.hand.send(Server.work.list(days.to_date(planned.day))).jobs
      places =
        owned.filter(it => it.stay.room_on(planned.day) is not none).sum(it => it.stay.places())
      expect planned.usage[0].booked + planned.usage[1].booked == places
      expect planned.usage[2].booked == jobs.sum(job => job.minutes)
      expect planned.usage.all(it => it.booked <= (it.capacity else it.booked))
    }
  })
}
