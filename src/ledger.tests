import ../share/aging { Method, Recipe, Stage }
import ../share/limits { Capacity }
import ./fitting
import ./helpers/samples { roomy, tomme, tomme_with }
import ./state { SpecialDay }

const monday = 20_878  // 1 March 2027

fn tommes(wheels: Wheels, arrival: Day) -> Stay { Stay { recipe: tomme, wheels, arrival } }

fn cellar_with(capacity: Capacity, booked: [Stay]) -> State {
  var db = State { capacity }
  for stay in booked { reserve(edit db, stay) }
  db
}

test "a batch may fill a room exactly, and not go over by one place" {
  expect first_shortage(cellar_with(Capacity { ..roomy, drying: 20 }, []), tommes(10, monday))
    is none
  expect first_shortage(cellar_with(Capacity { ..roomy, drying: 19 }, []), tommes(10, monday))
    == Shortage { day: monday, resource: :drying }
}

test "a shelf is free again on the morning that a batch leaves it" {
  db = cellar_with(Capacity { ..roomy, ripening: 20 }, [tommes(10, monday)])
  expect first_shortage(db, tommes(10, monday + 5))
    == Shortage { day: monday + 8, resource: :ripening }
  expect fitting.next_arrival(db, tommes(10, monday), monday + 6) == monday + 6
  expect fitting.next_arrival(db, tommes(10, monday), monday + 5) is none
}

test "too few minutes on a stay's very last day are enough to stop it" {
  var db = cellar_with(roomy, [])
  db.special_days.put(monday + 8, SpecialDay { minutes: 19, reason: "" })
  expect first_shortage(db, tommes(10, monday)) == Shortage { day: monday + 8, resource: :labor }
  expect most_wheels(db, tommes(10, monday)) == 9
}

test "the next arrival keeps its work off a day with no staff" {
  // Every arrival from Monday to Wednesday has care on the Sunday, and Thursday's has its move.
  db = cellar_with(Capacity { ..roomy, week: [60, 60, 60, 60, 60, 60, 0] }, [])
  expect fitting.next_arrival(db, tommes(10, monday), monday + 365) is none

  flexible = Stay { ..tommes(10, monday + 5), recipe: tomme_with(1, 1) }
  expect fitting.next_arrival(db, flexible, monday + 365) == monday + 7
}

// ## Against a slow model
// The model keeps no totals. It lives through each batch's days, counting up to its next care.

type Few = Int where 1 <= it <= 5

data SmallStage { days: Few, turn_every: Few?, wash_every: Few? }
data Request { stages: (SmallStage, SmallStage), wheels: Few, places: Few, arrival: Few }

fn Request.stay(self) -> Stay {
  stages = [@stages.0, @stages.1].map(it => Stage {
    days: it.days,
    turn_every: it.turn_every.map(n => n),
    wash_every: it.wash_every.map(n => n),
  })

  method = Method { ..tomme.method, drying: stages[0], ripening: stages[1], places: @places }
  Stay { recipe: Recipe { ..tomme, method }, wheels: @wheels, arrival: monday + @arrival }
}

const small = Capacity { drying: 20, ripening: 30, week: [12, 9, 12, 9, 12, 6, 4] }

fn model_has_room(requests: [Request], last_wheels: Int, last_arrival: Int) -> Bool {
  var shelves = [[0; 60]; 2], minutes = [0; 60]
  for i, request in requests {
    is_last = i == requests.size - 1
    wheels = if is_last { last_wheels } else { Int(request.wheels) }
    var day = if is_last { last_arrival } else { Int(request.arrival) }
    for room, stage in [request.stages.0, request.stages.1] {
      var since_turn = 0, since_wash = 0
      for _ in 0..stage.days {
        shelves[room][day] += wheels * request.places
        (since_turn, since_wash) = (since_turn + 1, since_wash + 1)
        if stage.turn_every is some(n) and n == since_turn {
          minutes[day] += (wheels * 30).ceil_div(60)
          since_turn = 0
        }

        if stage.wash_every is some(n) and n == since_wash {
          minutes[day] += (wheels * 90).ceil_div(60)
          since_wash = 0
        }

        day += 1
      }
    }
  }

  every day in 0..60 {
    shelves[0][day] <= 20 and shelves[1][day] <= 30 and minutes[day] <= small.week[day % 7]
  }
}

test "what fits, the next date and the most wheels agree with the model" (requests: List<Request>) {
  var db = cellar_with(small, []), accepted = List<Request>()
  for request in requests {
    (stay, tried) = (request.stay(), accepted + [request])
    is_accepted = first_shortage(db, stay) is none
    expect is_accepted == model_has_room(tried, request.wheels, request.arrival)
    if is_accepted {
      reserve(edit db, stay)
      accepted.push(request)
      continue
    }

    later = List.filled_by(40, i => i).filter(day => day > request.arrival)
    expect fitting.next_arrival(db, stay, monday + 39)
      == later.first_where(day => model_has_room(tried, request.wheels, day)).map(it => monday + it)
    expect (most_wheels(db, stay) else 0)
      == ([1, 2, 3, 4, 5].last_where(n => model_has_room(tried, n, request.arrival)) else 0)
  }

  expect first_overbooked(db, monday) is none
}
