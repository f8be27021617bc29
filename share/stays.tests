import ./aging { Method, Stage }

const tomme = Method {
  drying: Stage { days: 3, turn_every: 1, wash_every: none },
  ripening: Stage { days: 6, turn_every: 2, wash_every: 3 },
  places: 2,
  turn_seconds: 30,
  wash_seconds: 90,
}

// It arrives on day 100.
fn stay_of(wheels: Wheels, method: Method) -> Stay {
  Stay { recipe: Recipe { name: "Tomme", description: "", method }, wheels, arrival: 100 }
}

// From the day before it arrives to the day after the tomme is ready.
fn diary(stay: Stay) -> List<Text> {
  List.filled_by(12, i => stay.chores_on(99 + i).map(chore => Text(chore.name)).join("+"))
}

test "a stay needs a shelf in one room on each of its days, and minutes on some" {
  needs = List.filled_by(11, i => stay_of(10, tomme).need_on(99 + i))
  expect needs.map(it => it.drying) == [0, 20, 20, 20, 0, 0, 0, 0, 0, 0, 0]
  expect needs.map(it => it.ripening) == [0, 0, 0, 0, 20, 20, 20, 20, 20, 20, 0]
  expect needs.map(it => it.labor) == [0, 5, 5, 5, 0, 5, 15, 5, 0, 20, 0]
}

test "the count of days starts again in the ripening room" {
  expect diary(stay_of(10, tomme)).join(",")
    == ",receive+turn,turn,turn,move,turn,wash,turn,,turn+wash,hand_over,"
}

test "turning and washing are each rounded up" {
  expect stay_of(1, tomme).need_on(108).labor == 1 + 2
}

test "wheels that skip a room aren't moved" {
  skipped = Stage { days: 0, turn_every: 1, wash_every: 1 }
  expect diary(stay_of(1, Method { ..tomme, drying: skipped })).join(",")
    == ",receive,turn,wash,turn,,turn+wash,hand_over,,,,"
  expect diary(stay_of(1, Method { ..tomme, ripening: skipped })).join(",")
    == ",receive+turn,turn,turn,hand_over,,,,,,,"
}

test "a stay that's cut short ends with a handover, unless it never began" {
  expect diary(Stay { ..stay_of(1, tomme), canceled_from: 103 }).join(",")
    == ",receive+turn,turn,turn,hand_over,,,,,,,"
  expect diary(Stay { ..stay_of(1, tomme), canceled_from: each(90, 100) }).join("") == ""
}

test "the minutes reserved are those of the day's chores" (method: Method, wheels: Wheels) {
  stay = stay_of(wheels, method)
  for day in 99..=stay.ready() {
    expect stay.need_on(day).labor == stay.chores_on(day).sum(chore => stay.minutes_for(chore))
  }
}
