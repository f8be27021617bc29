import ../../share/aging { Recipe }
import ../../share/stays { Chore, Stay }

// Whether a batch has that job on any of its days in the room.
fn is_given(method: Method, room: Room, chore: Chore) -> Bool {
  stay = Stay { recipe: Recipe { name: "Tomme", description: "", method }, wheels: 1, arrival: 0 }
  any day in 0..stay.ready() { stay.room_on(day) == room and stay.has_chore(day, chore) }
}

test "a room is described with just the care that its work lists have" (
  method: Method,
  room: Room,
) {
  words = care_text(method.stage(room)).lower_ascii()
  expect words.contains("turned") == is_given(method, room, :turn)
  expect words.contains("washed") == is_given(method, room, :wash)
}

test "a wheel's seconds are given just for the care that it gets" (method: Method) {
  words = wheel_text(method)
  expect words.contains("to turn") == Room.all.any(room => is_given(method, room, :turn))
  expect words.contains("to wash") == Room.all.any(room => is_given(method, room, :wash))
}

test "a room's leeway is only said to bring care forward if there's some there" (
  method: Method,
  room: Room,
) {
  stage = method.stage(room)
  has_care = is_given(method, room, :turn) or is_given(method, room, :wash)
  expect leeway_text(stage).contains("early") == (stage.leeway > 0 and has_care)
  expect leeway_text(stage).contains("late") == (stage.leeway > 0)
}
