// A recipe's method, in words.
import ../../share/aging { Method, Room, Stage }

pub view MethodSummary(method: Method) {
  <dl class="method">
    for room in Room.all.filter(it => method.stage(it).days > 0) key room {
      stage = method.stage(room)
      <div class="tone-{room.name}">
        <dt>"{stage.days.with_noun("day", "days")} in the {room.title.lower_ascii()}"</dt>
        <dd>{care_text(stage)}</dd>
      </div>
    }
    <div>
      <dt>"Each wheel"</dt>
      <dd>
        "{method.places.with_noun("shelf place", "shelf places")}, "
        "{method.turn_seconds} s to turn, {method.wash_seconds} s to wash"
      </dd>
    </div>
  </dl>
}

fn care_text(stage: Stage) -> Text {
  match (stage.turn_every, stage.wash_every) {
    (some(turn), some(wash)) => "Turned {how_often(turn)}, washed {how_often(wash)}"
    (some(turn), none) => "Turned {how_often(turn)}"
    (none, some(wash)) => "Washed {how_often(wash)}"
    (none, none) => "Left to rest"
  }
}

fn how_often(interval: Int) -> Text {
  if interval == 1 { "daily" } else { "every {interval} days" }
}
