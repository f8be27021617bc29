// A recipe's method, in words. They leave out any care that never comes due.
import ../../share/aging { Method, Room, Stage }

pub view MethodSummary(method: Method) {
  <dl class="method">
    for room in Room.all.filter(it => method.stage(it).days > 0) key room {
      stage = method.stage(room)
      <div class="tone-{room.name}">
        <dt>"{stage.days.with_noun("day", "days")} in the {room.title.lower_ascii()}"</dt>
        <dd>{care_text(stage)}</dd>
        <dd class="leeway">{leeway_text(stage)}</dd>
      </div>
    }
    <div>
      <dt>"Each wheel"</dt>
      <dd>{wheel_text(method)}</dd>
    </div>
  </dl>
}

fn care_text(stage: Stage) -> Text {
  turn_every = if stage.comes_due(stage.turn_every) { stage.turn_every } else { none }
  wash_every = if stage.comes_due(stage.wash_every) { stage.wash_every } else { none }
  match (turn_every, wash_every) {
    (some(turn), some(wash)) => "Turned {how_often(turn)}, washed {how_often(wash)}"
    (some(turn), none) => "Turned {how_often(turn)}"
    (none, some(wash)) => "Washed {how_often(wash)}"
    (none, none) => "Left to rest"
  }
}

fn leeway_text(stage: Stage) -> Text {
  if stage.leeway == 0 { return "No leeway around closed days" }
  span = stage.leeway.with_noun("day", "days")
  has_care = stage.comes_due(stage.turn_every) or stage.comes_due(stage.wash_every)
  early = if has_care { "care can come up to {span} early, and " } else { "" }
  "Around closed days, {early}the wheels can leave up to {span} late"
}

fn wheel_text(method: Method) -> Text {
  stages = [method.drying, method.ripening]
  var text = method.places.with_noun("shelf place", "shelf places")
  if stages.any(it => it.comes_due(it.turn_every)) { text.add(", {method.turn_seconds} s to turn") }
  if stages.any(it => it.comes_due(it.wash_every)) { text.add(", {method.wash_seconds} s to wash") }
  text
}

fn how_often(interval: Int) -> Text {
  if interval == 1 { "daily" } else { "every {interval} days" }
}
