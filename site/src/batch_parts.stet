// Pieces that show a batch, on any screen.
import icons { Icon }
import ../../share/days { Day }
import ../../share/stays { Chore, Phase, Stay }

pub fn wheels_of(stay: Stay) -> Text { stay.wheels.with_noun("wheel", "wheels") }

pub view PhaseBadge(phase: Phase) {
  <span class="badge phase phase-{phase.name}">{phase.title}</span>
}

pub view ChoreIcon(chore: Chore) {
  match chore {
    :hand_over => <Icon name={icons.truck}/>
    :move => <Icon name={icons.move_right}/>
    :receive => <Icon name={icons.package_open}/>
    :turn => <Icon name={icons.refresh_cw}/>
    :wash => <Icon name={icons.droplets}/>
  }
}

// The stay as a bar, to scale, in which the days that have passed are filled in. Its dates are
// listed one below another, since side by side they'd seem to mark places on it.
pub view StayBar(stay: Stay, today: Day) {
  live method = stay.recipe.method
  live reached = min(today, stay.end())

  <div class="stay">
    <div class="stay-bar" aria-hidden="true">
      <Stretch
        tone="drying"
        length={stay.ripens_from() - stay.arrival}
        passed={@reached - stay.arrival}
      />
      <Stretch
        tone="ripening"
        length={stay.ready() - stay.ripens_from()}
        passed={@reached - stay.ripens_from()}
      />
    </div>
    <dl class="stay-dates">
      <div class={if @method.drying.days > 0 { "tone-drying" } else { "tone-ripening" }}>
        <dt><span class="swatch"></span>"Arrival"</dt><dd>{days.medium(stay.arrival)}</dd>
      </div>
      if @method.drying.days > 0 and @method.ripening.days > 0 {
        <div class="tone-ripening">
          <dt><span class="swatch"></span>"Ripening"</dt><dd>{days.medium(stay.ripens_from())}</dd>
        </div>
      }
      <div><dt><span class="swatch"></span>"Ready"</dt><dd>{days.medium(stay.ready())}</dd></div>
    </dl>
  </div>
}

view Stretch(tone: Literal, length: Int, passed: Int) {
  if length > 0 {
    <span class="tone-{tone}" style.flex-grow="{length}">
      <span style.width="{passed.clamp(0, length) * 100 / length}%"></span>
    </span>
  }
}
