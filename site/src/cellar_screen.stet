// Where the master sets the shelves and the staff's minutes.
import calls
import editing { Draft }
import widgets/toasts
import ../../share/days { Day }
import ../../share/limits { Capacity }
import ../../src/cellar { ListedDay }
import ./layout { Field, Shell }

view CellarScreen() at "/cellar" in Shell {
  live settings = await Server.cellar.settings()

  <title>"Capacity"</title>
  <header>
    <hgroup>
      <h1>"Capacity"</h1>
      <p>"What the cellar has to give. It can't be cut below what's already promised."</p>
    </hgroup>
  </header>
  <CapacityForm capacity={@settings.capacity}/>
  <section class="editor">
    <hgroup>
      <h2>"Special days"</h2>
      <p>
        "For a holiday, or a day with extra hands. These minutes replace the usual ones, and 0 closes the day."
      </p>
    </hgroup>
    <SpecialDaysForm today={@settings.today}/>
    if @settings.special_days.is_empty() {
      <p class="empty">"Every coming day follows the usual week."</p>
    }
    <ul class="list">
      for special in @settings.special_days {
        <SpecialDayRow special={special} usual={@settings.capacity.usual_minutes(special.day)}/>
      }
    </ul>
  </section>
}

view CapacityForm(capacity: Capacity) {
  var draft = Draft.of(capacity)

  <form
    class="editor"
    edits={edit @draft}
    key={1}
    on.submit={
      await Server.cellar.set_capacity(form)
      toasts.show("The capacity is saved.", kind: :success)
    }
  >
    <fieldset>
      <legend>"Shelf places"</legend>
      <p class="muted">"A place holds one small cheese. A recipe says how many its wheels take."</p>
      <div class="fields">
        <Field label="Drying room" inputmode="numeric" value={edit @draft.drying}/>
        <Field label="Ripening room" inputmode="numeric" value={edit @draft.ripening}/>
      </div>
    </fieldset>
    <fieldset>
      <legend>"Staff minutes for turning and washing"</legend>
      <p class="muted">
        "A day with 0 minutes is closed. New batches are planned around it, within their recipe's leeway. A day can't be closed once a batch has a job on it, so enter closed days early."
      </p>
      <div class="fields week">
        for i, name in days.weekday_names key i {
          <Field label={name} inputmode="numeric" value={edit @draft.week[i]}/>
        }
      </div>
    </fieldset>
    <footer><button class="primary">"Save capacity"</button></footer>
  </form>
}

view SpecialDaysForm(today: Day) {
  <form
    class="editor"
    on.submit={
      await Server.cellar.set_special_days(form)
      form.reset()
    }
  >
    <div class="fields">
      <Field label="First day" name="first" type="date" min="{days.to_date(today)}" required/>
      <Field label="Last day, if several" name="last" type="date"/>
      <Field label="Minutes a day" name="minutes" inputmode="numeric" required/>
      <Field label="Reason" name="reason" placeholder="Optional" autocomplete="off"/>
    </div>
    <footer><button>"Set special days"</button></footer>
  </form>
}

view SpecialDayRow(special: ListedDay, usual: Int) {
  live decision = calls.deciding_on(special)

  <li tabindex="-1">
    <div>{days.long(special.day)}<small>{special.reason}</small></div>
    <span class="number">"{special.minutes} min, instead of {usual}"</span>
    <button
      class="ghost small"
      aria-label="Remove {days.medium(special.day)}"
      on.click={await Server.cellar.remove_special_day(@decision.seen)}
    >
      "Remove"
    </button>
  </li>
}
