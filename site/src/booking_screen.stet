// Where a farmer asks for a batch, or the master does for them.
import calls
import router
import time
import widgets/toasts
import ../../share/aging { Note }
import ../../share/days
import ../../share/stays { Wheels }
import ../../src/booking { Desk, Farm }
import ../../src/recipes { Entry }
import ./availability { ArrivalPicker, VerdictPanel }
import ./layout { Field, Shell }
import ./method_view { MethodSummary }

// What's been filled in, which stays when another recipe is chosen.
data Request {
  farm_id: Text = "",
  wheels: Wheels? = none,
  arrival: time.Date? = none,
  note: Text = "",
}

view BookingScreen(edit recipe: Text = "") at "/book" in Shell {
  live desk = await Server.booking.desk()
  live entries = await Server.recipes.list()
  live offered = @entries.filter(entry => entry.is_offered)
  var request = Request {}

  <title>"Book a batch"</title>
  <header>
    <hgroup>
      <h1>"Book a batch"</h1>
      <p>"The shelves and the care are reserved for every day of its stay."</p>
    </hgroup>
  </header>
  <div class="choices" role="group" aria-label="Recipe">
    for entry in @offered {
      <button
        aria-label={entry.recipe.name}
        aria-pressed={entry.id == @recipe}
        on.click={@recipe = entry.id}
      >
        <strong>{entry.recipe.name}</strong>
        <small>{entry.recipe.method.days().with_noun("day", "days")}</small>
      </button>
    }
  </div>
  if @offered.first_where(entry => entry.id == @recipe) is some(entry) {
    <BookingForm key={entry.id} entry={entry} desk={@desk} request={edit @request}/>
  } else if @offered.is_empty() {
    <p class="empty">"The cellar isn't offering any recipes yet."</p>
  } else if @recipe.is_empty() {
    <p class="empty">"Choose a recipe to begin."</p>
  } else {
    <p class="alert warning">"That recipe is no longer offered. Choose another."</p>
  }
}

view BookingForm(entry: Entry, desk: Desk, edit request: Request) {
  live decision = calls.deciding_on(entry)

  fn book(wheels: Wheels, arrival: time.Date, note: Note) {
    for_farm = if desk.farms is none { none } else { some(copy @request.farm_id) }
    id = await Server.booking.book(@decision.seen, wheels, arrival, note, for_farm)
    toasts.show("The batch is confirmed.", kind: :success)
    router.push("/batches/{id}")
  }

  // allow(unchecked-edit): this only adds a batch, and its fields start from nothing that's saved.
  <form class="booking" on.submit={await book(form)}>
    <div class="stack request">
      <MethodSummary method={entry.recipe.method}/>
      if desk.farms is some(farms) {
        <FarmField farms={farms} farm_id={edit @request.farm_id}/>
      }
      <div class="fields">
        <Field label="Wheels" name="wheels" inputmode="numeric" value={edit @request.wheels}/>
        <Field label="Arrival" name="arrival" type="date" value={edit @request.arrival}/>
      </div>
      <div>
        <label>
          "Note for the cellar"
          <textarea name="note" placeholder="Optional" value={edit @request.note}></textarea>
        </label>
      </div>
    </div>
    <ArrivalPicker
      today={desk.today}
      recipe_id={entry.id}
      wheels={@request.wheels}
      arrival={edit @request.arrival}
    />
    <div class="stack">
      if @request.wheels is some(wheels) and @request.arrival is some(arrival) {
        <VerdictPanel
          entry={entry}
          wheels={wheels}
          arrival={arrival}
          today={desk.today}
          on.move={@request.arrival = days.to_date(value)}
          on.shrink={@request.wheels = value}
        />
      }
      <button class="primary">"Book this batch"</button>
    </div>
  </form>
}

view FarmField(farms: List<Farm>, edit farm_id: Text) {
  <div>
    <label>
      "Farm"
      <select name="for_farm" value={edit @farm_id}>
        <option value="">"Choose a farm"</option>
        for farm in farms { <option value={farm.id}>{farm.name}</option> }
      </select>
    </label>
  </div>
}
