// The batches that are in the cellar during a month, each as a bar across its days.
import ../../share/aging { Room }
import ../../share/days { Day }
import ../../src/batches { ListedBatch }
import ../../src/planning { MonthPlan }
import ./batch_parts { wheels_of }

pub view Timeline(plan: MonthPlan) {
  live shown = plan.days.map(planned => planned.day)

  <section>
    <h2>"Batches in the cellar"</h2>
    if plan.batches.is_empty() {
      <p class="empty">"No batch is in the cellar during this month."</p>
    } else {
      <div class="timeline">
        <div class="lane" aria-hidden="true">
          <span></span>
          <div class="lane-days">
            for day in @shown key day {
              <small class.today={day == plan.today}>"{days.to_date(day).day}"</small>
            }
          </div>
        </div>
        for batch in plan.batches {
          <Lane batch={batch} shown={@shown} today={plan.today}/>
        }
      </div>
    }
  </section>
}

view Lane(batch: ListedBatch, shown: List<Day>, today: Day) {
  <a class="lane" href="/batches/{batch.id}">
    <span class="lane-name">
      {batch.stay.title(batch.number)}
      <small>"{batch.farm} · {wheels_of(batch.stay)}"</small>
    </span>
    <span class="lane-days" aria-hidden="true">
      for day in shown key day {
        room = batch.stay.room_on(day)
        <span
          class.tone-drying={room == Room.drying}
          class.tone-ripening={room == Room.ripening}
          class.today={day == today}
        ></span>
      }
    </span>
  </a>
}
