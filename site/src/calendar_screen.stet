// The staff's calendar. Each day shows how much of its shelves and minutes is booked.
import router
import time
import ../../share/days { Day }
import ../../share/loads { Resource }
import ../../src/planning { PlannedDay, Usage }
import ./layout { Shell }
import ./month_grid { MonthGrid }
import ./timeline { Timeline }

view CalendarScreen(date: time.Date? = none) at "/calendar" in Shell {
  live plan = await Server.planning.month(date)

  <title>"Calendar"</title>
  <header>
    <hgroup>
      <h1>"Calendar"</h1>
      <p>"What's booked, out of what there is. Choose a day to see its work."</p>
    </hgroup>
    <p class="legend">
      for resource in Resource.all key resource {
        <span class="tone-{resource.name}">
          <span class="swatch"></span>
          "{resource.title} ({resource.unit})"
        </span>
      }
      <span class="tight"><span class="figure">"90% or more"</span></span>
    </p>
  </header>
  <div class="calendar">
    <MonthGrid
      month={days.month_of(@plan.first_day)}
      on.show={router.push("/calendar?date={value.first_day()}")}
    >
      view cell(day) {
        if @plan.days.get(day - @plan.first_day) is some(planned) {
          <DayCell planned={planned} today={@plan.today}/>
        }
      }
    </MonthGrid>
  </div>
  <Timeline plan={@plan}/>
}

view DayCell(planned: PlannedDay, today: Day) {
  <a
    class="day"
    class.past={planned.day < today}
    class.closed={planned.is_closed}
    href="/work?date={days.to_date(planned.day)}"
    aria-current={if planned.day == today { "date" }}
    aria-label="{days.long(planned.day)}. {if planned.is_closed { "Closed. " } else { "" }}{planned.usage.map(in_words).join(". ")}"
  >
    <span class="day-title">
      <b>"{days.to_date(planned.day).day}"</b>
      if planned.special_reason is some(reason) {
        <small>
          if reason.is_blank() { "Special day" } else { "{reason}" }
        </small>
      }
    </span>
    for usage in planned.usage { <Meter usage={usage}/> }
    if planned.is_closed { <strong>"Closed"</strong> }
  </a>
}

view Meter(usage: Usage) {
  live percent = percent_full(usage)

  <span class="meter tone-{usage.resource.name}" class.tight={@percent >= 90}>
    <span class="track"><span style.width="{@percent}%"></span></span>
    <span class="figure">
      "{usage.booked}"
      if usage.capacity is some(capacity) { <span>"/{capacity}"</span> }
    </span>
  </span>
}

fn percent_full(usage: Usage) -> Int {
  if usage.capacity is some(capacity) and capacity > 0 { usage.booked * 100 / capacity } else { 0 }
}

fn in_words(usage: Usage) -> Text {
  out_of = usage.capacity.map(capacity => Text(" of {capacity}")) else ""
  "{usage.resource.title}: {usage.booked}{out_of} {usage.resource.unit}"
}
