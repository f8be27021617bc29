// A month's days under their weekdays, with buttons for the months on either side.
import icons { Icon }
import time { YearMonth }
import ../../share/days { Day }

// `first` and `last` are the days that limit how far the buttons go.
pub view MonthGrid(
  month: YearMonth,
  on.show: YearMonth,
  cell: view(Day),
  first: Day? = none,
  last: Day? = none,
) {
  live shown = days.of_month(month)

  <div class="month">
    <div class="month-bar">
      <h2>{days.month_title(month)}</h2>
      <button
        type="button"
        class="ghost icon"
        aria-label="Previous month"
        disabled={first is some(limit) and days.of(month.first_day()) <= limit}
        on.click={on.show(month.plus_months(-1) else month)}
      >
        <Icon name={icons.chevron_left}/>
      </button>
      <button
        type="button"
        class="ghost icon"
        aria-label="Next month"
        disabled={last is some(limit) and days.of(month.last_day()) >= limit}
        on.click={on.show(month.plus_months(1) else month)}
      >
        <Icon name={icons.chevron_right}/>
      </button>
    </div>
    <div class="month-days">
      for i, name in days.weekday_names key i {
        <span class="weekday" aria-hidden="true">{name.first_bytes(3)}</span>
      }
      for day in @shown key day {
        <div style.grid-column="{days.weekday(day) + 1}">cell(day)</div>
      }
    </div>
  </div>
}
