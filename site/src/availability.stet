// What the booking form says about room, before anything is booked. It follows other farms'
// bookings as they're made, but only the booking itself decides.
import time
import ../../share/days { Day }
import ../../share/offers { Offer, booking_window }
import ../../share/stays { Wheels }
import ../../src/booking
import ../../src/recipes { Entry }
import ./batch_parts { StayBar }
import ./month_grid { MonthGrid }

// A month, with the days marked on which the batch could arrive.
pub view ArrivalPicker(today: Day, recipe_id: Text, wheels: Wheels?, edit arrival: time.Date?) {
  var month = days.month_of(today)
  live fitting = Server.booking.fitting_days(recipe_id, wheels, @month.first_day())
  live last = today + booking_window

  task follow_arrival {
    restart on @arrival

    if @arrival is some(date) and today <= days.of(date) <= @last { @month = date.year_month() }
  }

  <div class="card stack picker">
    <MonthGrid month={@month} first={today} last={@last} on.show={@month = value}>
      view cell(day) {
        is_in_window = today <= day <= @last
        fits = @fitting?.days.map(it => it.has(day))
        is_closed = @fitting?.closed.has(day) == true
        is_full = is_in_window and fits == false and not is_closed
        remark = if is_closed { ", closed" } else if is_full { ", no room" } else { "" }
        <button
          type="button"
          class="plain"
          class.fits={is_in_window and fits == true}
          class.full={is_full}
          class.closed={is_closed}
          aria-label="{days.long(day)}{remark}"
          aria-pressed={@arrival == days.to_date(day)}
          disabled={not is_in_window}
          on.click={@arrival = days.to_date(day)}
        >
          "{days.to_date(day).day}"
        </button>
      }
    </MonthGrid>
    <p class="legend">
      if wheels is none {
        <span>"Enter a number of wheels to see which dates fit."</span>
      } else {
        <span class="tone-ripening"><span class="swatch"></span>"Fits"</span>
        <s>"No room"</s>
      }
      <span><span class="swatch hatched"></span>"Closed"</span>
    </p>
  </div>
}

pub view VerdictPanel(
  entry: Entry,
  wheels: Wheels,
  arrival: time.Date,
  today: Day,
  on.move: Day,
  on.shrink: Wheels,
) {
  live verdict = Server.booking.check_room(entry.id, wheels, arrival)

  <div role="status">
    match @verdict {
      none => <p class="verdict muted">"Checking…"</p>
      some(:unavailable(reason)) => <p class="verdict bad">{reason}</p>
      some(:fits(stay)) => <div class="verdict good">
        <strong>"There's room on every day of the stay."</strong>
        <StayBar stay={stay} today={today}/>
      </div>
      some(:refused(offer)) => <OfferPanel
        offer={offer}
        on.move={on.move(value)}
        on.shrink={on.shrink(value)}
      />
    }
  </div>
}

view OfferPanel(offer: Offer, on.move: Day, on.shrink: Wheels) {
  <div class="verdict bad">
    <strong>{offer.reason()}</strong>
    <p>{offer.suggestion()}</p>
    <div class="row">
      if offer.next_arrival is some(day) {
        <button type="button" on.click={on.move(day)}>"Arrive on {days.short(day)} instead"</button>
      }
      if offer.most_wheels is some(count) {
        <button type="button" on.click={on.shrink(count)}>
          "Keep the date, with {count.with_noun("wheel", "wheels")}"
        </button>
      }
    </div>
  </div>
}
