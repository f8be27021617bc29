// A batch's days, a month at a time: its room on each, and the work that's planned or done.
import ../../share/aging { Room }
import ../../share/days { Day }
import ../../share/stays { Chore }
import ../../src/batches { BatchDetail }
import ./batch_parts { ChoreIcon }
import ./month_grid { MonthGrid }

pub view Diary(detail: BatchDetail) {
  live stay = detail.batch.stay
  var month =
    days.month_of(max(detail.batch.stay.arrival, min(detail.today, detail.batch.stay.end())))

  <MonthGrid month={@month} first={@stay.arrival} last={@stay.end()} on.show={@month = value}>
    view cell(day) { <DiaryDay detail={detail} day={day}/> }
  </MonthGrid>
  <p class="legend">
    for room in Room.all key room {
      <span class="tone-{room.name}"><span class="swatch"></span>{room.title}</span>
    }
    for chore in Chore.all key chore { <span><ChoreIcon chore={chore}/>{chore.title}</span> }
    <span><span class="chore done"><ChoreIcon chore={:turn}/></span>"Done"</span>
  </p>
}

view DiaryDay(detail: BatchDetail, day: Day) {
  live room = detail.batch.stay.room_on(day)

  <div
    class="diary-day"
    class.tone-drying={@room == Room.drying}
    class.tone-ripening={@room == Room.ripening}
    aria-current={if day == detail.today { "date" }}
  >
    <small>"{days.to_date(day).day}"</small>
    <span class="chores">
      for chore in detail.batch.stay.chores_on(day) key chore {
        is_done = detail.done.any(it => it.day == day and it.chore == chore)
        <ChoreMark chore={chore} is_done={is_done}/>
      }
    </span>
  </div>
}

view ChoreMark(chore: Chore, is_done: Bool) {
  live label = if is_done { "{chore.title}: done" } else { "{chore.title}" }

  <span class="chore" class.done={is_done} role="img" aria-label={@label} data-tip={@label}>
    <ChoreIcon chore={chore}/>
  </span>
}
