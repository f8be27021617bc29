// One day's work list, to tick off or to print.
import icons { Icon }
import router
import time
import ../../share/aging { Room }
import ../../share/days { Day }
import ../../src/work { Backlog, Job, WorkList }
import ./batch_parts { ChoreIcon }
import ./layout { Shell }

view WorkScreen(date: time.Date? = none) at "/work" in Shell {
  live list = await Server.work.list(date)
  live may_tick = @list.day <= @list.today
  live carrying = @list.jobs.filter(job => not job.id.chore.is_care())

  <title>"Work for {days.medium(@list.day)}"</title>
  <header>
    <hgroup>
      <h1>
        if @list.day == @list.today { "Today's work" } else { "Work list" }
      </h1>
      <p>{days.long(@list.day)}</p>
    </hgroup>
    <DayButtons day={@list.day} today={@list.today}/>
  </header>
  if @list.is_closed { <p class="alert day-off"><strong>"Closed"</strong></p> }
  if not @list.backlog.is_empty() { <BacklogAlert backlog={@list.backlog}/> }
  if @list.jobs.is_empty() {
    <p class="empty">"There's nothing to do on this day."</p>
    return
  }
  <Progress list={@list}/>
  <JobGroup title="In and out" tone="labor" jobs={@carrying} may_tick={@may_tick}/>
  <div class="columns rooms">
    for room in Room.all key room {
      <JobGroup
        title={room.title}
        tone={room.name}
        jobs={@list.jobs.filter(job => job.id.chore.is_care() and job.room == room)}
        may_tick={@may_tick}
      />
    }
  </div>
}

fn address_of(date: time.Date) -> Href { "/work?date={date}" }

view DayButtons(day: Day, today: Day) {
  live date = days.to_date(day)

  <div class="row day-buttons screen-only">
    if @date.plus_days(-1) is some(previous) {
      <a class="button icon" href={address_of(previous)} aria-label="Previous day">
        <Icon name={icons.chevron_left}/>
      </a>
    }
    <a class="button" href="/work" aria-current={if day == today { "date" }}>
      "Today"
    </a>
    if @date.plus_days(1) is some(next) {
      <a class="button icon" href={address_of(next)} aria-label="Next day">
        <Icon name={icons.chevron_right}/>
      </a>
    }
    <input
      type="date"
      aria-label="Go to a date"
      value={@date}
      on.change={router.replace(address_of(value))}
    />
    <button class="ghost wide-only" on.click={Window.print()}>
      <Icon name={icons.printer}/>
      "Print"
    </button>
  </div>
}

view BacklogAlert(backlog: List<Backlog>) {
  <p class="alert warning row backlog screen-only">
    "Not ticked off:"
    for missed in backlog {
      <a href={address_of(days.to_date(missed.day))}>
        "{missed.jobs.with_noun("job", "jobs")} on {days.short(missed.day)}"
      </a>
    }
  </p>
}

view Progress(list: WorkList) {
  live left = list.jobs.filter(job => job.done_by is none)

  <dl class="stats progress">
    <div><dt>"Jobs done"</dt><dd>"{list.jobs.size - @left.size} of {list.jobs.size}"</dd></div>
    <div>
      <dt>"Minutes planned"</dt>
      <dd>
        "{minutes_of(list.jobs)}"
        if list.staff_minutes is some(available) { " of {available}" }
      </dd>
    </div>
    <div><dt>"Minutes to go"</dt><dd>"{minutes_of(@left)}"</dd></div>
  </dl>
}

fn minutes_of(jobs: [Job]) -> Int { jobs.sum(job => job.minutes) }

view JobGroup(title: Str, tone: Literal, jobs: List<Job>, may_tick: Bool) {
  if jobs.is_empty() { return }
  <section class="jobs tone-{tone}">
    <header>
      <h2><span class="swatch"></span>{title}</h2>
      if minutes_of(jobs) > 0 { <span class="muted number">"{minutes_of(jobs)} min"</span> }
    </header>
    <ul class="list">
      for job in jobs key "{job.id.batch_id} {job.id.day} {job.id.chore.name}" {
        <JobRow job={job} may_tick={may_tick}/>
      }
    </ul>
  </section>
}

view JobRow(job: Job, may_tick: Bool) {
  // The box shows what's being saved until the server replies. If it refuses, the box goes back.
  live is_done = Server.work.set_done.pending_for(job.id)?.is_done else (job.done_by is not none)

  <li class="job" class.done={@is_done}>
    <input
      type="checkbox"
      aria-label="{job.id.chore.title} {job.batch} from {job.farm}"
      checked={@is_done}
      disabled={not may_tick}
      on.change={Server.work.set_done(job.id, job.wheels, checked)}
    />
    <div>
      <strong><ChoreIcon chore={job.id.chore}/>{instruction(job)}</strong>
      <small>
        <a href="/batches/{job.id.batch_id}">{job.batch}</a>
        " · {job.farm}"
        if job.done_by is some(name) { " · done by {name}" }
      </small>
      if job.id.chore is :receive and not job.note.is_blank() { <q class="note">{job.note}</q> }
    </div>
    if job.minutes > 0 { <span class="number">"{job.minutes} min"</span> }
  </li>
}

fn instruction(job: Job) -> Text {
  what = "{job.id.chore.title} {job.wheels.with_noun("wheel", "wheels")}"
  if job.id.chore is :receive | :move and job.room is some(room) {
    return "{what} into the {room.title.lower_ascii()}"
  }

  what
}
