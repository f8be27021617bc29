// The daily work lists. They're worked out from the batches, so only the ticks are saved.
import calls
import time
import unicode
import server/backend { Now, Tx, User }
import ../share/aging { Room }
import ../share/days { Day }
import ../share/stays { Chore, Wheels }
import ./access { OpenBatch }
import ./account
import ./cellar_time { today }
import ./closed_days
import ./ledger
import ./roles { Role }
import ./rules
import ./state { State, Tick }

// How many days back today's list looks for work that wasn't ticked.
const days_remembered = 7

pub data JobId { batch_id: Text, day: Day, chore: Chore }

// One chore for one batch. `room` is none for a handover, since the stay is over by then.
pub data Job {
  id: JobId,
  batch: Text,
  farm: Text,
  wheels: Wheels,
  room: Room?,
  minutes: Int,
  note: Text,
  done_by: Text?,
}

pub data Backlog { key day: Day, jobs: Int }

pub data WorkList {
  day: Day,
  today: Day,
  staff_minutes: Int?,  // none for a day that has passed, since the week may have changed since
  is_closed: Bool,
  jobs: List<Job>,
  backlog: List<Backlog>,
}

spec fn is_job(db: State, id: JobId) -> Bool {
  db.batches.row(id.batch_id) is some(stored)
    and rules.opened(stored).stay.has_chore(id.day, id.chore)
}

spec fn wheels_of(db: State, id: JobId) -> Wheels? {
  db.batches.row(id.batch_id).map(stored => rules.opened(stored).stay.wheels)
}

// With no date, it's today's.
export query list(user: User, db: State, now: Now, date: time.Date?) -> WorkList {
  claim succeeds == (user.role >= Role.hand.rank())
  claim if succeeds { result.day == (date?.day_number() else today(now)) }

  // Nothing is on the list that isn't due, and no batch's work is left off it.
  claim if succeeds {
    every job in result.jobs { job.id.day == result.day and is_job(db, job.id) }
  }

  claim if succeeds {
    every id: JobId {
      if id.day == result.day and is_job(db, id) {
        any job in result.jobs { job.id == id }
      }
    }
  }

  access.check_staff(user)
  day = date.map(days.of) else today(now)
  batches = access.batches_staying_until(db, user, day - days_remembered)
  WorkList {
    day,
    today: today(now),
    staff_minutes: if day < today(now) { none } else { ledger.capacity_on(db, day).labor },
    is_closed: closed_days.is_known_closed(db, day, today(now)),
    jobs: jobs_on(db, batches, day),
    backlog: if day == today(now) { backlog_before(db, batches, day) } else { [] },
  }
}

fn jobs_on(db: State, batches: [OpenBatch], day: Day) -> List<Job> {
  claim every job in result {
    job.id.day == day and any found in batches {
      found.id == job.id.batch_id and found.batch.stay.has_chore(day, job.id.chore)
    }
  }

  claim every found in batches, chore: Chore {
    if found.batch.stay.has_chore(day, chore) {
      any job in result { job.id == JobId { batch_id: found.id, day, chore } }
    }
  }

  batches
    .flat_map(found => found.batch.stay.chores_on(day).map(chore => job_for(db, found, day, chore)))
    .sorted_by(job => (Int(job.id.chore), unicode.name_key(job.farm), copy job.id.batch_id))
}

fn job_for(db: State, found: OpenBatch, day: Day, chore: Chore) -> Job {
  stay = found.batch.stay
  Job {
    id: JobId { batch_id: found.id, day, chore },
    batch: stay.title(found.batch.number),
    farm: account.name_of(db, found.farm_id),
    wheels: stay.wheels,
    room: stay.room_on(day),
    minutes: stay.minutes_for(chore),
    note: found.batch.note,
    done_by: tick_for(db, found, day, chore).map(tick => account.name_of(db, tick.user_id)),
  }
}

fn backlog_before(db: State, batches: [OpenBatch], day: Day) -> List<Backlog> {
  var backlog = List<Backlog>()
  for earlier in day - days_remembered..day {
    jobs = jobs_on(db, batches, earlier).count(job => job.done_by is none)
    if jobs > 0 { backlog.push(Backlog { day: earlier, jobs }) }
  }

  backlog
}

pub fn tick_for(db: State, found: OpenBatch, day: Day, chore: Chore) -> Tick? {
  db.ticks.get((found.id, day, chore.name))
}

// If two hands tick the same job, the first keeps the credit.
export mutation set_done(
  user: User,
  edit db: State,
  edit tx: Tx,
  job: JobId,
  seen_wheels: Wheels,
  is_done: Bool,
) {
  // Staff can tick or untick any job whose day has come, however long ago that was. Only a tick
  // needs them to have seen the batch's present number of wheels.
  claim succeeds
    == (user.role >= Role.hand.rank()
      and job.day <= today(old tx.now)
      and is_job(old db, job)
      and (not is_done or wheels_of(old db, job) == seen_wheels))

  // Nobody signs for wheels that they didn't see, on this job or any other.
  claim every id: JobId {
    key = (id.batch_id, id.day, id.chore.name)
    if db.ticks.row(key) is not none and (old db).ticks.row(key) is none {
      wheels_of(db, id) == seen_wheels
    }
  }

  // Only that job's tick changes, and one that was there already is kept as it was.
  claim if succeeds {
    key = (job.batch_id, job.day, job.chore.name)
    ticked = (old db).ticks.row(key) else Tick { user_id: old tx.user_id, at: old tx.now }
    db.ticks.differs_only_at((old db).ticks, key)
      and db.ticks.row(key) == if is_done { some(ticked) } else { none }
  }

  access.check_staff(user)
  found = access.batch(db, user, job.batch_id)
  stay = found.batch.stay
  if not stay.has_chore(job.day, job.chore) {
    fail calls.invalid("That job is no longer on the list.")
  }

  if job.day > today(tx.now) {
    fail calls.invalid("Work can't be ticked off before its day.")
  }

  if is_done and seen_wheels != stay.wheels {
    (title, farm) = (stay.title(found.batch.number), account.name_of(db, found.farm_id))
    wheels = stay.wheels.with_noun("wheel", "wheels")
    fail calls.invalid("{title} from {farm} now has {wheels}, so this wasn't ticked.")
  }

  place = (copy job.batch_id, job.day, Text(job.chore.name))
  if not is_done {
    db.ticks.remove(place)
  } else if not db.ticks.has(place) {
    db.ticks.insert(place, Tick { user_id: tx.user_id, at: tx.now })
  }
}
