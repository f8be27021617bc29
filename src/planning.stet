// The staff's calendar: how full each day of a month is, and which batches fill it. It plans
// nothing, which is stay_plan.stet's job, but renaming this file would change its query's address.
import time
import server/backend { Now, User }
import ../share/days { Day }
import ../share/loads { Resource }
import ./access
import ./batches { ListedBatch }
import ./cellar_time { today }
import ./closed_days
import ./ledger
import ./roles { Role }
import ./state { State }

// `capacity` is none for a day that has passed, since the cellar may have changed since.
pub data Usage { key resource: Resource, booked: Int, capacity: Int? }

pub data PlannedDay { key day: Day, usage: List<Usage>, is_closed: Bool, special_reason: Text? }

pub data MonthPlan {
  today: Day,
  first_day: Day,
  days: List<PlannedDay>,
  batches: List<ListedBatch>,
}

// The month that `date` is in, or with no date, this one.
export query month(user: User, db: State, now: Now, date: time.Date?) -> MonthPlan {
  claim succeeds == (user.role >= Role.hand.rank())

  access.check_staff(user)
  current = today(now)
  shown = date?.year_month() else days.month_of(current)
  (first, last) = (days.of(shown.first_day()), days.of(shown.last_day()))
  staying = access.batches_staying_until(db, user, first).filter(found => {
    max(first, found.batch.stay.arrival) < min(last + 1, found.batch.stay.end())
  })

  MonthPlan {
    today: current,
    first_day: first,
    days: days.of_month(shown).map(day => planned_day(db, day, current)),
    batches: staying
      .map(found => batches.listed(db, found, current))
      .sorted_by(it => it.stay.arrival),
  }
}

fn planned_day(db: State, day: Day, current_day: Day) -> PlannedDay {
  (booked, capacity) = (ledger.booked_on(db, day), ledger.capacity_on(db, day))
  usage = Resource.all.map(resource => Usage {
    resource,
    booked: booked.amount(resource),
    capacity: if day < current_day { none } else { capacity.amount(resource) },
  })

  PlannedDay {
    day,
    usage,
    is_closed: closed_days.is_known_closed(db, day, current_day),
    special_reason: db.special_days.get(day).map(it => Text(it.reason)),
  }
}
