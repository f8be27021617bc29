// The cellar is in France, so its day turns at midnight there, wherever the server or a user is.
import tzdata
import ../share/days { Day }

pub fn today(now: Moment) -> Day {
  paris = tzdata.load("Europe/Paris") else panic("tzdata has every zone")
  days.of(paris.to_local(now).date)
}
