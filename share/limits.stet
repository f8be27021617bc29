// What the cellar has to give.
import json { Json }
import ./days { Day }

pub type Shelves = Int where 0 <= it <= 1_000_000, "Enter from 0 to 1,000,000 places."
pub type Minutes = Int where 0 <= it <= 100_000, "Enter from 0 to 100,000 minutes."

// The staff's minutes on each day of the week, from Monday.
pub type Week = List<Minutes> where it.size == 7

pub data Capacity { drying: Shelves, ripening: Shelves, week: Week }

pub Capacity is Json  // All of it is meant for the master's form.

pub const no_capacity = Capacity { drying: 0, ripening: 0, week: [0, 0, 0, 0, 0, 0, 0] }

pub fn Capacity.usual_minutes(self, day: Day) -> Minutes { @week[days.weekday(day)] }
