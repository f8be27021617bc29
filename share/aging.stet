// Recipes, which say how a cheese is aged: its days in each room, and the care that it gets there.

// A form shows the message that follows each `where`.
pub type RecipeName = Text
  where not it.is_blank() and it.char_count() <= 60, "Enter a name of up to 60 characters."

pub type Note = Text where it.char_count() <= 500, "Keep this to 500 characters."
pub type Days = Int where 0 <= it <= 730, "Enter from 0 to 730 days."
pub type Interval = Int where 1 <= it <= 365, "Enter from 1 to 365 days, or leave it blank."
pub type Leeway = Int where 0 <= it <= 14, "Enter from 0 to 14 days."
pub type Places = Int where 1 <= it <= 100, "Enter from 1 to 100 places."
pub type Seconds = Int where 1 <= it <= 3_600, "Enter from 1 to 3,600 seconds."

pub table Room | title: Str {
  drying       | "Drying room"
  ripening     | "Ripening room"
}

// The time in one room. Care that has no interval is never given there. To keep work off a closed
// day, care can come up to `leeway` days early, and the wheels can leave up to that many late.
pub data Stage { days: Days, turn_every: Interval?, wash_every: Interval?, leeway: Leeway = 0 }

// The places and the seconds are for one wheel.
pub data Method {
  drying: Stage,
  ripening: Stage,
  places: Places,
  turn_seconds: Seconds,
  wash_seconds: Seconds,
} where drying.days + ripening.days >= 1, "A recipe needs at least one day in one of the rooms."

pub data Recipe { name: RecipeName, description: Note, method: Method }

// Care that's given every 7 days is first due on the 7th day in the room. A `where` can't ask for
// that, since recipes and batches were saved without it.
pub fn Stage.comes_due(self, interval: Interval?) -> Bool { interval is some(n) and n <= @days }

pub fn Method.days(self) -> Int { @drying.days + @ripening.days }

pub fn Method.stage(self, room: Room) -> Stage {
  match room {
    :drying => @drying
    :ripening => @ripening
  }
}
