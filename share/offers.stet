// What a farmer is told when a batch doesn't fit.
import ./days { Day }
import ./loads { Resource }
import ./stays { Wheels }

// How many days ahead a batch can be booked.
pub const booking_window = 365

pub type Obstacle = closed | short_of(Resource)

pub fn Obstacle.reason_on(self, day: Day) -> Text {
  match self {
    :closed => "The cellar is closed on {days.long(day)}."
    :short_of(:drying) => "The drying room hasn't enough space on {days.long(day)}."
    :short_of(:ripening) => "The ripening room hasn't enough space on {days.long(day)}."
    :short_of(:labor) => "The staff haven't enough time on {days.long(day)}."
  }
}

// `day` is the obstacle's. `most_wheels` is for the date that was asked for, and `next_arrival` for
// all of the wheels.
pub data Offer { obstacle: Obstacle, day: Day, next_arrival: Day?, most_wheels: Wheels? }

pub fn Offer.reason(self) -> Text { @obstacle.reason_on(@day) }

pub fn Offer.suggestion(self) -> Text {
  match @next_arrival {
    some(day) => "The next arrival date that fits is {days.long(day)}."
    none => "No later date that's open for booking fits this many wheels."
  }
}
