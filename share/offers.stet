// What a farmer is told when a batch doesn't fit.
import ./days { Day }
import ./loads { Resource }
import ./stays { Wheels }

// How many days ahead a batch can be booked.
pub const booking_window = 365

// `most_wheels` is for the date that was asked for, and `next_arrival` for all of the wheels.
pub data Offer { short_of: Resource, short_on: Day, next_arrival: Day?, most_wheels: Wheels? }

pub fn Offer.reason(self) -> Text {
  match @short_of {
    :drying => "The drying room hasn't enough space on {days.long(@short_on)}."
    :ripening => "The ripening room hasn't enough space on {days.long(@short_on)}."
    :labor => "The staff haven't enough time on {days.long(@short_on)}."
  }
}

pub fn Offer.suggestion(self) -> Text {
  match @next_arrival {
    some(day) => "The next arrival date that fits is {days.long(day)}."
    none => "No later date that's open for booking fits this many wheels."
  }
}
