// The three things that the cellar can run out of, and amounts of them.

pub table Resource | title: Str      | unit: Str {
  drying           | "Drying room"   | "places"
  ripening         | "Ripening room" | "places"
  labor            | "Staff time"    | "min"
}

// An amount of each on one day: what a batch needs, what's booked, or what there's room for.
pub data Load { drying: Int = 0, ripening: Int = 0, labor: Int = 0 }

pub fn Load.amount(self, resource: Resource) -> Int {
  match resource {
    :drying => @drying
    :ripening => @ripening
    :labor => @labor
  }
}

pub fn Load.plus(self, other: Load) -> Load {
  Load {
    drying: @drying + other.drying,
    ripening: @ripening + other.ripening,
    labor: @labor + other.labor,
  }
}

pub fn Load.minus(self, other: Load) -> Load {
  Load {
    drying: @drying - other.drying,
    ripening: @ripening - other.ripening,
    labor: @labor - other.labor,
  }
}

// Returns a resource that this has more of than `limit` does, if there is one.
pub fn Load.excess_over(self, limit: Load) -> Resource? {
  // The rules and the bookings both call this, so only this claim would notice a mistake in it.
  claim (result is none)
    == (@drying <= limit.drying and @ripening <= limit.ripening and @labor <= limit.labor)
  claim if result is some(resource) { @amount(resource) > limit.amount(resource) }

  if @drying > limit.drying { return :drying }
  if @ripening > limit.ripening { return :ripening }
  if @labor > limit.labor { :labor } else { none }
}

pub fn Load.is_within(self, limit: Load) -> Bool { @excess_over(limit) is none }
