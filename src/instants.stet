// The order in which things happen, even on one date. Only claims use this.

pub spec data Instant { date: F64, step: Step }

// A step holds the position of its population, pulse or sample. `migration` stands for the time
// just before the date.
pub spec type Step = migration | founding(Int) | pulse(Int) | sample(Int)

// An instant that's before every date.
pub spec fn distant_past() -> Instant { Instant { date: -F64.infinity(), step: :migration } }

// An instant that's after all that happens on this date. Samples come last, and the lower a
// sample's position the later its turn, so this takes the position before the first.
pub spec fn end_of(date: F64) -> Instant { Instant { date, step: :sample(-1) } }

pub spec fn Instant.is_before(self, other: Instant) -> Bool {
  @date < other.date or (@date == other.date and @step.is_before(other.step))
}

pub spec fn Instant.is_no_later_than(self, other: Instant) -> Bool {
  @date < other.date or (@date == other.date and not other.step.is_before(@step))
}

pub spec fn Step.is_before(self, other: Step) -> Bool {
  @stage() < other.stage() or (@stage() == other.stage() and @turn() < other.turn())
}

pub spec fn Step.stage(self) -> Int {
  match self {
    :migration => 0
    :founding(_) => 1
    :pulse(_) => 2
    :sample(_) => 3
  }
}

// Pulses happen in the order listed. That of foundings or of samples makes no difference, so they
// have the one in which they're traced.
pub spec fn Step.turn(self) -> Int {
  match self {
    :migration => 0
    :pulse(position) => position
    :founding(position) | :sample(position) => -position
  }
}

// Where a lineage might be at some instants, latest first.
pub spec data Itinerary { stops: List<Stop> }

pub spec data Stop { population: Int, at: Instant }

pub spec fn Itinerary.ends_in(self, population: Int, at: Instant) -> Bool {
  @stops.size >= 1 and identical(@stops[@stops.size - 1], Stop { population, at })
}
