// Where a plan lets lineages be traced. Only claims use this. It mirrors stranding.stet, which
// describes each of these in the caller's terms.

part of plan

pub spec fn Plan.reaches(self, among: Among, population: Int, at: Instant) -> Bool {
  opaque

  any itinerary: Itinerary {
    @is_itinerary(among, itinerary.stops) and itinerary.ends_in(population, at)
  }
}

pub spec fn Plan.is_itinerary(self, among: Among, stops: [Stop]) -> Bool {
  stops.size >= 1
    and @is_sampled(among, stops[0].population, stops[0].at)
    and (every stop in stops { 0 <= stop.population < @routes.size })
    and every i in 1..stops.size {
      @can_hop(stops[i - 1].population, stops[i - 1].at, stops[i].population, stops[i].at)
    }
}

pub spec fn Plan.is_sampled(self, among: Among, population: Int, at: Instant) -> Bool {
  at.step is :sample(sample)
    and among.first <= sample < among.end
    and @tips.get(sample) is some(tip)
    and tip.date == at.date
    and tip.population == population
}

pub spec fn Plan.can_hop(self, to: Int, later: Instant, from: Int, at: Instant) -> Bool {
  at.is_no_later_than(later)
    and (every between: Instant {
      if at.is_before(between) and between.is_before(later) { not @empties(to, between) }
    })
    and (@can_move(from, to, at) or (from == to and not @empties(to, at)))
}

pub spec fn Plan.can_move(self, from: Int, to: Int, at: Instant) -> Bool {
  match at.step {
    :migration => @has_route(from, to, at.date)
    :founding(population) => population == to and @has_source(from, to, at.date)
    :pulse(index) => @pulses.get(index) is some(pulse) and pulse.moves(from, to, at.date)
    :sample(_) => false
  }
}

pub spec fn Plan.has_route(self, from: Int, to: Int, date: F64) -> Bool {
  0 <= to < @routes.size
    and any route in @routes[to] { route.from == from and route.runs_just_before(date) }
}

pub spec fn Plan.empties(self, population: Int, at: Instant) -> Bool {
  match at.step {
    :founding(founded) => founded == population
      and @foundings.get(population) is some(some(founding))
      and founding.date == at.date
    :pulse(index) => @pulses.get(index) is some(pulse)
      and pulse.share == 1.0
      and pulse.moves(pulse.from, population, at.date)
    :migration | :sample(_) => false
  }
}
