// When lineages could be stranded, in terms of the caller's world and samples alone. Only claims
// use this. The plan and the search are proved to agree with it.

part of world

// Whether the samples' lineages might never all meet.
pub spec fn World.can_strand(self, samples: [Sample]) -> Bool {
  any a in 0..@populations.size {
    any b in 0..@populations.size { @can_strand_in(samples, a, b) }
  }
}

// Whether two samples' lineages can be in these populations in the distant past, and from those
// never get to a common one.
pub spec fn World.can_strand_in(self, samples: [Sample], a: Int, b: Int) -> Bool {
  (any i in 0..samples.size {
    any j in 0..samples.size {
      i != j and @is_reached(samples, i, a) and @is_reached(samples, j, b)
    }
  }) and not any place in 0..@populations.size { @leads_to(a, place) and @leads_to(b, place) }
}

// The same, for two populations that are given by name, and that lineages needn't leave for good.
pub spec fn World.can_strand_in_named(self, samples: [Sample], first: Str, second: Str) -> Bool {
  any a in 0..@populations.size {
    any b in 0..@populations.size {
      @is_named(a, first)
        and @is_named(b, second)
        and @can_strand_in(samples, a, b)
        and @is_dead_end(a)
        and @is_dead_end(b)
    }
  }
}

pub spec fn World.is_dead_end(self, a: Int) -> Bool {
  every place in 0..@populations.size {
    if @leads_to(a, place) { @leads_to(place, a) }
  }
}

// Whether a sample's lineage can be traced back past every date, to this population.
pub spec fn World.is_reached(self, samples: [Sample], sample: Int, population: Int) -> Bool {
  any itinerary: Itinerary {
    @is_itinerary(samples, sample, itinerary.stops)
      and itinerary.ends_in(population, distant_past())
  }
}

// Whether a sample's lineage has any chance of being traced through these stops.
internal spec fn World.is_itinerary(self, samples: [Sample], sample: Int, stops: [Stop]) -> Bool {
  stops.size >= 1
    and stops[0].at.step == :sample(sample)
    and (samples.get(sample) is some(taken)
      and @places(taken, stops[0].at.date, stops[0].population))
    and (every stop in stops { 0 <= stop.population < @populations.size })
    and every i in 1..stops.size {
      @can_hop(stops[i - 1].population, stops[i - 1].at, stops[i].population, stops[i].at)
    }
}

// Whether a lineage in `to` can stay there back to the instant `at`, and then be in `from`.
internal spec fn World.can_hop(self, to: Int, later: Instant, from: Int, at: Instant) -> Bool {
  at.is_no_later_than(later)
    and (every between: Instant {
      if at.is_before(between) and between.is_before(later) { not @empties(to, between) }
    })
    and (@can_move(from, to, at) or (from == to and not @empties(to, at)))
}

// Whether a lineage in `to` has any chance of being traced to `from` at this instant.
internal spec fn World.can_move(self, from: Int, to: Int, at: Instant) -> Bool {
  match at.step {
    :migration => @has_migration(from, to, at.date)
    :founding(population) => population == to and @has_source(from, to, at.date)
    :pulse(index) => @pulses.get(index) is some(pulse) and @is_pulse(pulse, from, to, at.date)
    :sample(_) => false
  }
}

// Whether every lineage has to leave a population at this instant.
internal spec fn World.empties(self, population: Int, at: Instant) -> Bool {
  match at.step {
    :founding(founded) => founded == population
      and @populations.get(population) is some(given)
      and given.founding is some(founding)
      and founding.date == at.date
    :pulse(index) => @pulses.get(index) is some(pulse)
      and pulse.date == at.date
      and pulse.share == 1.0
      and @is_named(population, pulse.to)
      and pulse.from != pulse.to
    :migration | :sample(_) => false
  }
}

// Whether a lineage in `a` can be traced back to `b`, by migrations in the distant past. That's so
// exactly when every closed group that holds `a` also holds `b`.
pub spec fn World.leads_to(self, a: Int, b: Int) -> Bool {
  0 <= a < @populations.size and 0 <= b < @populations.size and every group: List<Bool> {
    if @is_closed(group) and group[a] { group[b] }
  }
}

// Whether a group of populations gets no migrants from outside it, in the distant past.
pub spec fn World.is_closed(self, group: [Bool]) -> Bool {
  group.size == @populations.size and every to in 0..group.size {
    every from in 0..group.size {
      if group[to] and @has_migration(from, to, -F64.infinity()) { group[from] }
    }
  }
}
