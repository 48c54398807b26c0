// When lineages could be stranded, in terms of the caller's world and samples alone. Only claims
// use this. The plan and the search are proved to agree with it.

part of world

// Whether the samples' lineages might never all meet.
pub spec fn World.can_strand(self, samples: [Sample]) -> Bool {
  any a in 0..@populations.size {
    any b in 0..@populations.size { @can_strand_in(samples, a, b) }
  }
}

// Whether two samples' lineages can be in these populations in the distant past, and from those
// never get to a common one.
pub spec fn World.can_strand_in(self, samples: [Sample], a: Int, b: Int) -> Bool {
  (any i in 0..samples.size {
    any j in 0..samples.size {
      i != j and @is_reached(samples, i, a) and @is_reached(samples, j, b)
    }
  }) and not any place in 0..@populations.size { @leads_to(a, place) and @leads_to(b, place) }
}

// The same, for two populations that are given by name, and that lineages needn't leave for good.
pub spec fn World.can_strand_in_named(self, samples: [Sample], first: Str, second: Str) -> Bool {
  any a in 0..@populations.size {
    any b in 0..@populations.size {
      @is_named(a, first)
        and @is_named(b, second)
        and @can_strand_in(samples, a, b)
        and @is_dead_end(a)
        and @is_dead_end(b)
    }
  }
}

pub spec fn World.is_dead_end(self, a: Int) -> Bool {
  every place in 0..@populations.size {
    if @leads_to(a, place) { @leads_to(place, a) }
  }
}

// Whether a sample's lineage can be traced back past every date, to this population.
pub spec fn World.is_reached(self, samples: [Sample], sample: Int, population: Int) -> Bool {
  any trail: Trail {
    @is_trail(samples, sample, trail.stops) and trail.ends_in(population, distant_past())
  }
}

// Whether a sample's lineage has any chance of being traced through these stops.
internal spec fn World.is_trail(self, samples: [Sample], sample: Int, stops: [Stop]) -> Bool {
  stops.size >= 1
    and stops[0].at.step == :sample(sample)
    and (samples.get(sample) is some(taken)
      and @places(taken, stops[0].at.date, stops[0].population))
    and (every stop in stops { 0 <= stop.population < @populations.size })
    and every i in 1..stops.size {
      @can_hop(stops[i - 1].population, stops[i - 1].at, stops[i].population, stops[i].at)
    }
}

// Whether a lineage in `to` can stay there back to the instant `at`, and then be in `from`.
internal spec fn World.can_hop(self, to: Int, later: Instant, from: Int, at: Instant) -> Bool {
  at.is_no_later_than(later)
    and (every between: Instant {
      if at.is_before(between) and between.is_before(later) { not @empties(to, between) }
    })
    and (@can_move(from, to, at) or (from == to and not @empties(to, at)))
}

// Whether a lineage in `to` has any chance of being traced to `from` at this instant.
internal spec fn World.can_move(self, from: Int, to: Int, at: Instant) -> Bool {
  match at.step {
    :migration => @has_migration(from, to, at.date)
    :founding(population) => population == to and @has_source(from, to, at.date)
    :pulse(index) => @pulses.get(index) is some(pulse) and @is_pulse(pulse, from, to, at.date)
    :sample(_) => false
  }
}

// Whether every lineage has to leave a population at this instant.
internal spec fn World.empties(self, population: Int, at: Instant) -> Bool {
  match at.step {
    :founding(founded) => founded == population
      and @populations.get(population) is some(given)
      and given.founding is some(founding)
      and founding.date == at.date
    :pulse(index) => @pulses.get(index) is some(pulse)
      and pulse.date == at.date
      and pulse.share == 1.0
      and @is_named(population, pulse.to)
      and pulse.from != pulse.to
    :migration | :sample(_) => false
  }
}

// Whether a lineage in `a` can be traced back to `b`, by migrations in the distant past. That's so
// exactly when every closed group that holds `a` also holds `b`.
pub spec fn World.leads_to(self, a: Int, b: Int) -> Bool {
  0 <= a < @populations.size and 0 <= b < @populations.size and every group: List<Bool> {
    if @is_closed(group) and group[a] { group[b] }
  }
}

// Whether a group of populations gets no migrants from outside it, in the distant past.
pub spec fn World.is_closed(self, group: [Bool]) -> Bool {
  group.size == @populations.size and every to in 0..group.size {
    every from in 0..group.size {
      if group[to] and @has_migration(from, to, -F64.infinity()) { group[from] }
    }
  }
}

// Whether these are the links that the migrations make, apart from any to the same population.
spec fn World.has_links(self, links: [List<Size>]) -> Bool {
  links.size == @populations.size
    and (every to, sources in links {
      every from in sources { @has_migration(from, to, -F64.infinity()) }
    })
    and every to in 0..links.size {
      every from in 0..links.size {
        if from != to and @has_migration(from, to, -F64.infinity()) { links[to].has(from) }
      }
    }
}

// What the search proves of a plan is true of the world that it came from.
proof fn search_judges_world(world: World, samples: [Sample], plan: Plan) {
  require world.is_valid_with(samples), plan.is_for(world, samples), plan.is_valid()

  claim every a in 0..plan.routes.size {
    every b in 0..plan.routes.size {
      if plan.can_strand_in(a, b) {
        world.can_strand_in(samples, a, b) and world.can_strand_in(samples, b, a)
      }
    }
  }

  claim if world.can_strand(samples) { plan.can_strand() }
  claim every a in 0..plan.routes.size {
    meeting.is_dead_end(plan.links(), a) == world.is_dead_end(a)
  }

  plan_moves_as_world(world, samples, plan)
  prove every from in 0..plan.routes.size {
    every to in 0..plan.routes.size {
      plan.can_move(from, to, distant_past()) == world.can_move(from, to, distant_past())
    }
  }

  links_give_paths(world, plan.links())
  plan_reaches_as_world(world, samples, plan, Among { first: 0, end: 1 })
  plan_reaches_as_world(world, samples, plan, Among { first: 1, end: plan.tips.size })
  prove every a in 0..plan.routes.size {
    every i in 0..samples.size {
      if world.is_reached(samples, i, a) { plan.is_reached_by_any(a) }
    }
  }
}

proof fn plan_moves_as_world(world: World, samples: [Sample], plan: Plan) {
  require world.is_valid_with(samples), plan.is_for(world, samples)

  claim every to in 0..plan.routes.size {
    every at: Instant { plan.empties(to, at) == world.empties(to, at) }
  }

  claim every from in 0..plan.routes.size {
    every to in 0..plan.routes.size {
      every at: Instant { plan.can_move(from, to, at) == world.can_move(from, to, at) }
    }
  }

  prove every from in 0..plan.routes.size {
    every to in 0..plan.routes.size {
      every date: F64 {
        plan.has_route(from, to, date) == world.has_migration(from, to, date)
      }
    }
  } by {
    routes_run_as_migrations(world, plan, from, to, date)
  }
}

proof fn routes_run_as_migrations(world: World, plan: Plan, from: Int, to: Int, date: F64) {
  require world.has_routes(plan.routes),
    world.is_covered_by(plan.routes),
    world.has_finite_foundings()

  claim if plan.has_route(from, to, date) { world.has_migration(from, to, date) }
  claim if world.has_migration(from, to, date) { plan.has_route(from, to, date) }
}

proof fn plan_reaches_as_world(world: World, samples: [Sample], plan: Plan, among: Among) {
  require world.is_valid_with(samples), plan.is_for(world, samples)

  claim every p in 0..plan.routes.size {
    plan.reaches(among, p, distant_past())
      == any i in among.first..among.end { world.is_reached(samples, i, p) }
  }

  prove every trail: Trail {
    plan.is_trail(among, trail.stops)
      == any i in among.first..among.end { world.is_trail(samples, i, trail.stops) }
  } by {
    plan_traces_as_world(world, samples, plan, among, trail.stops)
  }
}

proof fn plan_traces_as_world(
  world: World,
  samples: [Sample],
  plan: Plan,
  among: Among,
  stops: [Stop],
) {
  require world.is_valid_with(samples), plan.is_for(world, samples)

  claim plan.is_trail(among, stops)
    == any i in among.first..among.end { world.is_trail(samples, i, stops) }

  if stops.is_empty() or any stop in stops { not 0 <= stop.population < plan.routes.size } {
    return
  }

  prove every later in stops {
    every stop in stops {
      plan.can_hop(later.population, later.at, stop.population, stop.at)
        == world.can_hop(later.population, later.at, stop.population, stop.at)
    }
  } by {
    plan_moves_as_world(world, samples, plan)
  }
}

proof fn links_give_paths(world: World, links: [List<Size>]) {
  require world.has_links(links)

  claim every a in 0..links.size {
    every b in 0..links.size { meeting.leads_to(links, a, b) == world.leads_to(a, b) }
  }

  // Both kinds of path are defined by closed groups, and those are the same.
  prove every group: List<Bool> { meeting.is_closed(links, group) == world.is_closed(group) }
}
