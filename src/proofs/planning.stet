// Why a valid world's plan is valid, and can strand lineages exactly when the world can.

part of planning

proof fn valid_world_gives_valid_plan(world: World, samples: [Sample], plan: Plan) {
  require world.is_valid_with(samples), is_plan_for(plan, world, samples)

  claim every tip in plan.tips { plan.exists_on(tip.population, tip.date) }
  claim plan.has_valid_foundings()
  claim plan.has_valid_pulses()
  claim plan.has_valid_routes()

  prove every p, population in world.populations { plan.first_date(p) == population.first_date() }
}

// What the search proves of a plan is true of the world that it came from.
proof fn search_judges_world(world: World, samples: [Sample], plan: Plan) {
  require world.is_valid_with(samples), is_plan_for(plan, world, samples), plan.is_valid()

  claim every a in 0..plan.routes.size {
    every b in 0..plan.routes.size {
      if separation.can_strand_in(plan, a, b) {
        world.can_strand_in(samples, a, b) and world.can_strand_in(samples, b, a)
      }
    }
  }

  claim if world.can_strand(samples) { separation.can_strand(plan) }
  claim every a in 0..plan.routes.size {
    meeting.is_dead_end(separation.distant_links(plan), a) == world.is_dead_end(a)
  }

  plan_moves_as_world(world, samples, plan)
  prove every from in 0..plan.routes.size {
    every to in 0..plan.routes.size {
      plan.can_move(from, to, distant_past()) == world.can_move(from, to, distant_past())
    }
  }

  links_give_paths(world, separation.distant_links(plan))
  plan_reaches_as_world(world, samples, plan, first_sample)
  plan_reaches_as_world(world, samples, plan, plan.other_samples())
  prove every a in 0..plan.routes.size {
    every i in 0..samples.size {
      if world.is_reached(samples, i, a) { separation.is_reached_by_any(plan, a) }
    }
  }
}

proof fn plan_moves_as_world(world: World, samples: [Sample], plan: Plan) {
  require world.is_valid_with(samples), is_plan_for(plan, world, samples)

  claim every to in 0..plan.routes.size {
    every at: Instant { plan.empties(to, at) == world.empties(to, at) }
  }

  claim every from in 0..plan.routes.size {
    every to in 0..plan.routes.size {
      every at: Instant { plan.can_move(from, to, at) == world.can_move(from, to, at) }
    }
  }

  prove every from in 0..plan.routes.size {
    every to in 0..plan.routes.size {
      every date: F64 {
        plan.has_route(from, to, date) == world.has_migration(from, to, date)
      }
    }
  } by {
    routes_run_as_migrations(world, plan, from, to, date)
  }
}

proof fn routes_run_as_migrations(world: World, plan: Plan, from: Int, to: Int, date: F64) {
  require has_routes(world, plan.routes),
    is_covered_by(world, plan.routes),
    world.has_finite_foundings()

  claim if plan.has_route(from, to, date) { world.has_migration(from, to, date) }
  claim if world.has_migration(from, to, date) { plan.has_route(from, to, date) }
}

proof fn plan_reaches_as_world(world: World, samples: [Sample], plan: Plan, among: Among) {
  require world.is_valid_with(samples), is_plan_for(plan, world, samples)

  claim every p in 0..plan.routes.size {
    plan.reaches(among, p, distant_past())
      == any i in among.first..among.end { world.is_reached(samples, i, p) }
  }

  prove every itinerary: Itinerary {
    plan.is_itinerary(among, itinerary.stops)
      == any i in among.first..among.end { world.is_itinerary(samples, i, itinerary.stops) }
  } by {
    plan_traces_as_world(world, samples, plan, among, itinerary.stops)
  }
}

proof fn plan_traces_as_world(
  world: World,
  samples: [Sample],
  plan: Plan,
  among: Among,
  stops: [Stop],
) {
  require world.is_valid_with(samples), is_plan_for(plan, world, samples)

  claim plan.is_itinerary(among, stops)
    == any i in among.first..among.end { world.is_itinerary(samples, i, stops) }

  if stops.is_empty() or any stop in stops { not 0 <= stop.population < plan.routes.size } {
    return
  }

  prove every later in stops {
    every stop in stops {
      plan.can_hop(later.population, later.at, stop.population, stop.at)
        == world.can_hop(later.population, later.at, stop.population, stop.at)
    }
  } by {
    plan_moves_as_world(world, samples, plan)
  }
}

// Whether these are the links that the migrations make, apart from any to the same population.
spec fn has_links(world: World, links: [List<Size>]) -> Bool {
  links.size == world.populations.size
    and (every to, sources in links {
      every from in sources { world.has_migration(from, to, -F64.infinity()) }
    })
    and every to in 0..links.size {
      every from in 0..links.size {
        if from != to and world.has_migration(from, to, -F64.infinity()) { links[to].has(from) }
      }
    }
}

proof fn links_give_paths(world: World, links: [List<Size>]) {
  require has_links(world, links)

  claim every a in 0..links.size {
    every b in 0..links.size { meeting.has_path(links, a, b) == world.leads_to(a, b) }
  }

  // Both kinds of path are defined by closed groups, and those are the same.
  prove every group: List<Bool> { meeting.is_closed(links, group) == world.is_closed(group) }
}
