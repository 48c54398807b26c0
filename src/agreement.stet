// When a plan says the same as the world that it came from. Only claims use this.

part of planning

pub spec fn is_plan_for(plan: Plan, world: World, samples: [Sample]) -> Bool {
  plan.tips.size == samples.size
    and (every i, tip in plan.tips { world.places(samples[i], tip.date, tip.population) })
    and has_routes(world, plan.routes)
    and is_covered_by(world, plan.routes)
    and has_foundings(world, plan.foundings)
    and has_pulses(world, plan.pulses)
}

// Whether this is the route that a migration makes, cut to the time when both populations exist.
spec fn makes_route(world: World, migration: Migration, to: Int, route: Route) -> Bool {
  world.joins(migration, route.from, to)
    and route.start == max(
      migration.start else -F64.infinity(),
      max(world.populations[route.from].first_date(), world.populations[to].first_date()),
    )
    and route.end == (migration.end else F64.infinity())
    and route.start < route.end
    and migration.has_finite_dates()
}

spec fn has_routes(world: World, routes: [List<Route>]) -> Bool {
  every to, sources in routes {
    every route in sources {
      any migration in world.migrations { makes_route(world, migration, to, route) }
    }
  }
}

// Whether no migration that moves anybody is missing from the routes.
spec fn is_covered_by(world: World, routes: [List<Route>]) -> Bool {
  routes.size == world.populations.size
    and every migration in world.migrations { is_routed(world, migration, routes) }
}

spec fn is_routed(world: World, migration: Migration, routes: [List<Route>]) -> Bool {
  every to in 0..routes.size {
    every from in 0..routes.size {
      if world.ever_runs(migration, from, to) {
        any route in routes[to] {
          route.from == from and makes_route(world, migration, to, route)
        }
      }
    }
  }
}

spec fn has_foundings(world: World, planned: [PlannedFounding?]) -> Bool {
  planned.size == world.populations.size
    and every i, population in world.populations { is_founded_as(world, population, planned[i]) }
}

spec fn is_founded_as(world: World, population: Population, planned: PlannedFounding?) -> Bool {
  given = population.founding else return planned is none
  founding = planned else return false
  founding.date == given.date
    and (every source in founding.sources { world.draws_on(given, source.population) })
    and every from in 0..world.populations.size {
      if world.draws_on(given, from) {
        any source in founding.sources { source.population == from }
      }
    }
}

spec fn has_pulses(world: World, planned: [PlannedPulse]) -> Bool {
  planned.size == world.pulses.size and every i, pulse in world.pulses {
    world.is_named(planned[i].from, pulse.from)
      and world.is_named(planned[i].to, pulse.to)
      and planned[i].date == pulse.date
      and planned[i].share == pulse.share
  }
}
