// The input once it has been checked, in the form that the search and the simulation follow.

part itineraries, proofs/itineraries

import ./instants { Instant, Itinerary, Stop }
import ./sizes { Period }
import ./tree { Move, Node, Tip }

// A way for a lineage to leave a population, going back in time. It runs between its two dates.
pub data Route { from: Size, rate: F64, start: F64 = -F64.infinity(), end: F64 = F64.infinity() }

// A date of minus infinity stands for the distant past. No start is less than that, so a route that
// has always run needs a test of its own.
pub fn Route.runs_just_before(self, date: F64) -> Bool {
  (@start < date or @start == -F64.infinity()) and date <= @end
}

// Where a route is in a plan.
pub data RouteId { to: Size, slot: Size }

// It leaves out any source whose share is 0.
pub data PlannedFounding { date: F64, sources: List<PlannedSource> }

pub data PlannedSource { population: Size, share: F64 }

pub data PlannedPulse { from: Size, to: Size, date: F64, share: F64 }

// The checked input, with a number in place of each population's name.
pub data Plan {
  tips: List<Tip>,
  routes: List<List<Route>>,          // For each population, where its migrants come from.
  periods: List<List<Period>>,        // For each population, its sizes.
  foundings: List<PlannedFounding?>,  // For each population.
  pulses: List<PlannedPulse>,
  generation: F64,
}

// The samples with the numbers `first..end`.
pub data Among { first: Size, end: Size }

// One lineage can't be left apart from itself, so the search for stranded ones follows two groups.
// These two are enough: unless all are sure to meet, some lineage may miss the first sample's.
pub const first_sample = Among { first: 0, end: 1 }

pub fn Plan.other_samples(self) -> Among { Among { first: 1, end: @tips.size } }

pub fn Plan.route(self, id: RouteId) -> Route { @routes[id.to][id.slot] }

pub fn Plan.sources(self, population: Size) -> [PlannedSource] {
  founding = @foundings[population] else panic("only a founded population has sources")
  founding.sources
}

// Whether the nodes begin with the plan's samples, are in populations that exist, and have moved
// only as the plan allows.
pub spec fn Plan.is_followed_by(self, nodes: [Node]) -> Bool {
  nodes.size >= @tips.size
    and (every i, tip in @tips {
      nodes[i].date == tip.date and nodes[i].population == tip.population
    })
    and every node in nodes {
      @exists_on(node.population, node.date) and every move in node.moves { @allows(move) }
    }
}

pub spec fn Plan.allows(self, move: Move) -> Bool {
  @exists_on(move.from, move.date) and @exists_on(move.to, move.date) and match move.cause {
    :migration => any route in @routes[move.to] {
      route.from == move.from and route.start <= move.date <= route.end
    }
    :founding => @has_source(move.from, move.to, move.date)
    :pulse => any pulse in @pulses { pulse.moves(move.from, move.to, move.date) }
  }
}

pub spec fn Plan.has_source(self, from: Int, to: Int, date: F64) -> Bool {
  @foundings.get(to) is some(some(founding))
    and founding.date == date
    and any source in founding.sources { source.population == from }
}

pub spec fn PlannedPulse.moves(self, from: Int, to: Int, date: F64) -> Bool {
  @from == from and @to == to and @date == date and @share > 0.0 and from != to
}

pub spec fn Plan.first_date(self, population: Int) -> F64 {
  if @foundings.get(population) is some(some(founding)) { founding.date } else { -F64.infinity() }
}

pub spec fn Plan.exists_on(self, population: Int, date: F64) -> Bool {
  0 <= population < @routes.size and @first_date(population) <= date
}

// What the checks on the input leave true of a plan.
pub spec fn Plan.is_valid(self) -> Bool {
  @has_valid_dates() and @has_valid_foundings() and @has_valid_pulses() and @has_valid_routes()
}

pub spec fn Plan.has_valid_dates(self) -> Bool {
  (every tip in @tips {
    tip.date.is_finite() and @exists_on(tip.population, tip.date)
  })
    and every periods in @periods {
      every period in periods { period.start < period.end }
    }
}

pub spec fn Plan.has_valid_foundings(self) -> Bool {
  @foundings.size == @routes.size and every planned in @foundings {
    if planned is some(founding) {
      founding.date.is_finite() and every source in founding.sources {
        source.population < @routes.size and @first_date(source.population) < founding.date
      }
    }
  }
}

pub spec fn Plan.has_valid_pulses(self) -> Bool {
  every pulse in @pulses {
    pulse.date.is_finite()
      and @exists_on(pulse.from, pulse.date)
      and @exists_on(pulse.to, pulse.date)
  }
}

pub spec fn Plan.has_valid_routes(self) -> Bool {
  every to, routes in @routes {
    every route in routes {
      route.from != to
        and route.start < route.end
        and @exists_on(route.from, route.start)
        and @exists_on(to, route.start)
    }
  }
}

pub spec fn Plan.has_id(self, id: RouteId) -> Bool {
  id.to < @routes.size and id.slot < @routes[id.to].size
}
