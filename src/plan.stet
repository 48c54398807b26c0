// The input once it has been checked, in the form that the search and the simulation follow.

part of world

// A way for a lineage to leave a population, going back in time. It runs between its two dates.
pub data Route { from: Size, rate: F64, start: F64 = -F64.infinity(), end: F64 = F64.infinity() }

pub fn Route.runs_just_before(self, date: F64) -> Bool {
  (@start < date or @start == -F64.infinity()) and date <= @end
}

// Where a route is in a plan.
pub data RouteId { to: Size, slot: Size }

// It leaves out any source whose share is 0.
pub data PlannedFounding { date: F64, sources: List<PlannedSource> }

pub data PlannedSource { population: Size, share: F64 }

pub data PlannedPulse { from: Size, to: Size, date: F64, share: F64 }

// The checked input, with a number in place of each population's name.
pub data Plan {
  tips: List<Tip>,
  routes: List<List<Route>>,          // For each population, where its migrants come from.
  periods: List<List<Period>>,        // For each population, its sizes.
  foundings: List<PlannedFounding?>,  // For each population.
  pulses: List<PlannedPulse>,
  generation: F64,
}

pub fn Plan.route(self, id: RouteId) -> Route { @routes[id.to][id.slot] }

pub fn Plan.sources(self, population: Size) -> [PlannedSource] {
  founding = @foundings[population] else panic("only a founded population has sources")
  founding.sources
}

fn Plan.find_separated(self) -> (Size, Size)? {
  proved require meeting.is_graph(@links())

  // A lone sample has nobody to meet.
  if @tips.size < 2 { return none }
  (first, others) = @starts()
  meeting.find_separated(@links(), first, others)
}

// Where the first sample's lineage can be once only the links are left, and where the others' can.
fn Plan.starts(self) -> (List<Size>, List<Size>) {
  if not @is_dated() {
    return ([@tips[0].population], @tips[1..].map(tip => tip.population))
  }

  appointments = schedule(self)
  first = reach.distant_places(self, appointments, 0, 1)
  (first, reach.distant_places(self, appointments, 1, @tips.size))
}

// Whether the ways between populations may change over time.
fn Plan.is_dated(self) -> Bool {
  not @pulses.is_empty()
    or @foundings.any(founding => founding is not none)
    or @routes.any(routes => routes.any(route => route.start.is_finite() or route.end.is_finite()))
}

// The sources of the routes that run in the distant past, before every date.
fn Plan.links(self) -> List<List<Size>> {
  @routes.map(routes => routes.filter_map(route => if route.start.is_finite() {
    none
  } else {
    route.from
  }))
}

// Whether the nodes begin with the plan's samples, and have moved only by its routes.
pub spec fn Plan.is_followed_by(self, nodes: [Node]) -> Bool {
  nodes.size >= @tips.size
    and (every i, tip in @tips {
      nodes[i].date == tip.date and nodes[i].population == tip.population
    })
    and every node in nodes {
      every move in node.moves { @has_route(move.from, move.to) }
    }
}

pub spec fn Plan.has_route(self, from: Int, to: Int) -> Bool {
  0 <= to < @routes.size and any route in @routes[to] { route.from == from }
}

pub spec fn Plan.has_valid_dates(self) -> Bool {
  (every tip in @tips { tip.date.is_finite() }) and every periods in @periods {
    every period in periods { period.start < period.end }
  }
}
