// Finds where lineages can be once they've been traced back past every date. It keeps the same
// appointments as the simulation, but follows every outcome that has any chance.
//
// Merges are left out. None is certain in a limited time, and none takes a lineage anywhere new.

import ./appointments { Appointment }
import ./world { Plan, PlannedPulse, RouteId }

// Returns the populations that the samples `first..end` can be traced to, in the distant past.
pub fn distant_places(
  plan: Plan,
  appointments: [Appointment],
  first: Size,
  end: Size,
) -> List<Size> {
  var reach = Reach.new(plan)
  for at, appointment in appointments {
    match appointment.event {
      :sample(sample) => if first <= sample < end { reach.set(plan.tips[sample].population, true) }
      :pulse(index) => reach.follow_pulse(plan.pulses[index])
      :founding(population) => reach.follow_founding(population, plan)
      :route_opens(id) => reach.untried.push(id)
      :route_closes(_) | :period(_, _) => {}
    }

    // Migration takes time, so there's none between the events of one date.
    if appointments.get(at + 1)?.date != appointment.date { reach.migrate(appointment.date, plan) }
  }

  var places = List<Size>()
  for population, can_hold in reach.can_hold {
    if can_hold { places.push(population) }
  }

  places
}

// Trying every route at every date would be quadratic. So once a route has been tried, it waits for
// a change in the one population that could make it matter again, or is dropped if it has closed.
type Reach {
  can_hold: List<Bool>,          // For each population, whether a lineage can be in it now.
  waiting: List<List<RouteId>>,  // For each population.
  untried: List<RouteId>,
}

fn Reach.new(plan: Plan) -> Reach {
  var untried = List<RouteId>()
  for to, routes in plan.routes {
    for slot in 0..routes.size { untried.push(RouteId { to, slot }) }
  }

  count = plan.routes.size
  Reach {
    can_hold: List.filled(count, false),
    waiting: List.filled(count, List<RouteId>()),
    untried,
  }
}

fn Reach.set(edit self, population: Size, can_hold: Bool) {
  if @can_hold[population] == can_hold { return }
  @can_hold[population] = can_hold
  @untried.extend(@waiting[population])
  @waiting[population].clear()
}

fn Reach.follow_pulse(edit self, pulse: PlannedPulse) {
  if not @can_hold[pulse.to] { return }
  @set(pulse.from, true)
  if pulse.share == 1.0 { @set(pulse.to, false) }
}

fn Reach.follow_founding(edit self, population: Size, plan: Plan) {
  if not @can_hold[population] { return }
  for source in plan.sources(population) { @set(source.population, true) }
  @set(population, false)
}

// Follows the routes that run just before this date, as far as they go.
fn Reach.migrate(edit self, date: F64, plan: Plan) {
  while @untried.pop() is some(id) {
    route = plan.route(id)
    if not route.runs_just_before(date) { continue }
    if @can_hold[id.to] {
      @set(route.from, true)
      @waiting[route.from].push(id)
    } else {
      @waiting[id.to].push(id)
    }
  }
}
