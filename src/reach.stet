// Finds where lineages can be once they've been traced back past every date. It keeps the same
// appointments as the simulation, but follows every outcome that has any chance.
//
// Merges are left out. None is certain in a limited time, and none takes a lineage anywhere new.

import ./appointments { Appointment }
import ./world { Plan, PlannedPulse, RouteId }

// Returns the populations that the samples `first..end` can be traced to, in the distant past.
pub fn distant_places(
  plan: Plan,
  appointments: [Appointment],
  first: Size,
  end: Size,
) -> List<Size> {
  var reach = Reach.new(plan)
  for at, appointment in appointments {
    match appointment.event {
      :sample(sample) => if first <= sample < end {
        reach.enter(plan.tips[sample].population, plan)
      }
      :pulse(index) => reach.follow_pulse(plan.pulses[index], plan)
      :founding(population) => reach.follow_founding(population, plan)
      :route_opens(id) => reach.untried.push(id)
      :route_closes(_) | :period(_, _) => {}
    }

    // Migration takes time, so there's none between the events of one date.
    if appointments.get(at + 1)?.date != appointment.date { reach.migrate(appointment.date, plan) }
  }

  var places = List<Size>()
  for population, can_hold in reach.can_hold {
    if can_hold { places.push(population) }
  }

  places
}

type Reach {
  // For each population, whether a lineage can be in it now.
  can_hold: List<Bool>,
  // The routes that may lead somewhere new. Trying all the routes at each date would be quadratic.
  untried: List<RouteId> = [],
  // For each population, the routes by which lineages are traced into it.
  entrances: List<List<RouteId>>,
}

fn Reach.new(plan: Plan) -> Reach {
  var entrances = List.filled(plan.routes.size, List<RouteId>())
  for to, routes in plan.routes {
    for slot, route in routes { entrances[route.from].push(RouteId { to, slot }) }
  }

  Reach { can_hold: List.filled(plan.routes.size, false), entrances }
}

fn Reach.enter(edit self, population: Size, plan: Plan) {
  if @can_hold[population] { return }
  @can_hold[population] = true
  for slot in 0..plan.routes[population].size { @untried.push(RouteId { to: population, slot }) }
}

fn Reach.follow_pulse(edit self, pulse: PlannedPulse, plan: Plan) {
  if not @can_hold[pulse.to] { return }
  @enter(pulse.from, plan)
  if pulse.share == 1.0 { @vacate(pulse.to) }
}

fn Reach.follow_founding(edit self, population: Size, plan: Plan) {
  if not @can_hold[population] { return }
  for source in plan.sources(population) { @enter(source.population, plan) }
  @vacate(population)
}

// Every lineage leaves the population, though migration may bring some back.
fn Reach.vacate(edit self, population: Size) {
  @can_hold[population] = false
  @untried.extend(@entrances[population])
}

// Follows the routes that run just before this date, as far as they go.
fn Reach.migrate(edit self, date: F64, plan: Plan) {
  while @untried.pop() is some(id) {
    route = plan.route(id)
    if @can_hold[id.to] and route.runs_just_before(date) { @enter(route.from, plan) }
  }
}
