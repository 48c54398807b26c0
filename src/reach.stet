// Finds where lineages can be once they've been traced back past every date. It keeps the same
// appointments as the simulation, but follows every outcome that has any chance.
//
// Merges are left out. None is certain in a limited time, and none takes a lineage anywhere new.

part proofs/reach

import ./appointments { Appointment, has_opening, has_step, is_schedule }
import ./instants { Instant, distant_past }
import ./world { Among, Plan, PlannedPulse, RouteId }

// Returns the populations that these samples can be traced to, in the distant past.
pub fn distant_places(plan: Plan, appointments: [Appointment], among: Among) -> List<Size> {
  proved require plan.is_valid() and is_schedule(appointments, plan)

  claim every p in 0..plan.routes.size { result.has(p) == plan.reaches(among, p, distant_past()) }

  var reach = Reach.new(plan)
  spec var now = start_of_next(appointments, 0)
  proof search_begins(plan, appointments, among)
  for at, appointment in appointments {
    // The search knows exactly where lineages can be, at the instant that it has come back to.
    invariant is_exact(reach.can_hold, plan, among, now) and is_between(now, appointments, at)
    invariant reach.is_for(plan) and reach.is_ready(plan, appointments, at)

    spec before = reach
    reach.keep(appointment, plan, among)
    proof appointment_is_kept(plan, appointments, among, at, now, before.can_hold, reach.can_hold)
    proof routes_stay_tracked(plan, appointments, at, before, reach)
    spec now = after_keeping(appointment, now)

    // Migration takes time, so there's none between the events of one date.
    if appointments.get(at + 1)?.date != appointment.date {
      spec kept = reach
      reach.migrate(appointment.date, plan)
      proof routes_are_followed(plan, appointments, at, kept, reach)
      proof time_passes(plan, appointments, among, at, now, kept.can_hold, reach.can_hold)
      spec now = start_of_next(appointments, at + 1)
    }
  }

  reach.places()
}

// Trying every route at every date would be quadratic. So once a route has been tried, it waits for
// a change in the one population that could make it matter again, or is dropped if it has closed.
type Reach {
  can_hold: List<Bool>,          // For each population, whether a lineage can be in it now.
  waiting: List<List<RouteId>>,  // For each population.
  untried: List<RouteId>,
}

fn Reach.new(plan: Plan) -> Reach {
  claim result.is_for(plan) and not result.can_hold.has(true)
  claim every id: RouteId {
    if plan.has_id(id) { result.untried.has(id) }
  }

  var untried = List<RouteId>()
  for to, routes in plan.routes {
    for slot in 0..routes.size {
      invariant every id: RouteId {
        untried.has(id) == (plan.has_id(id) and (id.to < to or (id.to == to and id.slot < slot)))
      }

      untried.push(RouteId { to, slot })
    }
  }

  count = plan.routes.size
  Reach {
    can_hold: List.filled(count, false),
    waiting: List.filled(count, List<RouteId>()),
    untried,
  }
}

fn Reach.places(self) -> List<Size> {
  claim every p, can_hold in @can_hold { result.has(p) == can_hold }

  var places = List<Size>()
  for population, can_hold in @can_hold {
    if can_hold { places.push(population) }
  }

  places
}

fn Reach.keep(edit self, appointment: Appointment, plan: Plan, among: Among) {
  proved require plan.is_valid() and appointment.is_from(plan) and @is_for(plan)

  claim @is_for(plan) and @tracks_all_of(old self, plan)
  claim if appointment.event is :route_opens(id) { @tracks(id, plan) }
  claim follows_step(old @can_hold, @can_hold, plan, among, appointment.instant())

  match appointment.event {
    :sample(sample) => if among.first <= sample < among.end {
      @set(plan.tips[sample].population, true)
    }
    :pulse(index) => @follow_pulse(plan.pulses[index])
    :founding(population) => @follow_founding(population, plan)
    :route_opens(id) => @untried.push(id)
    :route_closes(_) | :period(_, _) => {}
  }
}

fn Reach.set(edit self, population: Size, can_hold: Bool) {
  claim @can_hold == (old @can_hold).with_item_at(population, can_hold)
  claim @keeps_routes_of(old self)

  if @can_hold[population] == can_hold { return }
  @can_hold[population] = can_hold
  @untried.extend(@waiting[population])
  @waiting[population].clear()
}

fn Reach.follow_pulse(edit self, pulse: PlannedPulse) {
  claim @keeps_routes_of(old self)

  if not @can_hold[pulse.to] { return }
  @set(pulse.from, true)
  if pulse.share == 1.0 { @set(pulse.to, false) }
}

fn Reach.follow_founding(edit self, population: Size, plan: Plan) {
  proved require plan.is_valid()

  claim @keeps_routes_of(old self)
  claim every p, could_hold in old @can_hold {
    @can_hold[p]
      == (p != population
        and (could_hold
          or ((old @can_hold)[population]
            and plan.has_source(p, population, plan.first_date(population)))))
  }

  if not @can_hold[population] { return }
  sources = plan.sources(population)
  for source in sources {
    invariant @keeps_routes_of(old self)

    @set(source.population, true)
  }

  @set(population, false)
}

// Follows the routes that run just before this date, as far as they go.
fn Reach.migrate(edit self, date: F64, plan: Plan) {
  proved require plan.is_valid() and @is_for(plan)

  claim @is_for(plan) and @untried.is_empty() and is_spread(old @can_hold, @can_hold, plan, date)
  claim every id: RouteId {
    if (old self).tracks(id, plan) and runs(id, plan, date) { @tracks(id, plan) }
  }

  while @untried.pop() is some(id) {
    decreases (@can_hold.count(can_hold => not can_hold), @untried.size)
    invariant every other: RouteId {
      if (old self).tracks(other, plan) and runs(other, plan, date) { @tracks(other, plan) }
    }

    route = plan.route(id)
    if not route.runs_just_before(date) { continue }
    if @can_hold[id.to] {
      @set(route.from, true)
      @waiting[route.from].push(id)
    } else {
      @waiting[id.to].push(id)
    }
  }
}
