// Finds where lineages can be once they've been traced back past every date. It keeps the same
// appointments as the simulation, but follows every outcome that has any chance.
//
// Merges are left out. None is certain in a limited time, and none takes a lineage anywhere new.

part proofs/reach

import ./appointments { Appointment, has_opening, has_step, is_schedule }
import ./instants { Instant, distant_past, end_of }
import ./plan as plans { Among, Plan, PlannedPulse, RouteId }

// Returns the populations that these samples can be traced to, in the distant past.
pub fn distant_places(plan: Plan, appointments: [Appointment], among: Among) -> List<Size> {
  proved require plan.is_valid() and is_schedule(appointments, plan)

  claim every p in 0..plan.routes.size { result.has(p) == plan.reaches(among, p, distant_past()) }

  var reach = Reach.new(plan)
  spec var now = start_of_next(appointments, 0)
  proof search_begins(plan, appointments, among)
  for at, appointment in appointments {
    // The search knows exactly where lineages can be, at the instant that it has come back to.
    invariant is_exact(reach.can_hold, plan, among, now) and is_between(now, appointments, at)
    invariant reach.is_for(plan) and reach.is_ready(plan, appointments, at)

    spec before = reach
    reach.keep(appointment, plan, among)
    proof appointment_is_kept(plan, appointments, among, at, now, before.can_hold, reach.can_hold)
    spec now = after_keeping(appointment, now)

    // Migration takes time, so there's none between the events of one date.
    if appointments.get(at + 1)?.date != appointment.date {
      spec kept = reach
      reach.migrate(appointment.date, plan)
      proof routes_are_followed(plan, appointments, at, kept, reach)
      proof time_passes(plan, appointments, among, at, now, kept.can_hold, reach.can_hold)
      spec now = start_of_next(appointments, at + 1)
    }
  }

  reach.places()
}

// Trying every route at every date would be quadratic. So once a route has been tried, it waits for
// a change in the one population that could make it matter again, or is dropped if it has closed.
// It only goes from `entrances` to `exits` and back when both its populations have been emptied.
//
// Those two are named as lineages are traced, backward in time, which is opposite to the way that
// migrants go. So a route is an exit from its `to`, and an entrance to its `from`.
type Reach {
  can_hold: List<Bool>,  // For each population, whether a lineage can be in it now.
  // For each population that can't hold a lineage, routes out of it, to try as soon as it can.
  exits: List<List<RouteId>>,
  // For each population, routes that have led lineages into it, to try again if it's emptied.
  entrances: List<List<RouteId>>,
  emptied: List<Size>,  // The populations that have been emptied on this date.
  untried: List<RouteId>,
}

fn Reach.new(plan: Plan) -> Reach {
  claim result.is_for(plan) and not result.can_hold.has(true)
  claim every id: RouteId {
    if plan.has_id(id) { result.untried.has(id) }
  }

  var untried = List<RouteId>()
  for to, routes in plan.routes {
    for slot in 0..routes.size {
      invariant every id: RouteId {
        untried.has(id) == (plan.has_id(id) and (id.to < to or (id.to == to and id.slot < slot)))
      }

      untried.push(RouteId { to, slot })
    }
  }

  count = plan.routes.size
  Reach {
    can_hold: List.filled(count, false),
    exits: List.filled(count, List<RouteId>()),
    entrances: List.filled(count, List<RouteId>()),
    emptied: [],
    untried,
  }
}

fn Reach.places(self) -> List<Size> {
  claim every p, can_hold in @can_hold { result.has(p) == can_hold }

  var places = List<Size>()
  for population, can_hold in @can_hold {
    if can_hold { places.push(population) }
  }

  places
}

fn Reach.keep(edit self, appointment: Appointment, plan: Plan, among: Among) {
  proved require plan.is_valid() and appointment.is_from(plan) and @is_for(plan)

  claim @is_for(plan) and @tracks_all_of(old self, plan)
  claim if appointment.event is :route_opens(id) { @tracks(id, plan) }
  claim follows_step(old @can_hold, @can_hold, plan, among, appointment.instant())

  match appointment.event {
    :sample(sample) => if among.first <= sample < among.end { @fill(plan.tips[sample].population) }
    :pulse(index) => @follow_pulse(plan.pulses[index])
    :founding(population) => @follow_founding(population, plan)
    :route_opens(id) => @untried.push(id)
    :route_closes(_) | :period(_, _) => {}
  }
}

fn Reach.fill(edit self, population: Size) {
  claim @can_hold == (old @can_hold).with_item_at(population, true)
  claim @keeps_routes_of(old self)

  if @can_hold[population] { return }
  @can_hold[population] = true
  @untried.extend(@exits[population])
  @exits[population].clear()
}

fn Reach.empty(edit self, population: Size) {
  claim @can_hold == (old @can_hold).with_item_at(population, false)
  claim @keeps_routes_of(old self)

  @can_hold[population] = false
  @emptied.push(population)
}

fn Reach.follow_pulse(edit self, pulse: PlannedPulse) {
  claim @keeps_routes_of(old self)

  if not @can_hold[pulse.to] { return }
  @fill(pulse.from)
  if pulse.share == 1.0 { @empty(pulse.to) }
}

fn Reach.follow_founding(edit self, population: Size, plan: Plan) {
  proved require plan.is_valid()

  claim @keeps_routes_of(old self)
  claim every p, could_hold in old @can_hold {
    @can_hold[p]
      == (p != population
        and (could_hold
          or ((old @can_hold)[population]
            and plan.has_source(p, population, plan.first_date(population)))))
  }

  if not @can_hold[population] { return }
  sources = plan.sources(population)
  for source in sources { @fill(source.population) }

  @empty(population)
}

// Follows the routes that run just before this date, as far as they go.
fn Reach.migrate(edit self, date: F64, plan: Plan) {
  proved require plan.is_valid() and @is_for(plan)

  claim @untried.is_empty() and @emptied.is_empty() and @has_migrated_from(old self, plan, date)

  while @emptied.last() is some(population) {
    decreases @emptied.size

    @refill(population, date, plan)
    _ = @emptied.pop()
  }

  while @untried.pop() is some(id) {
    decreases (@can_hold.count(can_hold => not can_hold), @untried.size)
    invariant @has_migrated_from(old self, plan, date)

    @try_route(id, date, plan)
  }
}

// One way back in is enough, so the rest of a hub's many entrances are left waiting.
fn Reach.refill(edit self, population: Size, date: F64, plan: Plan) {
  proved require plan.is_valid() and @is_for(plan)

  claim @has_migrated_from(old self, plan, date)
  claim @can_hold[population] or @entrances[population].is_empty()

  while not @can_hold[population] and @entrances[population].pop() is some(id) {
    decreases (Int(not @can_hold[population]), @entrances[population].size)

    @try_route(id, date, plan)
  }
}

fn Reach.try_route(edit self, id: RouteId, date: F64, plan: Plan) {
  proved require plan.is_valid() and @is_for(plan)

  route = plan.route(id)
  if not route.runs_just_before(date) { return }
  if @can_hold[id.to] {
    @fill(route.from)
    @entrances[route.from].push(id)
  } else {
    @exits[id.to].push(id)
  }
}
