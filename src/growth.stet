// Traces the samples' lineages back in time until one is left: the structured coalescent. Each
// merge and move is drawn directly, so the generations in between cost nothing.

part proofs/growth

import random { Rng }
import ./appointments { Appointment, is_schedule, schedule }
import ./plan { Plan, Route, RouteId }
import ./sizes { Period }
import ./tree { Cause, Forest, Move, Tree, count_moves }
import ./waits
import ./weights { Weights }
import ./world { GrowError }

pub fn grow(plan: Plan, take names: List<Text>, edit rng: Rng, max_moves: Size?) -> Tree {
  proved require plan.is_valid()

  claim if succeeds {
    result.sample_count == plan.tips.size and plan.is_followed_by(result.nodes)
  }

  claim if succeeds { result.names == old names }
  claim if succeeds and max_moves is some(limit) { count_moves(result.nodes) <= limit }
  claim if fails error { error is :out_of_range | :too_many_moves(_) }
  claim if fails :too_many_moves(limit) { max_moves == limit }

  var forest = Forest.new(plan.tips, plan.routes.size)
  var process = Process.new(plan, max_moves)
  appointments = schedule(plan)
  for at, appointment in appointments {
    invariant at == appointments.size or appointments[at].date <= forest.now
    invariant forest.now == if at == 0 { F64.infinity() } else { appointments[at - 1].date }
    invariant forest.is_complete() or has_left_founded(forest, appointments[..at])

    proof lineages_can_go_on(forest, plan, appointments, at, appointment.date)
    process.run_until(appointment.date, plan, edit forest, edit rng)
    proof founded_stay_empty(forest, plan, appointments, at)
    forest.go_back_to(appointment.date)
    spec due = forest
    process.keep(appointment, plan, edit forest, edit rng)
    proof appointment_leaves_founded(due, forest, plan, appointments, at)
  }

  // The lineages are sure to meet, so this only falls short if the date overflows.
  proof lineages_can_go_on(forest, plan, appointments, appointments.size, -F64.infinity())
  process.run_until(-F64.infinity(), plan, edit forest, edit rng)
  if not forest.is_complete() { fail GrowError.out_of_range }
  tree = forest.into_tree(names)
  if not tree.total_length().is_finite() { fail GrowError.out_of_range }
  tree
}

// The rates of the events that come by chance.
type Process {
  generation: F64,
  periods: List<Period>,  // For each population, the period that it's in now.
  route_rates: List<Weights>,  // For each population, the rate of each route for one lineage.
  rates: Weights,  // Entry 2p is the rate of merges in population p, and 2p + 1 of moves from it.
  move_count: Size = 0,
  max_moves: Size?,
}

fn Process.new(plan: Plan, max_moves: Size?) -> Process {
  Process {
    generation: plan.generation,
    periods: plan.periods.map(periods => periods[periods.size - 1]),
    route_rates: plan.routes.map(routes => Weights.of(routes.map(latest_rate))),
    rates: Weights.zeros(2 * plan.routes.size),
    max_moves,
  }
}

// A route's rate where tracing begins, which is after any end that it has.
fn latest_rate(route: Route) -> F64 {
  if route.end.is_finite() { 0.0 } else { route.rate }
}

fn Process.keep(
  edit self,
  appointment: Appointment,
  plan: Plan,
  edit forest: Forest,
  edit rng: Rng,
) {
  proved require plan.is_valid() and plan.is_followed_by(forest.nodes) and @has_counted(forest)
  proved require appointment.is_from(plan) and forest.now == appointment.date

  claim @has_counted(forest) and forest.nodes.size == (old forest).nodes.size
  claim plan.is_followed_by(forest.nodes) and forest.has_same_clock_and_samples(old forest)
  claim if succeeds { respects_foundings(appointment, old forest, forest, plan) }
  claim if fails error { error is :too_many_moves(limit) and @max_moves == limit }

  match appointment.event {
    :sample(sample) => {
      forest.start(sample)
      @refresh(plan.tips[sample].population, forest)
    }
    :pulse(index) => @trace_pulse(index, plan, edit forest, edit rng)
    :founding(population) => @trace_founding(population, plan, edit forest, edit rng)
    :period(population, period) => {
      @periods[population] = period
      @refresh(population, forest)
    }
    :route_opens(id) => @set_rate(id, plan.route(id).rate, forest)
    :route_closes(id) => @set_rate(id, 0.0, forest)
  }
}

fn Process.set_rate(edit self, id: RouteId, rate: F64, forest: Forest) {
  @route_rates[id.to].set(id.slot, rate)
  @refresh(id.to, forest)
}

// Draws the events back to the date `end`, or until the tree is complete.
fn Process.run_until(edit self, end: F64, plan: Plan, edit forest: Forest, edit rng: Rng) {
  proved require plan.is_valid() and end <= forest.now and plan.is_followed_by(forest.nodes)
  proved require forest.is_complete() or can_stay_until(end, forest, plan)
  proved require @has_counted(forest)

  claim @has_counted(forest)
  claim end <= forest.now and plan.is_followed_by(forest.nodes)
  claim forest.is_complete() or can_stay_until(end, forest, plan)
  claim if end == (old forest).now { identical(forest, old forest) }
  claim forest.sample_count == (old forest).sample_count
  claim if fails error { error is :out_of_range | :too_many_moves(_) }
  claim if fails :too_many_moves(limit) { @max_moves == limit and @move_count == limit }

  // The waits are added up and judged apart from the date, since a large date would round them.
  start = forest.now
  var elapsed = 0.0
  while not forest.is_complete() and @rates.total() != 0.0 {
    invariant end <= forest.now and plan.is_followed_by(forest.nodes)
    invariant forest.is_complete() or can_stay_until(end, forest, plan)
    invariant if end == start { identical(forest, old forest) }
    invariant elapsed >= 0.0 and start - elapsed <= forest.now

    elapsed += waits.draw(@rates.total(), edit rng)

    // Waits have no memory, so one that passes the end can be dropped.
    if not elapsed < start - end { return }
    date = max(start - elapsed, end)  // It can't round past the end, but the proof can't see that.

    // A rate that overflowed only matters now, since one that lasts no time brings no event.
    if not (date.is_finite() and @rates.total().is_finite()) { fail GrowError.out_of_range }
    forest.go_back_to(date)
    @draw_event(end, plan, edit forest, edit rng)
  }
}

fn Process.draw_event(edit self, end: F64, plan: Plan, edit forest: Forest, edit rng: Rng) {
  proved require plan.is_valid() and end <= forest.now and plan.is_followed_by(forest.nodes)
  proved require @has_counted(forest) and can_stay_until(end, forest, plan)
  proved require not forest.is_complete()

  claim @has_counted(forest) and can_stay_until(end, forest, plan)
  claim plan.is_followed_by(forest.nodes) and forest.has_same_clock_and_samples(old forest)

  choice = @rates.pick(rng.float())
  if choice % 2 == 0 {
    @merge_in(choice / 2, edit forest, edit rng)
  } else {
    @move_from(choice / 2, end, plan, edit forest, edit rng)
  }
}

fn Process.merge_in(edit self, population: Size, edit forest: Forest, edit rng: Rng) {
  claim forest.keeps_trails(old forest) and forest.has_same_clock_and_samples(old forest)
  claim count_moves(forest.nodes) == count_moves((old forest).nodes)
  claim forest.stays_where_it_was(old forest)

  // The merge was proposed at the rate for the period's smallest size. Keeping just this share of
  // the proposals gives exactly the rate for the size at this date.
  period = @periods[population]
  if not rng.chance(period.smallest_size() / period.size_at(forest.now)) { return }

  count = forest.lineages[population].size
  slot = rng.below(count)
  other_slot = (slot + 1 + rng.below(count - 1)) % count
  forest.merge(population, slot, other_slot)
  @refresh(population, forest)
}

fn Process.move_from(
  edit self,
  population: Size,
  end: F64,
  plan: Plan,
  edit forest: Forest,
  edit rng: Rng,
) {
  proved require plan.is_valid() and end <= forest.now and plan.is_followed_by(forest.nodes)
  proved require @has_counted(forest) and can_stay_until(end, forest, plan)
  proved require not forest.is_complete()

  claim @has_counted(forest) and can_stay_until(end, forest, plan)
  claim plan.is_followed_by(forest.nodes) and forest.has_same_clock_and_samples(old forest)

  // A move that's refused mustn't draw anything, since a caller may try again with the same Rng.
  @check_move_limit()
  route = plan.routes[population][@route_rates[population].pick(rng.float())]

  // Nothing proves that a weight of 0 is never picked, so the claims rest on this check.
  if not (route.start <= end and forest.now <= route.end) {
    panic("a closed route has a rate of 0")
  }

  slot = rng.below(forest.lineages[population].size)
  @trace_move(route.from, population, slot, :migration, edit forest)
}

fn Process.trace_pulse(edit self, index: Size, plan: Plan, edit forest: Forest, edit rng: Rng) {
  proved require plan.is_valid() and plan.is_followed_by(forest.nodes) and @has_counted(forest)
  proved require plan.pulses.get(index) is some(due) and due.moves(due.from, due.to, forest.now)

  claim @has_counted(forest) and forest.nodes.size == (old forest).nodes.size
  claim plan.is_followed_by(forest.nodes) and forest.has_same_clock_and_samples(old forest)
  claim every p: Size {
    if forest.occupies(p) { (old forest).occupies(p) or p == plan.pulses[index].from }
  }

  if forest.is_complete() { return }
  pulse = plan.pulses[index]

  // The last lineage fills the slot of one that leaves, so in this order each gets just one chance.
  for slot in reverse 0..forest.lineages[pulse.to].size {
    if rng.chance(pulse.share) { @trace_move(pulse.from, pulse.to, slot, :pulse, edit forest) }
  }
}

fn Process.trace_founding(
  edit self,
  population: Size,
  plan: Plan,
  edit forest: Forest,
  edit rng: Rng,
) {
  proved require plan.is_valid() and plan.is_followed_by(forest.nodes) and @has_counted(forest)
  proved require forest.now == plan.first_date(population)

  claim @has_counted(forest) and forest.nodes.size == (old forest).nodes.size
  claim plan.is_followed_by(forest.nodes) and forest.has_same_clock_and_samples(old forest)
  claim every p: Size {
    if forest.occupies(p) { (old forest).occupies(p) or plan.first_date(p) < forest.now }
  }

  claim if succeeds { forest.is_complete() or not forest.occupies(population) }

  if forest.is_complete() { return }

  sources = plan.sources(population)
  shares = Weights.of(sources.map(source => source.share))
  for slot in reverse 0..forest.lineages[population].size {
    invariant forest.lineages.get(population) is some(present) and present.size == slot

    source = sources[shares.pick(rng.float())]
    prove plan.allows(Move {
      date: forest.now,
      from: source.population,
      to: population,
      cause: :founding,
    })

    @trace_move(source.population, population, slot, :founding, edit forest)
  }
}

fn Process.trace_move(
  edit self,
  from: Size,
  to: Size,
  slot: Size,
  cause: Cause,
  edit forest: Forest,
) {
  proved require @has_counted(forest) and not forest.is_complete()

  claim @has_counted(forest)
  claim forest.has_only_added(Move { date: forest.now, from, to, cause }, old forest)

  @check_move_limit()
  @move_count += 1

  forest.trace_move(from, to, slot, cause)
  @refresh(to, forest)
  @refresh(from, forest)
}

fn Process.check_move_limit(self) {
  if @move_count == @max_moves { fail GrowError.too_many_moves(@move_count) }
}

// Works out a population's rates again, after its lineages or its period have changed.
fn Process.refresh(edit self, population: Size, forest: Forest) {
  count = F64(forest.lineages[population].size)
  pairs = count * (count - 1.0) / 2.0
  @rates.set(2 * population, pairs / @periods[population].smallest_size() / @generation)

  // The routes' total may have overflowed, and 0 times infinity isn't 0.
  move_rate = if count == 0.0 { 0.0 } else { count * @route_rates[population].total() }
  @rates.set(2 * population + 1, move_rate)
}

// Whether each move so far has been counted once, and they're within the caller's limit.
spec fn Process.has_counted(self, forest: Forest) -> Bool {
  @move_count == count_moves(forest.nodes) and if @max_moves is some(limit) { @move_count <= limit }
}
