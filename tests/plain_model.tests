// Compares the package with a slow model that goes back in tiny steps, and tosses a coin for every
// lineage and every pair at each one. The model calls none of the package's code.

import lineage { Founding, Migration, Population, Pulse, Resize, Sample, Source, Tree, World }
import random { Rng }
import ./helpers { estimate, root_date, samples_of }

// No two sizes or rates are alike, so mixing any of them up changes the answer.
const undated = World {
  populations: [
    Population { name: "a", size: 1.0, resizes: [Resize { since: -6.0, date: -1.0, size: 12.0 }] },
    Population { name: "b", size: 3.0, resizes: [Resize { date: -3.0, size: 1.5 }] },
    Population { name: "c", size: 2.0 },
  ],
  migrations: [
    Migration { from: "b", to: "a", rate: 0.1 },
    Migration { from: "c", to: "a", rate: 0.3 },
    Migration { from: "a", to: "b", rate: 0.2 },
    Migration { from: "b", to: "c", rate: 0.4 },
  ],
  generation: 2.0,
}

// The same, except that "a" is founded as it begins to grow, and contact comes and goes.
fn dated() -> World {
  var world = copy undated
  sources: List<Source> = [
    Source { population: "b", share: 0.35 },
    Source { population: "c", share: 0.65 },
  ]
  world.populations[0].founding = Founding { date: -6.0, sources }
  world.migrations[1].end = -1.5
  world.migrations.push(Migration { from: "c", to: "b", rate: 0.25, start: -9.0 })
  world.migrations.push(Migration { from: "a", to: "b", rate: 0.5, start: -8.0, end: -2.5 })
  world.pulses = [
    Pulse { from: "c", to: "a", date: -2.0, share: 0.15 },
    Pulse { from: "a", to: "c", date: -6.0, share: 0.45 },
    Pulse { from: "a", to: "b", date: -2.0, share: 0.6 },
  ]

  world
}

const step = 1.0 / 64.0

fn size_of(population: Str, date: F64) -> F64 {
  match population {
    "a" => (12.0).pow((date.clamp(-6.0, -1.0) + 6.0) / 5.0)
    "b" => if date < -3.0 { 3.0 } else { 1.5 }
    else => 2.0
  }
}

// The measures of a tree that are compared.
type Measure = height | length | moves | merges_in_a | merges_in_b | first_sample_branch

data Line { population: Text, is_first_sample: Bool }

fn measure_model(world: World, samples: [Sample], edit rng: Rng) -> List<F64> {
  var measures = List.filled(Measure.all.size, 0.0), lines = List<Line>(), date = 0.0
  loop {
    for i, sample in samples {
      if sample.date == date {
        lines.push(Line { population: sample.population, is_first_sample: i == 0 })
      }
    }

    if lines.size == 1 and samples.all(sample => sample.date >= date) { return measures }
    for edit line in lines {
      measures[Int(Measure.moves)] += line.jump(world, date, edit rng)
    }

    date -= step
    measures[Int(Measure.height)] += step
    measures[Int(Measure.length)] += step * F64(lines.size)
    if lines.any(line => line.is_first_sample) {
      measures[Int(Measure.first_sample_branch)] += step
    }

    for edit line in lines {
      for migration in world.migrations {
        if migration.to == line.population
            and is_running(migration, world, date)
            and rng.chance(migration.rate * step) {
          line.population = migration.from
          measures[Int(Measure.moves)] += 1.0
          break
        }
      }
    }

    if merging_pair(world, lines, date, edit rng) is some((i, j)) {
      if lines[i].population == "a" { measures[Int(Measure.merges_in_a)] += 1.0 }
      if lines[i].population == "b" { measures[Int(Measure.merges_in_b)] += 1.0 }
      lines[i].is_first_sample = false
      lines.remove(j)
    }
  }
}

// Goes back through a date's pulses and then its foundings, and returns the number of moves.
fn Line.jump(edit self, world: World, date: F64, edit rng: Rng) -> F64 {
  var moves = 0.0
  for pulse in reverse world.pulses {
    if pulse.date == date and pulse.to == @population and rng.chance(pulse.share) {
      @population = pulse.from
      moves += 1.0
    }
  }

  for population in world.populations {
    founding = population.founding else continue
    if founding.date != date or population.name != @population { continue }
    [first, second] = founding.sources else panic("the model's founding has two sources")
    @population = if rng.chance(first.share) { first.population } else { second.population }
    moves += 1.0
  }

  moves
}

// Whether the migration runs in the step that begins at this date.
fn is_running(migration: Migration, world: World, date: F64) -> Bool {
  (migration.start else date) <= date < (migration.end else F64.infinity())
    and not world.populations.any(
      population => population.founding is some(founding)
        and date < founding.date
        and (population.name == migration.from or population.name == migration.to)
    )
}

fn merging_pair(world: World, lines: [Line], date: F64, edit rng: Rng) -> (Int, Int)? {
  for j in 0..lines.size {
    for i in 0..j {
      if lines[i].population != lines[j].population { continue }
      if rng.chance(step / world.generation / size_of(lines[i].population, date)) { return (i, j) }
    }
  }

  none
}

fn measure_tree(tree: Tree, measure: Measure) -> F64 {
  ancestors = tree.nodes[tree.sample_count..]
  match measure {
    :height => -root_date(tree)
    :length => tree.total_length()
    :moves => F64(tree.nodes.sum(node => node.moves.size))
    :merges_in_a => F64(ancestors.count(node => node.population == 0))
    :merges_in_b => F64(ancestors.count(node => node.population == 1))
    :first_sample_branch => tree.branch_length(0)
  }
}

test "trees are like those of a model that goes back in tiny steps" {
  set_time_limit(120s)
  world = each(undated, dated())
  samples = samples_of(3, "a") + samples_of(2, "b", -2.0) + samples_of(1, "c", -4.5)
  var rng = random.new(1)
  trees = List.filled_by(20_000, _ => lineage.grow(world, samples, edit rng))
  models = List.filled_by(4000, _ => measure_model(world, samples, edit rng))
  for measure in Measure.all {
    real = estimate(trees.map(tree => measure_tree(tree, measure)))
    model = estimate(models.map(measures => measures[Int(measure)]))
    expect real.minus(model).fits(0.0)
  }
}
