// Generated worlds, with ties, extreme numbers, missing routes and samples in any order.

import lineage { Migration, Population, Resize, Sample, Tree, World }
import random
import ./helpers { grow_from, islands, samples_of }

type Place = a | b | c

table Amount | value: F64 {
  one        | 1.0
  half       | 0.5
  many       | 30.0
  tiny       | 1e-20
  huge       | 1e20
  least      | 5e-324
  most       | 1.7e308
}

table Date   | value: F64 {
  zero       | 0.0
  before     | -1.0
  after      | 7.5
  far_past   | -1e18
  far_future | 1e300
}

data Sizes { first: Amount, resizes: List<(Date, Amount, Bool)> }
data Draft { sizes: [Sizes; 3], routes: List<(Place, Place, Amount)>, samples: List<(Place, Date)> }

fn Draft.world(self) -> World {
  World {
    populations: Place.all.map(place => population(place, @sizes[Int(place)])),
    migrations: @routes.map(((from, to, rate)) => Migration {
      from: from.name,
      to: to.name,
      rate: rate.value,
    }),
  }
}

fn population(place: Place, sizes: Sizes) -> Population {
  var resizes = List<Resize>()
  for (date, size, is_gradual) in sizes.resizes.sorted_by(resize => resize.0.value) {
    since = if is_gradual { resizes.last()?.date } else { none }
    resizes.push(Resize { date: date.value, size: size.value, since })
  }

  Population { name: place.name, size: sizes.first.value, resizes }
}

// Follows each sample's lineage back to the root, as someone checking a tree by hand would.
fn expect_unbroken_lineages(tree: Tree, world: World, samples: [Sample]) {
  // The ancestors are numbered from the latest to the earliest.
  for node in tree.sample_count..tree.root() {
    expect tree.nodes[node + 1].date <= tree.nodes[node].date
  }

  for start, sample in samples {
    var node = start, place = copy sample.population, date = sample.date
    loop {
      expect world.populations[tree.nodes[node].population].name == place
      expect tree.nodes[node].date <= date
      date = tree.nodes[node].date
      for move in tree.nodes[node].moves {
        from = world.populations[move.from].name
        expect move.date <= date and from != place
        expect world.migrations.any(migration => migration.from == from and migration.to == place)
        (place, date) = (from, move.date)
      }

      node = tree.nodes[node].parent else break
    }

    expect node == tree.root()
  }
}

test "any valid world gives a true history or a fitting reason" (draft: Draft, seed: Int) {
  world = draft.world()
  samples = draft.samples.map(((place, date)) => Sample {
    name: "",
    date: date.value,
    population: place.name,
  })

  var rng = random.new(seed)
  tree = lineage.grow(world, samples, edit rng, max_moves: 2000) catch error {
    expect match error {
      :no_samples => samples.is_empty()
      :never_meet(a, b) =>
        a != b and not world.migrations.any(route => route.from == a and route.to == b)
      :too_many_moves(limit) => limit == 2000
      :out_of_range => draft.has_extreme_amount()
      else => false
    }

    return
  }

  expect_unbroken_lineages(tree, world, samples)
}

fn Draft.has_extreme_amount(self) -> Bool {
  amounts = @routes.map(route => route.2)
    + @sizes.flat_map(sizes => sizes.resizes.map(resize => resize.1) + [sizes.first])
  amounts.has(:least) or amounts.has(:most)
}

// Numbers that lineages from date 0 in "a" and "b" never meet: the sizes of those two from that
// date on, and the sizes and immigration of a colony that sends nobody back.
data Unmet { later_sizes: [Amount; 2], colony_sizes: [Amount; 2], colony_rates: [Amount; 8] }

fn Unmet.world(self) -> World {
  var world = islands(10.0, 0.1)
  for i, size in @later_sizes {
    world.populations[i].resizes.push(Resize { date: 0.0, size: size.value })
  }

  resizes: List<Resize> = [Resize { date: -1.0, size: @colony_sizes[1].value }]
  world.populations.push(Population { name: "c", size: @colony_sizes[0].value, resizes })
  for rate in @colony_rates {
    world.migrations.push(Migration { from: "a", to: "c", rate: rate.value })
  }

  world
}

test "sizes and rates that no lineage meets make no difference" (unmet: Unmet, seed: Int) {
  plain = Unmet { later_sizes: [:one; 2], colony_sizes: [:one; 2], colony_rates: [:one; 8] }
  samples = samples_of(3, "a") + samples_of(2, "b") + samples_of(2, "b", -3.0)
  expect grow_from(seed, unmet.world(), samples) == grow_from(seed, plain.world(), samples)
}

test "any numbers at all give a tree or a refusal" (
  size: F64,
  resizes: List<Resize>,
  dates: List<F64>,
  generation: F64,
) {
  world = World { populations: [Population { name: "a", size, resizes }], generation }
  samples = dates.map(date => Sample { name: "", date, population: "a" })
  var rng = random.new(1)
  tree = lineage.grow(world, samples, edit rng) catch _ { return }
  expect_unbroken_lineages(tree, world, samples)
}
