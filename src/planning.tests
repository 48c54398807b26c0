import ./sizes { Resize }

fn two_towns() -> World {
  World {
    populations: [Population { name: "Ely", size: 50.0 }, Population { name: "York", size: 80.0 }],
    migrations: [Migration { from: "York", to: "Ely", rate: 0.25 }],
  }
}

const from_york: List<Sample> = [Sample { name: "A", date: 1400.0, population: "York" }]

test "names become numbers, and a route leads back to where migrants come from" {
  plan = make_plan(two_towns(), from_york)
  expect plan.tips == [Tip { date: 1400.0, population: 1 }]
  expect plan.routes == [[Route { from: 1, rate: 0.25 }], []]
}

test "a migration that moves nobody makes no route" {
  var world = two_towns()
  world.migrations = [
    Migration { from: "York", to: "Ely", rate: 0.0 },
    Migration { from: "York", to: "York", rate: 0.9 },
  ]

  expect make_plan(world, from_york).routes.all(routes => routes.is_empty())
}

test "there has to be a sample" { expect make_plan(two_towns(), []) fails :no_samples }

test "a name has to belong to exactly one population" {
  var world = two_towns()
  stray = Sample { name: "B", date: 0.0, population: "Bath" }
  expect make_plan(world, [stray]) fails :unknown_population("Bath")

  (from, to) = each(("Bath", "Ely"), ("Ely", "Bath"))
  world.migrations.push(Migration { from, to, rate: 0.0 })
  expect make_plan(world, from_york) fails :unknown_population("Bath")

  world.populations.push(Population { name: "Ely", size: 1.0 })
  expect make_plan(world, from_york) fails :duplicate_population("Ely")
}

test "a size and a generation have to be finite and positive" {
  bad = each(0.0, -1.0, F64.infinity(), F64.nan())
  expect make_plan(World { ..two_towns(), generation: bad }, from_york) fails :bad_generation

  var world = two_towns()
  world.populations[0].size = bad
  expect make_plan(world, from_york) fails :bad_size("Ely")
}

test "a resize needs a valid size, and dates that are finite and in order" {
  var world = two_towns()
  first = Resize { since: 1000.0, date: 1100.0, size: 5.0 }
  world.populations[1].resizes = [first, Resize { since: 1100.0, date: 1100.0, size: 6.0 }]
  expect make_plan(world, from_york) succeeds

  (since, date) = each(
    (1050.0, 1200.0),
    (900.0, 950.0),
    (1300.0, 1200.0),
    (1200.0, F64.infinity()),
    (F64.nan(), 1200.0),
  )

  world.populations[1].resizes = [first, Resize { since, date, size: 6.0 }]
  expect make_plan(world, from_york) fails :bad_resize("York", 1)

  world.populations[1].resizes = [Resize { date: 1200.0, size: 0.0 }]
  expect make_plan(world, from_york) fails :bad_size("York")
}

test "a gradual resize can't last for ever, even if it's the first" {
  var world = two_towns()
  (since, date) = each((-F64.infinity(), 0.0), (-1e308, 1e308))
  world.populations[1].resizes = [Resize { since, date, size: 6.0 }]
  expect make_plan(world, from_york) fails :bad_resize("York", 0)
}

test "a rate has to be finite, and can't be negative" {
  var world = two_towns()
  world.migrations[0].rate = each(-0.5, F64.infinity(), F64.nan())
  expect make_plan(world, from_york) fails :bad_migration_rate("York", "Ely")
}

test "a sample's date has to be finite" {
  date = each(F64.infinity(), -F64.infinity(), F64.nan())
  expect make_plan(two_towns(), [
    Sample { name: "A", date, population: "Ely" },
  ]) fails :bad_sample_date("A")
}

test "populations that can never meet are named" {
  samples = from_york + [Sample { name: "B", date: 1300.0, population: "Ely" }]
  var world = two_towns()
  expect make_plan(world, samples) succeeds

  world.migrations[0].rate = 0.0
  expect make_plan(world, samples) fails :never_meet("Ely", "York")
}

test "two samples from a colony with two homelands are refused, but one isn't" {
  var world = two_towns()
  world.populations.push(Population { name: "Bath", size: 5.0 })
  world.migrations.push(Migration { from: "Bath", to: "Ely", rate: 0.1 })
  sample = Sample { name: "A", date: 1400.0, population: "Ely" }
  expect make_plan(world, [sample, sample]) fails :never_meet("York", "Bath")
  expect make_plan(world, [sample]) succeeds
}
