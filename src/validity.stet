// What valid input is. Only claims use this, and the checks are proved to agree with it.

part of world

pub spec fn World.is_valid_with(self, samples: [Sample]) -> Bool {
  0.0 < @generation < F64.infinity()
    and (every population in @populations { population.is_valid() })
    and @has_different_names()
    and (every migration in @migrations { migration.is_valid_in(self) })
    and samples.size >= 1
    and every sample in samples { sample.is_valid_in(self) }
}

pub spec fn Population.is_valid(self) -> Bool {
  0.0 < @size < F64.infinity()
    and (every resize in @resizes { is_valid_resize(resize) })
    and every i in 1..@resizes.size {
      @resizes[i - 1].date <= (@resizes[i].since else @resizes[i].date)
    }
}

// Its duration is only finite if its dates are.
pub spec fn is_valid_resize(resize: Resize) -> Bool {
  start = resize.since else resize.date
  0.0 < resize.size < F64.infinity() and start <= resize.date and (resize.date - start).is_finite()
}

pub spec fn Migration.is_valid_in(self, world: World) -> Bool {
  world.has_population(@from) and world.has_population(@to) and 0.0 <= @rate < F64.infinity()
}

pub spec fn Sample.is_valid_in(self, world: World) -> Bool {
  world.has_population(@population) and @date.is_finite()
}

pub spec fn World.has_population(self, name: Str) -> Bool {
  any population in @populations { population.name == name }
}

pub spec fn World.has_different_names(self) -> Bool {
  every j in 0..@populations.size {
    every i in 0..j { @populations[i].name != @populations[j].name }
  }
}
