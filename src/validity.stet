// What valid input is. Only claims use this, and the checks are proved to agree with it.

part of world

pub spec fn World.is_valid_with(self, samples: [Sample]) -> Bool {
  0.0 < @generation < F64.infinity()
    and (every population in @populations { population.is_valid() })
    and @has_different_names()
    and (every population in @populations { population.has_valid_founding_in(self) })
    and (every migration in @migrations { migration.is_valid_in(self) })
    and (every pulse in @pulses { pulse.is_valid_in(self) })
    and samples.size >= 1
    and every sample in samples { sample.is_valid_in(self) }
}

// Whether the input has the fault that this error names. If it names none, the input has none.
pub spec fn World.bears_out(self, error: GrowError, samples: [Sample]) -> Bool {
  match error {
    :no_samples => samples.is_empty()
    :bad_generation => not 0.0 < @generation < F64.infinity()
    :duplicate_population(name) => @repeats_name(name)
    :unknown_population(name) => not @has_population(name)
      and ((any sample in samples { sample.population == name })
        or any migration in @migrations { migration.from == name or migration.to == name })
    :bad_size(name) => any population in @populations {
      population.name == name and population.has_bad_size()
    }
    :bad_resize(name, index) => any population in @populations {
      population.name == name and population.has_bad_dates_at(index)
    }
    :early_resize(name, index) => any population in @populations {
      population.name == name
        and population.resizes.get(index) is some(resize)
        and population.is_founded_after(resize.since else resize.date)
    }
    :bad_founding_date(name) => any population in @populations {
      population.name == name
        and population.founding is some(founding)
        and not founding.date.is_finite()
    }
    :bad_share_total(_)
      | :unknown_source(_, _)
      | :bad_source_share(_, _)
      | :late_source(_, _) => any population in @populations {
        population.has_faulty_founding(error, self)
      }
    :bad_migration_rate(from, to) => any migration in @migrations {
      migration.from == from and migration.to == to and not 0.0 <= migration.rate < F64.infinity()
    }
    :bad_migration_date(index) =>
      @migrations.get(index) is some(migration) and not migration.has_finite_dates()
    :backward_migration(index) =>
      @migrations.get(index) is some(migration) and migration.is_backward()
    :unknown_pulse_population(index, name) => @pulses.get(index) is some(pulse)
      and (pulse.from == name or pulse.to == name)
      and not @has_population(name)
    :bad_pulse_date(index) => @pulses.get(index) is some(pulse) and not pulse.date.is_finite()
    :bad_pulse_share(index) => @pulses.get(index) is some(pulse) and not 0.0 <= pulse.share <= 1.0
    :early_pulse(index, name) => @pulses.get(index) is some(pulse)
      and (pulse.from == name or pulse.to == name)
      and @founds_after(name, pulse.date)
    :bad_sample_date(name) => any sample in samples {
      sample.name == name and not sample.date.is_finite()
    }
    :early_sample(name, population) => any sample in samples {
      sample.name == name
        and sample.population == population
        and @founds_after(population, sample.date)
    }
    :never_meet(_, _) | :too_many_moves(_) | :out_of_range => @is_valid_with(samples)
  }
}

// Whether the error names a fault that the world has, whatever the samples are.
internal spec fn World.bears_out_alone(self, error: GrowError) -> Bool {
  error is not :no_samples and @bears_out(error, [])
}

// Whether the error names this population, and a fault that its sources have.
pub spec fn Population.has_faulty_founding(self, error: GrowError, world: World) -> Bool {
  founding = @founding else return false
  match error {
    :bad_share_total(name) => name == @name and not founding.adds_up()
    :unknown_source(name, from) => name == @name
      and not world.has_population(from)
      and any source in founding.sources { source.population == from }
    :bad_source_share(name, from) => name == @name and any source in founding.sources {
      source.population == from and not 0.0 <= source.share <= 1.0
    }
    :late_source(name, from) => name == @name
      and world.founds_on_or_after(from, founding.date)
      and any source in founding.sources { source.population == from }
    else => false
  }
}

pub spec fn World.repeats_name(self, name: Str) -> Bool {
  any j in 0..@populations.size {
    any i in 0..j { @is_named(i, name) and @is_named(j, name) }
  }
}

pub spec fn Population.has_bad_size(self) -> Bool {
  not 0.0 < @size < F64.infinity()
    or any resize in @resizes { not 0.0 < resize.size < F64.infinity() }
}

// Whether this resize's dates aren't finite, or aren't in order.
pub spec fn Population.has_bad_dates_at(self, index: Int) -> Bool {
  resize = @resizes.get(index) else return false
  start = resize.since else resize.date
  not (start <= resize.date and (resize.date - start).is_finite())
    or (@resizes.get(index - 1) is some(previous) and start < previous.date)
}

pub spec fn Population.is_valid(self) -> Bool {
  0.0 < @size < F64.infinity()
    and @has_finite_founding()
    and (every resize in @resizes {
      is_valid_resize(resize) and not @is_founded_after(resize.since else resize.date)
    })
    and every i in 1..@resizes.size {
      @resizes[i - 1].date <= (@resizes[i].since else @resizes[i].date)
    }
}

// Its duration is only finite if its dates are.
pub spec fn is_valid_resize(resize: Resize) -> Bool {
  start = resize.since else resize.date
  0.0 < resize.size < F64.infinity() and start <= resize.date and (resize.date - start).is_finite()
}

pub spec fn World.has_finite_foundings(self) -> Bool {
  every population in @populations { population.has_finite_founding() }
}

pub spec fn Population.has_finite_founding(self) -> Bool {
  if @founding is some(founding) { founding.date.is_finite() }
}

pub spec fn Population.has_valid_founding_in(self, world: World) -> Bool {
  if @founding is some(founding) { founding.is_valid_in(world) }
}

pub spec fn Founding.is_valid_in(self, world: World) -> Bool {
  @adds_up() and every source in @sources {
    world.has_population(source.population)
      and 0.0 <= source.share <= 1.0
      and not world.founds_on_or_after(source.population, @date)
  }
}

pub spec fn Founding.adds_up(self) -> Bool { (@total_share() - 1.0).abs() <= 1e-9 }

pub spec fn Migration.is_valid_in(self, world: World) -> Bool {
  world.has_population(@from)
    and world.has_population(@to)
    and 0.0 <= @rate < F64.infinity()
    and @has_finite_dates()
    and not @is_backward()
}

pub spec fn Migration.has_finite_dates(self) -> Bool {
  (if @start is some(start) { start.is_finite() }) and if @end is some(end) { end.is_finite() }
}

pub spec fn Migration.is_backward(self) -> Bool {
  @start is some(start) and @end is some(end) and end < start
}

pub spec fn Pulse.is_valid_in(self, world: World) -> Bool {
  world.has_population(@from)
    and world.has_population(@to)
    and @date.is_finite()
    and 0.0 <= @share <= 1.0
    and not world.founds_after(@from, @date)
    and not world.founds_after(@to, @date)
}

pub spec fn Sample.is_valid_in(self, world: World) -> Bool {
  world.has_population(@population)
    and @date.is_finite()
    and not world.founds_after(@population, @date)
}

pub spec fn Population.is_founded_after(self, date: F64) -> Bool {
  @founding is some(founding) and founding.date > date
}

pub spec fn World.founds_after(self, name: Str, date: F64) -> Bool {
  any population in @populations {
    population.name == name and population.is_founded_after(date)
  }
}

pub spec fn World.founds_on_or_after(self, name: Str, date: F64) -> Bool {
  any population in @populations {
    population.name == name and population.founding is some(founding) and founding.date >= date
  }
}

pub spec fn World.has_population(self, name: Str) -> Bool {
  any population in @populations { population.name == name }
}

pub spec fn World.has_different_names(self) -> Bool {
  every j in 0..@populations.size {
    every i in 0..j { @populations[i].name != @populations[j].name }
  }
}
