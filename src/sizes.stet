// How a population's size changes over time.

// The population has this size from `date` on. The change is sudden, unless it began at the date
// `since`, and then the size grows or shrinks exponentially in between.
pub data Resize { date: F64, size: F64, since: F64? = none }

internal fn Resize.start(self) -> F64 { @since else @date }

// A stretch of time in which the size is steady, or changes exponentially by a factor of 2 at most.
// That limit lets merges be proposed at the rate for the smallest size, and half or more be kept.
pub data Period { start: F64, end: F64, start_size: F64, end_size: F64 }

pub fn Period.smallest_size(self) -> F64 { min(@start_size, @end_size) }

pub fn Period.size_at(self, date: F64) -> F64 {
  // A steady period may have no start or no end.
  if @start_size == @end_size { return @start_size }
  @start_size * (@end_size / @start_size).pow((date - @start) / (@end - @start))
}

// Cuts all of time into periods, earliest first. The resizes have to be valid and in order.
pub fn periods(first_size: F64, resizes: [Resize]) -> List<Period> {
  claim every period in result { period.start < period.end }

  var all = List<Period>(), size = first_size, start = -F64.infinity()
  for resize in resizes {
    all.push(steady(start, resize.start(), size))
    all.append(gradual(size, resize))
    (size, start) = (resize.size, resize.date)
  }

  all.push(steady(start, F64.infinity(), size))
  all.retain(period => period.start < period.end)
  all
}

fn steady(start: F64, end: F64, size: F64) -> Period {
  Period { start, end, start_size: size, end_size: size }
}

fn gradual(old_size: F64, resize: Resize) -> List<Period> {
  since = resize.since else return []

  // The ratio of two sizes could overflow, so this works with their logarithms.
  doublings = resize.size.log2() - old_size.log2()
  count = doublings.abs().ceil().to_int() else panic("sizes are finite and positive")
  var steps = List<Period>(), start = since, start_size = old_size
  for step in 1..count {
    fraction = F64(step) / F64(count)
    end = since + fraction * (resize.date - since)
    end_size = (old_size.log2() + fraction * doublings).exp2()
    steps.push(Period { start, end, start_size, end_size })
    (start, start_size) = (end, end_size)
  }

  steps.push(Period { start, end: resize.date, start_size, end_size: resize.size })
  steps
}
