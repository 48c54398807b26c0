fn size_on(date: F64, all: [Period]) -> F64 {
  [period] = all.filter(each => each.start <= date < each.end) else panic("not in one period")
  period.size_at(date)
}

test "a size is steady before, between and after its changes" {
  all = periods(100.0, [
    Resize { since: 1000.0, date: 1300.0, size: 100_000.0 },
    Resize { date: 1348.0, size: 7.0 },
  ])

  (date, size) = each(
    (-1e9, 100.0),
    (1000.0, 100.0),
    (1100.0, 1000.0),
    (1200.0, 10_000.0),
    (1347.0, 100_000.0),
    (1348.0, 7.0),
    (1e9, 7.0),
  )

  expect size_on(date, all).is_near(size, 1e-6)
}

test "of two sudden changes on one date, the second holds" {
  all = periods(1.0, [Resize { date: 5.0, size: 2.0 }, Resize { date: 5.0, size: 3.0 }])
  expect size_on(4.0, all) == 1.0 and size_on(5.0, all) == 3.0
}

test "periods cover all time, and none more than doubles or halves the size" {
  first_size = each(1e-300, 1.0, 3.0, F64.max_value())
  size = each(1e-300, 1.0, 1000.0, F64.max_value())
  (since, date) = each((0.0, 10.0), (5.0, 5.0), (1e18, 1e18 + 256.0))
  all = periods(first_size, [Resize { since, date, size }])
  expect all[0].start == -F64.infinity() and all[all.size - 1].end == F64.infinity()
  for i in 1..all.size { expect all[i - 1].end == all[i].start }
  expect all.all(period => 0.499 < period.end_size / period.start_size < 2.001)
}
