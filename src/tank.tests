import ./helpers { hour, hours }

fn sump(levels: [(Int, Liters)]) -> Gauge {
  Gauge.new(1000, 10, levels.map(((at, liters)) => Level { time: hour(at), liters }))
}

test "the change is the last level less the first, and the gauge may be wrong at both" {
  gauge = sump([(4, 300), (0, 700), (2, 900), (0, 700)])
  expect gauge.change(hours(0, 4)) == Measured { liters: -400, tolerance: 20 }
  expect gauge.change(hours(0, 2)) == Measured { liters: 200, tolerance: 20 }
  expect gauge.was_read_at(hour(2)) and not gauge.was_read_at(hour(each(-1, 3, 5)))
}

test "a level that wasn't read is estimated, but may have been empty or full" {
  gauge = sump([(1, 700), (5, 300)])
  expect gauge.change(hours(1, 2)) == Measured { liters: -100, tolerance: 10 + 600 }
  expect gauge.change(hours(4, 5)) == Measured { liters: -100, tolerance: 600 + 10 }
  expect gauge.change(hours(0, 6)) == Measured { liters: -400, tolerance: 700 + 700 }
  expect sump([]).change(hours(0, 1)) == Measured { liters: 0, tolerance: 1000 }
}

test "two different levels at one time are refused" {
  expect sump([(1, 5), (1, 6)]) fails Conflict { time: hour(1) }
}
