import ./helpers { hour, hours }

fn log(rows: [(Int, Entry)], limit: Limit? = none) -> History {
  History.new(rows.map(((at, entry)) => Row { time: hour(at), entry }), limit)
}

test "use is the difference between readings, in any order and with repeats" {
  history = log([(2, :reading(1500)), (0, :reading(500)), (1, :reading(600)), (0, :reading(500))])
  expect history.measure(hours(0, 2), 2) == Measured { liters: 1000, tolerance: 20 }
  expect history.measure(hours(0, 1), 2) == Measured { liters: 100, tolerance: 2 }
}

test "two different readings at one time are refused" {
  expect log([(1, :reading(5)), (1, :reading(6))]) fails Conflict { time: hour(1) }
  expect log([(1, :replaced(5)), (1, :replaced(6))]) fails Conflict { time: hour(1) }
}

test "readings have to cover the period" {
  history = log([(1, :reading(0)), (3, :reading(10))])
  expect history.measure(hours(0, 3), 0) fails :first_read_late(hour(1))
  expect history.measure(hours(1, 4), 0) fails :last_read_early(hour(3))
  expect log([]).measure(hours(0, 1), 0) fails :never_read
}

test "a period that cuts between readings gets an estimate, and a tolerance to cover it" {
  history = log([(0, :reading(0)), (4, :reading(400)), (8, :reading(1400))])
  expect history.measure(hours(1, 8), 0) == Measured { liters: 1300, tolerance: 300 }
  expect history.measure(hours(0, 5), 1) == Measured { liters: 650, tolerance: 750 + 14 }
  expect history.measure(hours(1, 2), 0) == Measured { liters: 100, tolerance: 300 }
}

test "a replacement isn't use, whatever the new dial starts at" (start: u32) {
  history = log([
    (0, :reading(5000)),
    (1, :replaced(start)),
    (1, :reading(5100)),
    (2, :reading(Int(start) + 30)),
  ])
  expect history.measure(hours(1, 2), 0).liters == 30
  if start == 5100 {
    expect history.measure(hours(0, 2), 0) fails :no_final_reading(hour(1))
    return
  }

  expect history.measure(hours(0, 2), 0).liters == 130
  expect history.measure(hours(0, 1), 0).liters == 100
}

test "without the old meter's final reading, the time before a replacement is unknown" {
  history = log([(0, :reading(50)), (1, :replaced(9000)), (2, :reading(9030))])
  expect history.measure(hours(0, 2), 0) fails :no_final_reading(hour(1))
  expect history.measure(hours(1, 2), 0).liters == 30
}

test "a new meter's first reading isn't taken for the old meter's last when it's listed twice" {
  history = log([(0, :reading(50)), (1, :reading(9000)), (1, :replaced(9000)), (2, :reading(9030))])
  expect history.measure(hours(0, 2), 0) fails :no_final_reading(hour(1))
  expect history.measure(hours(1, 2), 0).liters == 30
}

test "nor is it when the old meter is recorded as failed at the same time" {
  history = log([
    (0, :reading(50)),
    (1, :reading(9000)),
    (1, :failed),
    (1, :replaced(9000)),
    (2, :reading(9030)),
  ])
  expect history.measure(hours(0, 2), 0) fails :reported_failed(hour(1))
  expect history.measure(hours(1, 2), 0).liters == 30
}

test "a failure lasts from the reading before it until a replacement" {
  history = log([
    (0, :reading(0)),
    (1, :reading(10)),
    (2, :failed),
    (3, :reading(12)),
    (4, :reading(13)),
    (4, :replaced(0)),
    (5, :reading(7)),
  ])
  start = each(1..4)
  expect history.measure(hours(start, start + 1), 0) fails :reported_failed(hour(2))
  expect history.measure(hours(0, 1), 0).liters == 10
  expect history.measure(hours(4, 5), 0).liters == 7
}

test "a reading that's taken as the meter is found to have failed isn't trusted" {
  var rows: List<(Int, Entry)> = [
    (0, :reading(0)),
    (1, :reading(9)),
    (2, :reading(9)),
    (2, :failed),
  ]
  if each(false, true) { rows.append([(2, :replaced(0)), (3, :reading(7))]) }
  expect log(rows).measure(hours(0, 2), 0) fails :reported_failed(hour(2))
  expect log(rows).measure(hours(0, 1), 0).liters == 9
}

test "a failure that's recorded twice dates from the first time" {
  history = log([(0, :reading(0)), (1, :failed), (2, :failed), (3, :reading(9))])
  expect history.measure(hours(2, 3), 0) fails :reported_failed(hour(1))
}

test "a meter wasn't read around a time that's outside its log" {
  history = log([(1, :reading(0)), (2, :reading(5))])
  expect not history.was_read_around(hour(each(0, 3)), 5h)
}

test "a stray reading, high or low, is never counted" {
  dials: List<Liters> = [100, 110, 120, each(0, 9000), 140, 150, 160]
  history = History.new(List.filled_by(7, at => Row { time: hour(at), entry: :reading(dials[at]) }))
  expect history.measure(each(hours(2, 3), hours(3, 4)), 0) fails :ran_backward(_)
  expect history.measure(hours(0, 1), 0).liters == 10
  expect history.measure(hours(5, 6), 0).liters == 10
}

test "neither reading of a rise that's too fast is trusted, even on its other side" {
  dials: List<Liters> = [0, 10, 20, 31, 41, 51]
  history = log(List.filled_by(6, at => (at, Entry.reading(dials[at]))), limit: 10)
  start = each(1..4)
  expect history.measure(hours(start, start + 1), 5) fails :rose_too_fast(hour(3))
  expect history.measure(each(hours(0, 1), hours(4, 5)), 0).liters == 10
}

test "a reading that a dial jumped to is untrusted while it's shown, and as the dial moves on" {
  (wrong, fault): (Liters, Fault) =
    each((0, :ran_backward(hour(2))), (9000, :rose_too_fast(hour(2))))
  dials: List<Liters> = [100, 110, wrong, wrong, wrong, wrong, wrong + 5, wrong + 15]
  history = log(List.filled_by(8, at => (at, Entry.reading(dials[at]))), limit: 10)
  start = each(0..6)
  expect history.measure(hours(start, start + 1), 0) fails fault
  expect history.measure(hours(6, 7), 0).liters == 10
}

test "a replacement ends that, even if the new dial starts at the same number" {
  history = log([
    (0, :reading(100)),
    (1, :reading(0)),
    (2, :reading(0)),
    (3, :reading(0)),
    (3, :replaced(0)),
    (4, :reading(0)),
    (5, :reading(7)),
  ])
  expect history.measure(hours(2, 3), 0) fails :ran_backward(hour(1))
  expect history.measure(hours(3, 5), 0).liters == 7
}

test "a limit is held to the second, with nothing rounded or added for accuracy" {
  (limit, seconds, allowed): (Limit, Int, Liters) = each(
    (100, 35, 0),
    (100, 36, 1),
    (100, 71, 1),
    (1, 7199, 1),
    (999_999_999_999, 3600, 999_999_999_999),
  )
  period = Period { start: hour(0), end: LocalTime(seconds) }
  rise = each(allowed, allowed + 1)
  history = History.new(
    [
      Row { time: period.start, entry: :reading(0) },
      Row { time: period.end, entry: :reading(rise) },
    ],
    limit,
  )
  if rise == allowed {
    expect history.measure(period, 5).liters == rise
  } else {
    expect history.measure(period, 5) fails :rose_too_fast(period.end)
  }
}

test "the largest limit doesn't overflow in a thousand years" {
  end = 1000 * 365 * 24
  history = log([(0, :reading(0)), (end, :reading(units.max_liters))], limit: units.max_liters)
  expect history.measure(hours(0, end), 0).liters == units.max_liters
}

test "the step to a new meter is no rise, but the step from its first reading is" {
  rows: List<(Int, Entry)> = [
    (0, :reading(0)),
    (1, :reading(10)),
    (1, :replaced(9000)),
    (2, :reading(9010)),
  ]
  expect log(rows, limit: 10).measure(hours(0, 2), 0).liters == 20

  jumped = log(rows[..3] + [(2, :reading(9011))], limit: 10)
  expect jumped.measure(hours(1, 2), 0) fails :rose_too_fast(hour(2))
  expect jumped.measure(hours(0, 1), 0).liters == 10
}

test "a limit doesn't narrow an estimate" {
  rows: List<(Int, Entry)> = [(0, :reading(0)), (4, :reading(400))]
  expect log(rows, limit: 100).measure(hours(1, 2), 0) == log(rows).measure(hours(1, 2), 0)
}

test "a standstill runs on through a replacement, unless the old meter's last step is unknown" {
  rows: List<(Int, Entry)> = [
    (0, :reading(7)),
    (2, :reading(7)),
    (2, :replaced(90)),
    (3, :reading(90)),
    (4, :reading(91)),
  ]
  expect log(rows).longest_standstill(hours(0, 4)) == hours(0, 3)
  expect log(rows[..1] + rows[2..]).longest_standstill(hours(0, 4)) == hours(2, 3)
}

test "a standstill counts readings that aren't trusted, on either side of a jump" {
  (before, after): (Liters, Liters) = each((50, 9000), (50, 0), (9000, 50))
  dials: List<Liters> = [before, before, before, after, after, after, after]
  history = log(List.filled_by(7, at => (at, Entry.reading(dials[at]))), limit: 10)
  expect history.longest_standstill(hours(0, 6), hours(0, 1)) == hours(0, 2)
  expect history.longest_standstill(hours(0, 6)) == hours(3, 6)
}

test "a failed row doesn't begin, end or break a standstill, wherever it is" {
  rows: List<(Int, Entry)> = [
    (1, :reading(7)),
    (3, :reading(7)),
    (3, :replaced(90)),
    (5, :reading(90)),
    (7, :replaced(90)),
    (8, :reading(90)),
  ]
  history = log(rows + [(each(0..10), :failed)])
  expect history.longest_standstill(hours(0, 9)) == hours(1, 5)
  expect history.longest_standstill(hours(0, 9), hours(5, 9)) == hours(7, 8)
}

test "a standstill begins and ends at readings in the period" {
  history = log([(0, :reading(7)), (2, :reading(7)), (4, :reading(7)), (6, :reading(7))])
  period = each(hours(1, 5), hours(2, 4))
  expect history.longest_standstill(period) == hours(2, 4)
  expect history.longest_standstill(hours(1, 3)) is none
}

test "a standstill counts whole if it overlaps the run, and not at all if it only touches it" {
  history =
    log([(0, :reading(5)), (4, :reading(5)), (5, :reading(9)), (6, :reading(9)), (8, :reading(9))])
  expect history.longest_standstill(hours(0, 8), hours(3, 6)) == hours(0, 4)
  expect history.longest_standstill(hours(0, 8), hours(4, 6)) == hours(5, 8)
  expect history.longest_standstill(hours(0, 8), hours(4, 5)) is none
}

data Step { flow: u16, is_read: Bool, new_dial: u32? }

test "a measurement covers what really passed, and two periods add up" (
  steps: List<Step>,
  cut: u8,
) {
  var rows: List<(Int, Entry)> = [(0, :reading(0))], dial = 0
  for at, step in steps {
    dial += step.flow
    if step.is_read or step.new_dial is not none or at == steps.size - 1 {
      rows.push((at + 1, :reading(dial)))
    }

    // A new dial that carries on from the old one's number needs no row of its own.
    if step.new_dial is some(start) and start != dial {
      dial = start
      rows.push((at + 1, :replaced(dial)))
    }
  }

  if steps.size < 2 { return }
  history = log(rows)
  middle = 1 + Int(cut) % (steps.size - 1)
  early = history.measure(hours(0, middle), 0)
  late = history.measure(hours(middle, steps.size), 0)
  expect early.liters + late.liters == steps.sum(step => Int(step.flow))
  expect (early.liters - steps[..middle].sum(step => Int(step.flow))).abs() <= early.tolerance
  expect (late.liters - steps[middle..].sum(step => Int(step.flow))).abs() <= late.tolerance
}

test "two marks give what measuring does, at readings, between them and around a failure" {
  history = log([
    (1, :reading(10)),
    (5, :reading(1011)),
    (5, :replaced(0)),
    (8, :reading(70)),
    (9, :failed),
    (10, :replaced(5)),
    (13, :reading(505)),
  ])
  marks = history.marks(List.filled_by(15, at => hour(at)))
  (start, end) = (each(0..15), each(0..15))
  if start < end and ((1 <= start and end <= 8) or (10 <= start and end <= 13)) {
    expect marks[end].since(marks[start], 1.5) == history.measure(hours(start, end), 1.5)
  }
}
