// Adds up a period's trusted steps, and estimates the ones that its ends cut.
part of meter

// Fails with a Fault unless trusted readings cover all of the period.
pub fn History.measure(self, period: Period, accuracy: Accuracy) -> Measured {
  claim succeeds == can_measure(@rows, @limit, period)
  claim if succeeds { is_measure_of(result, @rows, period, accuracy) }

  // Periods in a row add up to the liter, even if they're cut between two readings.
  claim if succeeds {
    result.liters == @total_by(period.end) - @total_by(period.start)
  }

  // A meter that's found to have failed in the period is never relied on.
  claim every row in @rows {
    if row.entry == :failed and period.start < row.time <= period.end { fails }
  }

  // Nor is a reading that a dial fell or rose too fast to, however often it's repeated.
  claim every jump in 1..@rows.size {
    every at in 1..@rows.size {
      if rests_on_jump(@rows, @limit, jump, at)
          and overlaps(@rows[at - 1].time, @rows[at].time, period) {
        fails
      }
    }
  } by {
    jump_is_never_trusted(@rows, @limit, jump, at)
  }

  later = @spans[@spans.partition_point(span => span.end <= period.start)..]
  during = later[..later.partition_point(span => span.start < period.end)]
  spec skipped = @spans.size - later.size
  prove every at, span in @spans {
    overlaps(span.start, span.end, period)
      == (span.start < span.end and skipped <= at < skipped + during.size)
  }

  proof spans_add_up(@spans, @rows, @limit, period, skipped, skipped + during.size)
  proof only_overlaps_count(@spans, period, skipped, skipped + during.size)
  water = add_up(during, period, accuracy)

  // These come second, since a failure explains more than the missing readings that follow it.
  (some(first), some(last)) = (@first, @last) else fail Fault.never_read
  if first.time > period.start { fail Fault.first_read_late(first.time) }
  if last.time < period.end { fail Fault.last_read_early(last.time) }
  water
}

// The log runs from the period's start to its end, and each step that overlaps it is trusted.
pub spec fn can_measure(rows: [Row], limit: Limit?, period: Period) -> Bool {
  rows.size > 0
    and rows[0].time <= period.start
    and period.end <= rows[rows.size - 1].time
    and every at in 1..rows.size {
      if overlaps(rows[at - 1].time, rows[at].time, period) { is_trusted(rows, limit, at) }
    }
}

pub spec fn is_measure_of(
  water: Measured,
  rows: [Row],
  period: Period,
  accuracy: Accuracy,
) -> Bool {
  is_estimate(
    water,
    rise_inside(rows, period, rows.size),
    rise_around(rows, period, rows.size),
    accuracy,
  )
}

// The dials rose by between `least` and `most` in the period, which are equal if it begins and ends
// at readings. The tolerance covers that range and the meter's error. The last line limits it
// from above, so that for an exact rise it's the meter's error alone, rounded up.
spec fn is_estimate(water: Measured, least: Int, most: Int, accuracy: Accuracy) -> Bool {
  doubt = most - least
  0 <= least <= water.liters <= most
    and (water.liters - water.tolerance) * 10_000 <= least * (10_000 - accuracy.units)
    and (water.liters + water.tolerance) * 10_000 >= most * (10_000 + accuracy.units)
    and (water.tolerance - doubt - 1) * 10_000 < (most + doubt) * accuracy.units
}

// Adds up the rises that lie wholly in the period, in the first `count` rows.
spec fn rise_inside(rows: [Row], period: Period, count: Int) -> Int {
  range_list(1, count).sum(at => {
    if 1 <= at < rows.size and is_inside(rows[at - 1].time, rows[at].time, period) {
      rise_to(rows, at)
    } else {
      0
    }
  })
}

// Adds up the rises that overlap the period, in the first `count` rows.
spec fn rise_around(rows: [Row], period: Period, count: Int) -> Int {
  range_list(1, count).sum(at => {
    if 1 <= at < rows.size and overlaps(rows[at - 1].time, rows[at].time, period) {
      rise_to(rows, at)
    } else {
      0
    }
  })
}

spec fn Span.known(self) -> Int {
  if @passed is :liters(used) { used } else { 0 }
}

spec fn known_inside(spans: [Span], period: Period) -> Int {
  spans.sum(span => if is_inside(span.start, span.end, period) { span.known() } else { 0 })
}

spec fn known_in_all(spans: [Span]) -> Int {
  spans.sum(span => if span.start < span.end { span.known() } else { 0 })
}

// All the known water up to a time, with a steady flow between readings.
pub spec fn History.total_by(self, time: LocalTime) -> Int { known_by(@spans, time) }

spec fn known_by(spans: [Span], time: LocalTime) -> Int { spans.sum(span => span.known_by(time)) }

spec fn Span.known_by(self, time: LocalTime) -> Int {
  if time <= @start or @start >= @end { return 0 }
  if time >= @end { return @known() }
  @known() * (Int(time) - Int(@start)) / (Int(@end) - Int(@start))
}

fn add_up(spans: [Span], period: Period, accuracy: Accuracy) -> Measured {
  claim fails == spans.any(span => span.start < span.end and span.passed is :unknown(_))
  claim if succeeds {
    is_estimate(result, known_inside(spans, period), known_in_all(spans), accuracy)
  }

  claim if succeeds {
    result.liters == known_by(spans, period.end) - known_by(spans, period.start)
  }

  var liters = 0, doubt = 0
  for at, span in spans {
    spec least = known_inside(spans[..at], period)
    spec most = known_in_all(spans[..at])

    invariant liters - doubt <= least and most <= liters + doubt and doubt <= most - least
    invariant liters == known_by(spans[..at], period.end) - known_by(spans[..at], period.start)

    if span.start >= span.end { continue }  // No water passes during an instant replacement.
    passed = match span.passed {
      :liters(known) => known
      :unknown(fault) => fail fault
    }

    if period.start <= span.start and span.end <= period.end {
      liters += passed
    } else {
      // The flow is taken to be steady, though all or none of it may have been in the period.
      share = span.share_by(period.end, passed) - span.share_by(period.start, passed)
      liters += share
      doubt += max(share, passed - share)
    }
  }

  with_doubt(liters, doubt, accuracy)
}

// The dials may have risen by up to `doubt` more or less than `liters`.
fn with_doubt(liters: Int, doubt: Int, accuracy: Accuracy) -> Measured {
  Measured { liters, tolerance: doubt + units.error_of(liters + doubt, accuracy) }
}

// Returns how much of `passed` a steady flow would have delivered by `time`.
fn Span.share_by(self, time: LocalTime, passed: Liters) -> Liters {
  if time <= @start { return 0 }
  if time >= @end { return passed }
  passed.mul_div(Int(time - @start), Int(@end - @start), :floor) else panic("it's a share")
}
