// The reasons why a meter's measurement is right.
part of meter

// `passed_by` gives the water that had really passed by each time, which never runs backward. On
// each trusted step of the log, the dial's rise is within the meter's accuracy of it.
pub spec fn is_accurate(
  rows: [Row],
  limit: Limit?,
  accuracy: Accuracy,
  passed_by: fn(LocalTime) -> Int,
) -> Bool {
  (every early: LocalTime {
    every late: LocalTime {
      if early <= late { passed_by(early) <= passed_by(late) }
    }
  })
    and every at in 1..rows.size {
      if is_trusted(rows, limit, at) {
        rise_to(rows, at) * (10_000 - accuracy.units)
          <= (passed_by(rows[at].time) - passed_by(rows[at - 1].time)) * 10_000
          <= rise_to(rows, at) * (10_000 + accuracy.units)
      }
    }
}

// An accurate meter's measurement covers the truth, however unevenly the water ran.
pub proof fn measurement_covers_truth(
  water: Measured,
  history: History,
  period: Period,
  accuracy: Accuracy,
  passed_by: fn(LocalTime) -> Int,
) {
  require can_measure(history.rows, history.limit, period),
    is_measure_of(water, history.rows, period, accuracy)
  require is_accurate(history.rows, history.limit, accuracy, passed_by)
  claim water.covers(passed_by(period.end) - passed_by(period.start))

  first_rises_bound_truth(
    history.rows, history.limit, period, accuracy, passed_by, history.rows.size,
  )
}

proof fn first_rises_bound_truth(
  rows: [Row],
  limit: Limit?,
  period: Period,
  accuracy: Accuracy,
  passed_by: fn(LocalTime) -> Int,
  count: Int,
) {
  require is_in_order(rows),
    can_measure(rows, limit, period),
    is_accurate(rows, limit, accuracy, passed_by)
  require 1 <= count <= rows.size
  decreases count

  spec truth = passed_by(nearest_in(period, rows[count - 1].time)) - passed_by(period.start)
  claim rise_inside(rows, period, count) * (10_000 - accuracy.units) <= truth * 10_000
  claim truth * 10_000 <= rise_around(rows, period, count) * (10_000 + accuracy.units)

  if count > 1 {
    first_rises_bound_truth(rows, limit, period, accuracy, passed_by, count - 1)
    (start, end) = (rows[count - 2].time, rows[count - 1].time)
    prove start <= end
    if overlaps(start, end, period) {
      // The meter's accuracy is only known to hold on a trusted step.
      prove is_trusted(rows, limit, count - 1)

      // Somewhere between none and all of this step's water passed in the period.
      prove passed_by(start)
        <= passed_by(nearest_in(period, start))
        <= passed_by(nearest_in(period, end))
        <= passed_by(end)
    }
  }
}

// A meter with a limit is never credited with more water than its pipe could have carried between
// any two of its rows that enclose the period.
pub proof fn measurement_is_within_limit(
  water: Measured,
  history: History,
  period: Period,
  accuracy: Accuracy,
  hourly: Limit,
  around: Period,
) {
  require can_measure(history.rows, history.limit, period), history.limit == hourly
  require is_measure_of(water, history.rows, period, accuracy)
  require encloses(around, history.rows, period)
  claim water.liters * 3600 <= hourly * (Int(around.end) - Int(around.start))

  first_rises_are_within_limit(history.rows, hourly, period, around, history.rows.size)
}

spec fn encloses(around: Period, rows: [Row], period: Period) -> Bool {
  around.start <= period.start
    and period.end <= around.end
    and has_row_at(rows, around.start)
    and has_row_at(rows, around.end)
}

proof fn first_rises_are_within_limit(
  rows: [Row],
  hourly: Limit,
  period: Period,
  around: Period,
  count: Int,
) {
  require is_in_order(rows), can_measure(rows, hourly, period), encloses(around, rows, period)
  require 1 <= count <= rows.size
  decreases count

  spec seconds = Int(nearest_in(around, rows[count - 1].time)) - Int(around.start)
  claim rise_around(rows, period, count) * 3600 <= hourly * seconds

  if count > 1 {
    first_rises_are_within_limit(rows, hourly, period, around, count - 1)
    (start, end) = (rows[count - 2].time, rows[count - 1].time)
    prove start <= end
    if overlaps(start, end, period) {
      // The step is trusted, so it's within the limit, and its time is a part of `around`.
      prove is_trusted(rows, hourly, count - 1)
      prove around.start <= start and end <= around.end
    }
  }
}

proof fn jump_is_never_trusted(rows: [Row], limit: Limit?, jump: Int, at: Int) {
  decreases at
  claim if rests_on_jump(rows, limit, jump, at) {
    not is_trusted(rows, limit, at) and (at == jump or shows_jump(rows, limit, at - 1))
  }

  if 1 <= jump < at { jump_is_never_trusted(rows, limit, jump, at - 1) }
}

spec fn nearest_in(period: Period, time: LocalTime) -> LocalTime {
  if time < period.start { period.start } else if time > period.end { period.end } else { time }
}

proof fn spans_add_up(
  spans: [Span],
  rows: [Row],
  limit: Limit?,
  period: Period,
  from: Int,
  to: Int,
) {
  require describes(spans, rows, limit), 0 <= from <= to <= spans.size
  require every at, span in spans {
    overlaps(span.start, span.end, period) == (span.start < span.end and from <= at < to)
  }

  claim if can_measure(rows, limit, period) {
    known_inside(spans[from..to], period) == rise_inside(rows, period, rows.size)
      and known_in_all(spans[from..to]) == rise_around(rows, period, rows.size)
  }

  if can_measure(rows, limit, period) {
    first_spans_add_up(spans, rows, limit, period, from, to, spans.size)
  }
}

proof fn first_spans_add_up(
  spans: [Span],
  rows: [Row],
  limit: Limit?,
  period: Period,
  from: Int,
  to: Int,
  count: Int,
) {
  require describes(spans, rows, limit), 0 <= from <= to <= spans.size, 0 <= count <= spans.size
  require can_measure(rows, limit, period)
  require every at, span in spans {
    overlaps(span.start, span.end, period) == (span.start < span.end and from <= at < to)
  }

  decreases count

  spec done = spans[from..max(from, min(to, count))]
  claim known_inside(done, period) == rise_inside(rows, period, count + 1)
  claim known_in_all(done) == rise_around(rows, period, count + 1)

  if count > 0 {
    first_spans_add_up(spans, rows, limit, period, from, to, count - 1)
    prove is_span_to(spans[count - 1], rows, limit, count)
  }
}

proof fn only_overlaps_count(spans: [Span], period: Period, from: Int, to: Int) {
  require 0 <= from <= to <= spans.size
  require every at, span in spans {
    if overlaps(span.start, span.end, period) { from <= at < to }
  }

  claim known_by(spans, period.end) - known_by(spans, period.start)
    == known_by(spans[from..to], period.end) - known_by(spans[from..to], period.start)

  if spans.size > 0 {
    last = spans.size - 1
    only_overlaps_count(spans[..last], period, min(from, last), min(to, last))
  }
}
