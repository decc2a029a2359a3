// Keeps a meter's log in order. Its parts work out from that how much water passed in a period, and
// when the dial stood still.
part meter/trust, meter/measuring, meter/marks, meter/standstills, proofs/meter

import ./local_time { Conflict, LocalTime, Period }
import ./units { Accuracy, Limit, Liters, Measured }

pub type Entry =
  | reading(Liters)
  | replaced(Liters)  // The first reading of a new, repaired or reset meter.
  | failed            // The meter can't be trusted until it's replaced.

pub data Row { time: LocalTime, entry: Entry }

// Why the water that passed a meter is unknown.
pub type Fault =
  | never_read
  | first_read_late(LocalTime)
  | last_read_early(LocalTime)
  | reported_failed(LocalTime)
  | ran_backward(LocalTime)
  | rose_too_fast(LocalTime)
  | no_final_reading(LocalTime)

pub type Passed = liters(Liters) | unknown(Fault)

// The time from one row of the log to the next.
data Span { start: LocalTime, end: LocalTime, passed: Passed }

pub type History {
  spans: List<Span>,
  readings: List<Row>,  // All that the dials showed, trusted or not.
  pub readonly first: Row?,
  pub readonly last: Row?,
  pub readonly rows: ProofOnly<List<Row>>,
  pub readonly limit: ProofOnly<Limit?>,
}
  claim is_in_order(@rows), describes(@spans, @rows, @limit)
  claim is_in_order(@readings), @readings == readings_of(@rows)
  claim @first == @rows.first(), @last == @rows.last()

// The rows may be in any order, and may be repeated.
pub fn History.new(take rows: List<Row>, limit: Limit? = none) -> History {
  // No row is lost or made up, and a log is refused only if it contradicts itself.
  claim if succeeds {
    every row: Row { result.rows.has(row) == (old rows).has(row) }
  }

  claim if succeeds { result.limit == limit }
  claim fails == any a in old rows {
    any b in old rows { contradicts(a, b) }
  }

  rows.sort_by(row => (row.time, rank(row.entry)))
  rows.dedup()
  for at in 1..rows.size {
    invariant every i in 1..at { comes_before(rows[i - 1], rows[i]) }

    before = rows[at - 1]
    if before.time == rows[at].time and rank(before.entry) == rank(rows[at].entry) {
      fail Conflict { time: before.time }
    }
  }

  spec all_rows = rows
  (spans, first, last) = (spans_of(rows, limit), rows.first(), rows.last())

  // The readings take over the rows' memory, since `filter` would copy the whole log.
  var readings = take rows
  readings.retain(row => row.entry != :failed)
  History { spans, readings, first, last, rows: proof_only(all_rows), limit: proof_only(limit) }
}

spec fn contradicts(a: Row, b: Row) -> Bool {
  a.time == b.time and rank(a.entry) == rank(b.entry) and a != b
}

spec fn comes_before(a: Row, b: Row) -> Bool {
  a.time < b.time or (a.time == b.time and rank(a.entry) < rank(b.entry))
}

spec fn is_in_order(rows: [Row]) -> Bool {
  every j in 0..rows.size {
    every i in 0..j { comes_before(rows[i], rows[j]) }
  }
}

// Orders the rows of one moment, so that the old meter's come before the new one's.
table rank(entry: Entry) -> Int {
  :reading(_)  => 0
  :failed      => 1
  :replaced(_) => 2
}

// The other claims use `rank` too, so they wouldn't notice if its order were wrong.
claim every last: Liters {
  every first: Liters {
    rank(:reading(last)) < rank(:failed) < rank(:replaced(first))
  }
}

fn Entry.dial(self) -> Liters? {
  match self {
    :reading(liters) | :replaced(liters) => liters
    :failed => none
  }
}

// Adds up all the water that's known to have passed.
pub fn History.total(self) -> i128 {
  @spans.sum(span => if span.passed is :liters(known) { i128(known) } else { 0 })
}

pub fn History.was_read_at(self, time: LocalTime) -> Bool { @was_read_around(time, 0s) }

// Says whether it was read at `time`, or else on both sides of it, at most `interval` apart.
pub fn History.was_read_around(self, time: LocalTime, interval: Duration) -> Bool {
  span = @spans.get(@spans.partition_point(span => span.end < time)) else return @last?.time == time
  time == span.start
    or time == span.end
    or (span.start < time and span.end.since(span.start) <= interval)
}

spec fn readings_of(rows: [Row]) -> [Row] { rows.filter(row => row.entry != :failed) }

spec fn has_row_at(rows: [Row], time: LocalTime) -> Bool { rows.any(row => row.time == time) }

spec fn is_inside(start: LocalTime, end: LocalTime, period: Period) -> Bool {
  period.start <= start < end <= period.end
}

spec fn overlaps(start: LocalTime, end: LocalTime, period: Period) -> Bool {
  start < end and start < period.end and period.start < end
}
