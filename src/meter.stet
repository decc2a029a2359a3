// Works out from a meter's log how much water passed it in a period.
part proofs/meter

import ./local_time { Conflict, LocalTime, Period }
import ./units { Accuracy, Limit, Liters, Measured }

pub type Entry =
  | reading(Liters)
  | replaced(Liters)  // The first reading of a new, repaired or reset meter.
  | failed            // The meter can't be trusted until it's replaced.

pub data Row { time: LocalTime, entry: Entry }

// Why the water that passed a meter is unknown.
pub type Fault =
  | never_read
  | first_read_late(LocalTime)
  | last_read_early(LocalTime)
  | reported_failed(LocalTime)
  | ran_backward(LocalTime)
  | rose_too_fast(LocalTime)
  | no_final_reading(LocalTime)

pub type Passed = liters(Liters) | unknown(Fault)

// The time from one row of the log to the next.
data Span { start: LocalTime, end: LocalTime, passed: Passed }

pub type History {
  spans: List<Span>,
  readings: List<Row>,  // All that the dials showed, trusted or not.
  pub readonly first: Row?,
  pub readonly last: Row?,
  pub readonly rows: ProofOnly<List<Row>>,
  pub readonly limit: ProofOnly<Limit?>,
}
  claim is_in_order(@rows), describes(@spans, @rows, @limit)
  claim is_in_order(@readings), @readings == readings_of(@rows)
  claim @first == @rows.first(), @last == @rows.last()

// The rows may be in any order, and may be repeated.
pub fn History.new(take rows: List<Row>, limit: Limit? = none) -> History {
  // No row is lost or made up, and a log is refused only if it contradicts itself.
  claim if succeeds {
    every row: Row { result.rows.has(row) == (old rows).has(row) }
  }

  claim if succeeds { result.limit == limit }
  claim fails == any a in old rows {
    any b in old rows { contradicts(a, b) }
  }

  rows.sort_by(row => (row.time, rank(row.entry)))
  rows.dedup()
  for at in 1..rows.size {
    invariant every i in 1..at { comes_before(rows[i - 1], rows[i]) }

    before = rows[at - 1]
    if before.time == rows[at].time and rank(before.entry) == rank(rows[at].entry) {
      fail Conflict { time: before.time }
    }
  }

  spec all_rows = rows
  (spans, first, last) = (spans_of(rows, limit), rows.first(), rows.last())
  rows.retain(row => row.entry != :failed)
  History {
    spans,
    readings: rows,
    first,
    last,
    rows: proof_only(all_rows),
    limit: proof_only(limit),
  }
}

spec fn contradicts(a: Row, b: Row) -> Bool {
  a.time == b.time and rank(a.entry) == rank(b.entry) and a != b
}

spec fn comes_before(a: Row, b: Row) -> Bool {
  a.time < b.time or (a.time == b.time and rank(a.entry) < rank(b.entry))
}

spec fn is_in_order(rows: [Row]) -> Bool {
  every j in 0..rows.size {
    every i in 0..j { comes_before(rows[i], rows[j]) }
  }
}

// Orders the rows of one moment, so that the old meter's come before the new one's.
table rank(entry: Entry) -> Int {
  :reading(_)  => 0
  :failed      => 1
  :replaced(_) => 2
}

// The other claims use `rank` too, so they wouldn't notice if its order were wrong.
claim every last: Liters {
  every first: Liters {
    rank(:reading(last)) < rank(:failed) < rank(:replaced(first))
  }
}

fn Entry.dial(self) -> Liters? {
  match self {
    :reading(liters) | :replaced(liters) => liters
    :failed => none
  }
}

fn spans_of(rows: [Row], limit: Limit?) -> List<Span> {
  proved require is_in_order(rows)
  claim describes(result, rows, limit)

  var spans = List<Span>(), failed_at: LocalTime? = none
  var jump: Fault? = none  // The jump that brought the dial to what it shows, if one did.
  for at in 1..rows.size {
    invariant spans.size == at - 1
    invariant (failed_at is not none) == is_out_of_service(rows, at - 2)

    // A jump is remembered for exactly as long as the dial repeats the reading that it jumped to.
    invariant (jump is not none) == shows_jump(rows, limit, at - 1)

    (before, after) = (rows[at - 1], rows[at])
    if before.entry is :replaced(_) { failed_at = none }
    if before.entry is :failed { failed_at = failed_at else before.time }
    passed: Passed = if failed_at is some(time) {
      :unknown(:reported_failed(time))
    } else {
      passed_before(rows, limit, at, jump)
    }

    spans.push(Span { start: before.time, end: after.time, passed })
    if after.entry != before.entry { jump = jump_at(rows, limit, at) }
  }

  spans
}

spec fn describes(spans: [Span], rows: [Row], limit: Limit?) -> Bool {
  spans.size == max(rows.size - 1, 0)
    and every at, span in spans { is_span_to(span, rows, limit, at + 1) }
}

spec fn is_span_to(span: Span, rows: [Row], limit: Limit?, at: Int) -> Bool {
  1 <= at < rows.size
    and span.start == rows[at - 1].time
    and span.end == rows[at].time
    and match span.passed {
      :liters(used) => is_trusted(rows, limit, at) and used == rise_to(rows, at)
      :unknown(_) => not is_trusted(rows, limit, at)
    }
}

// How far one dial rose from the row before `at`. The step to a new meter's first reading is no
// rise.
pub spec fn rise_to(rows: [Row], at: Int) -> Int {
  if at < 1 or at >= rows.size { return 0 }
  match (rows[at - 1].entry, rows[at].entry) {
    (:reading(start) | :replaced(start), :reading(end)) => end - start
    else => 0
  }
}

// The dial didn't fall on the step to the row at `at`, or rise by more than its limit allows.
spec fn is_possible(rows: [Row], limit: Limit?, at: Int) -> Bool {
  if at < 1 or at >= rows.size { return true }
  seconds = Int(rows[at].time) - Int(rows[at - 1].time)
  rise_to(rows, at) >= 0
    and if limit is some(hourly) { rise_to(rows, at) * 3600 <= hourly * seconds } else { true }
}

// The row at `at` is a reading that the dial fell or rose too fast to, or a repeat of one.
spec fn shows_jump(rows: [Row], limit: Limit?, at: Int) -> Bool {
  if at < 1 or at >= rows.size { return false }
  not is_possible(rows, limit, at)
    or (rows[at].entry == rows[at - 1].entry and shows_jump(rows, limit, at - 1))
}

// The step to the row at `at` is trusted if it ends at a reading of a meter that hadn't failed by
// that time, it doesn't start from a reading that the dial jumped to, both it and the next step are
// possible, and the dial didn't rise to what a new meter showed at that moment.
pub spec fn is_trusted(rows: [Row], limit: Limit?, at: Int) -> Bool {
  1 <= at < rows.size
    and rows[at].entry is :reading(end)
    and not is_out_of_service(rows, at - 1)
    and not rows.has(Row { time: rows[at].time, entry: :failed })
    and not shows_jump(rows, limit, at - 1)
    and is_possible(rows, limit, at)
    and is_possible(rows, limit, at + 1)
    and not (rise_to(rows, at) > 0 and rows.has(Row { time: rows[at].time, entry: :replaced(end) }))
}

// As of the row at `at`, the meter has been recorded as failed, and not replaced since.
spec fn is_out_of_service(rows: [Row], at: Int) -> Bool {
  if at < 0 or at >= rows.size { return false }
  match rows[at].entry {
    :failed => true
    :replaced(_) => false
    :reading(_) => is_out_of_service(rows, at - 1)
  }
}

// Returns the water that passed between the row at `at` and the row before it. `earlier_jump` is
// the one that brought the dial to that earlier row's reading, if any did.
fn passed_before(rows: [Row], limit: Limit?, at: Size, earlier_jump: Fault?) -> Passed {
  require 1 <= at < rows.size
  proved require (earlier_jump is not none) == shows_jump(rows, limit, at - 1)
  claim if is_in_order(rows) and not is_out_of_service(rows, at - 1) {
    (result is :liters(_)) == is_trusted(rows, limit, at)
  }

  claim if result is :liters(used) { used == rise_to(rows, at) }

  (before, after) = (rows[at - 1], rows[at])
  start = before.entry.dial() else return :unknown(:reported_failed(before.time))
  end = match after.entry {
    :reading(liters) => liters
    :replaced(_) => return :unknown(:no_final_reading(after.time))
    :failed => return :unknown(:reported_failed(after.time))
  }

  // A reading that's taken as the meter is found to have failed is the failed meter's.
  next = rows.get(at + 1)
  if next == Row { time: after.time, entry: :failed } {
    return :unknown(:reported_failed(after.time))
  }

  if jump_at(rows, limit, at) is some(fault) { return :unknown(fault) }

  // A logger's copy of a new meter's first reading would pass for the old meter's final one.
  if end > start and next == Row { time: after.time, entry: :replaced(end) } {
    return :unknown(:no_final_reading(after.time))
  }

  // When a dial jumps, either reading may be the wrong one, so neither is used on its other side.
  if earlier_jump is some(fault) { return :unknown(fault) }
  if jump_at(rows, limit, at + 1) is some(fault) { return :unknown(fault) }

  :liters(end - start)
}

// Returns the fault if the dial fell, or rose too fast, on the step to the row at `at`.
fn jump_at(rows: [Row], limit: Limit?, at: Int) -> Fault? {
  if at < 1 or at >= rows.size { return none }
  (before, after) = (rows[at - 1], rows[at])
  (some(start), :reading(end)) = (before.entry.dial(), after.entry) else return none
  if end < start { return :ran_backward(after.time) }

  allowed = i128(try limit) * Int(after.time - before.time)  // This may not fit in an Int.
  if (end - start) * 3600 > allowed { :rose_too_fast(after.time) } else { none }
}

// Adds up all the water that's known to have passed.
pub fn History.total(self) -> i128 {
  @spans.sum(span => if span.passed is :liters(known) { i128(known) } else { 0 })
}

pub fn History.was_read_at(self, time: LocalTime) -> Bool { @was_read_around(time, 0s) }

// Says whether it was read at `time`, or else on both sides of it, at most `interval` apart.
pub fn History.was_read_around(self, time: LocalTime, interval: Duration) -> Bool {
  span = @spans.get(@spans.partition_point(span => span.end < time)) else return @last?.time == time
  time == span.start
    or time == span.end
    or (span.start < time and span.end.since(span.start) <= interval)
}

// Returns the longest stretch between two readings in the period in which the dial didn't move, or
// the earliest of the longest. It has to overlap `run`, and may go on through a replacement.
pub fn History.longest_standstill(self, period: Period, run: Period) -> Period? {
  claim if result is some(longest) {
    @is_longest_standstill(longest, period, run)
  } else {
    every other: Period {
      not (@stood_still(other.start, other.end, period) and other.overlaps(run))
    }
  }

  var since = try @readings.first()?.time, longest: Period? = none
  for at in 1..@readings.size {
    spec now = @readings[at - 1].time

    invariant has_row_at(@readings, since), since == now or @stood_still(since, now, period)
    invariant if longest is some(best) {
      best.end <= now and @stood_still(best.start, best.end, period) and best.overlaps(run)
    }

    invariant every other: Period {
      if @stood_still(other.start, other.end, period)
          and other.overlaps(run)
          and other.start < now {
        if other.end <= now {
          longest is some(best) and outlasts(best, other)
        } else {
          since <= other.start
        }
      }
    }

    (before, after) = (@readings[at - 1], @readings[at])
    if before.time == after.time { continue }  // No water passes during an instant replacement.
    is_repeat = after.entry is :reading(dial) and before.entry.dial() == dial
    if before.time < period.start or after.time > period.end or not is_repeat {
      since = after.time
      continue
    }

    still = Period { start: since, end: after.time }
    if still.overlaps(run) and still.seconds() > (longest?.seconds() else 0) { longest = still }
  }

  longest
}

// Both times are readings that lie in the period, and between them each reading repeats the one
// before it, unless the dial was replaced at that moment. The limit and `failed` rows have no say.
pub spec fn History.stood_still(self, start: LocalTime, end: LocalTime, period: Period) -> Bool {
  readings = readings_of(@rows)
  is_inside(start, end, period)
    and has_row_at(readings, start)
    and has_row_at(readings, end)
    and every at in 1..readings.size {
      if start <= readings[at - 1].time < readings[at].time <= end {
        readings[at].entry is :reading(_) and rise_to(readings, at) == 0
      }
    }
}

spec fn readings_of(rows: [Row]) -> [Row] { rows.filter(row => row.entry != :failed) }

pub spec fn History.is_longest_standstill(
  self,
  still: Period,
  period: Period,
  run: Period,
) -> Bool {
  @stood_still(still.start, still.end, period) and still.overlaps(run) and every other: Period {
    if @stood_still(other.start, other.end, period) and other.overlaps(run) {
      outlasts(still, other)
    }
  }
}

// `first` is longer than `second`, or is as long and starts no later.
spec fn outlasts(first: Period, second: Period) -> Bool {
  lead = (Int(first.end) - Int(first.start)) - (Int(second.end) - Int(second.start))
  lead > 0 or (lead == 0 and first.start <= second.start)
}

spec fn has_row_at(rows: [Row], time: LocalTime) -> Bool { rows.any(row => row.time == time) }

// Fails with a Fault unless trusted readings cover all of the period.
pub fn History.measure(self, period: Period, accuracy: Accuracy) -> Measured {
  claim succeeds == can_measure(@rows, @limit, period)
  claim if succeeds { is_measure_of(result, @rows, period, accuracy) }

  // Periods in a row add up to the liter, even if they're cut between two readings.
  claim if succeeds {
    result.liters == @total_by(period.end) - @total_by(period.start)
  }

  // A meter that's found to have failed in the period is never relied on.
  claim every row in @rows {
    if row.entry == :failed and period.start < row.time <= period.end { fails }
  }

  // Nor is a reading that a dial fell or rose too fast to, however often it's repeated.
  claim every jump in 1..@rows.size {
    every at in 1..@rows.size {
      if rests_on_jump(@rows, @limit, jump, at)
          and overlaps(@rows[at - 1].time, @rows[at].time, period) {
        fails
      }
    }
  } by {
    jump_is_never_trusted(@rows, @limit, jump, at)
  }

  later = @spans[@spans.partition_point(span => span.end <= period.start)..]
  during = later[..later.partition_point(span => span.start < period.end)]
  spec skipped = @spans.size - later.size
  prove every at, span in @spans {
    overlaps(span.start, span.end, period)
      == (span.start < span.end and skipped <= at < skipped + during.size)
  }

  proof spans_add_up(@spans, @rows, @limit, period, skipped, skipped + during.size)
  proof only_overlaps_count(@spans, period, skipped, skipped + during.size)
  water = add_up(during, period, accuracy)

  // These come second, since a failure explains more than the missing readings that follow it.
  (some(first), some(last)) = (@first, @last) else fail Fault.never_read
  if first.time > period.start { fail Fault.first_read_late(first.time) }
  if last.time < period.end { fail Fault.last_read_early(last.time) }
  water
}

// The dial fell or rose too fast to the row at `jump`, and the step to the row at `at` is that one,
// or starts from that reading or a repeat of it.
spec fn rests_on_jump(rows: [Row], limit: Limit?, jump: Int, at: Int) -> Bool {
  1 <= jump <= at < rows.size
    and not is_possible(rows, limit, jump)
    and every between in jump..at { rows[between].entry == rows[jump].entry }
}

// The log runs from the period's start to its end, and each step that overlaps it is trusted.
pub spec fn can_measure(rows: [Row], limit: Limit?, period: Period) -> Bool {
  rows.size > 0
    and rows[0].time <= period.start
    and period.end <= rows[rows.size - 1].time
    and every at in 1..rows.size {
      if overlaps(rows[at - 1].time, rows[at].time, period) { is_trusted(rows, limit, at) }
    }
}

pub spec fn is_measure_of(
  water: Measured,
  rows: [Row],
  period: Period,
  accuracy: Accuracy,
) -> Bool {
  is_estimate(
    water,
    rise_inside(rows, period, rows.size),
    rise_around(rows, period, rows.size),
    accuracy,
  )
}

// The dials rose by between `least` and `most` in the period, which are equal if it begins and ends
// at readings. The tolerance covers that range and the meter's error. The last line limits it
// from above, so that for an exact rise it's the meter's error alone, rounded up.
spec fn is_estimate(water: Measured, least: Int, most: Int, accuracy: Accuracy) -> Bool {
  doubt = most - least
  0 <= least <= water.liters <= most
    and (water.liters - water.tolerance) * 10_000 <= least * (10_000 - accuracy.units)
    and (water.liters + water.tolerance) * 10_000 >= most * (10_000 + accuracy.units)
    and (water.tolerance - doubt - 1) * 10_000 < (most + doubt) * accuracy.units
}

// Adds up the rises that lie wholly in the period, in the first `count` rows.
spec fn rise_inside(rows: [Row], period: Period, count: Int) -> Int {
  range_list(1, count).sum(at => {
    if 1 <= at < rows.size and is_inside(rows[at - 1].time, rows[at].time, period) {
      rise_to(rows, at)
    } else {
      0
    }
  })
}

// Adds up the rises that overlap the period, in the first `count` rows.
spec fn rise_around(rows: [Row], period: Period, count: Int) -> Int {
  range_list(1, count).sum(at => {
    if 1 <= at < rows.size and overlaps(rows[at - 1].time, rows[at].time, period) {
      rise_to(rows, at)
    } else {
      0
    }
  })
}

spec fn is_inside(start: LocalTime, end: LocalTime, period: Period) -> Bool {
  period.start <= start < end <= period.end
}

spec fn overlaps(start: LocalTime, end: LocalTime, period: Period) -> Bool {
  start < end and start < period.end and period.start < end
}

spec fn Span.known(self) -> Int {
  if @passed is :liters(used) { used } else { 0 }
}

spec fn known_inside(spans: [Span], period: Period) -> Int {
  spans.sum(span => if is_inside(span.start, span.end, period) { span.known() } else { 0 })
}

spec fn known_in_all(spans: [Span]) -> Int {
  spans.sum(span => if span.start < span.end { span.known() } else { 0 })
}

// All the known water up to a time, with a steady flow between readings.
pub spec fn History.total_by(self, time: LocalTime) -> Int { known_by(@spans, time) }

spec fn known_by(spans: [Span], time: LocalTime) -> Int { spans.sum(span => span.known_by(time)) }

spec fn Span.known_by(self, time: LocalTime) -> Int {
  if time <= @start or @start >= @end { return 0 }
  if time >= @end { return @known() }
  @known() * (Int(time) - Int(@start)) / (Int(@end) - Int(@start))
}

fn add_up(spans: [Span], period: Period, accuracy: Accuracy) -> Measured {
  // If the period begins and ends at readings, the answer is exactly the sum of the dials' rises.
  claim if succeeds and spans.all(span => period.start <= span.start and span.end <= period.end) {
    result.liters == spans.sum(span => {
      if span.start < span.end and span.passed is :liters(used) { used } else { 0 }
    })
  }

  claim fails == spans.any(span => span.start < span.end and span.passed is :unknown(_))
  claim if succeeds {
    is_estimate(result, known_inside(spans, period), known_in_all(spans), accuracy)
  }

  claim if succeeds {
    result.liters == known_by(spans, period.end) - known_by(spans, period.start)
  }

  var liters = 0, doubt = 0
  for at, span in spans {
    spec least = known_inside(spans[..at], period)
    spec most = known_in_all(spans[..at])

    invariant liters - doubt <= least and most <= liters + doubt and doubt <= most - least
    invariant liters == known_by(spans[..at], period.end) - known_by(spans[..at], period.start)

    if span.start >= span.end { continue }  // No water passes during an instant replacement.
    passed = match span.passed {
      :liters(known) => known
      :unknown(fault) => fail fault
    }

    if period.start <= span.start and span.end <= period.end {
      liters += passed
    } else {
      // The flow is taken to be steady, though all or none of it may have been in the period.
      share = span.share_by(period.end, passed) - span.share_by(period.start, passed)
      liters += share
      doubt += max(share, passed - share)
    }
  }

  with_doubt(liters, doubt, accuracy)
}

// The dials may have risen by up to `doubt` more or less than `liters`.
fn with_doubt(liters: Int, doubt: Int, accuracy: Accuracy) -> Measured {
  Measured { liters, tolerance: doubt + units.error_of(liters + doubt, accuracy) }
}

// Returns how much of `passed` a steady flow would have delivered by `time`.
fn Span.share_by(self, time: LocalTime, passed: Liters) -> Liters {
  if time <= @start { return 0 }
  if time >= @end { return passed }
  passed.mul_div(Int(time - @start), Int(@end - @start), :floor) else panic("it's a share")
}

// Where a log stood at one moment. Two marks give the water between them without going through the
// log again, which matters when there are tens of thousands of periods to measure.
pub data Mark {
  total: Int,   // The known water so far, with a steady flow between readings.
  span: Size,   // How many spans had ended.
  passed: Int,  // All the water of the span that the moment is inside, or 0 at a reading.
  doubt: Int,   // How far off `total` may be, if that span's flow wasn't steady.
}

// The times have to be in order.
pub fn History.marks(self, times: [LocalTime]) -> List<Mark> {
  var marks = List<Mark>(), at = 0, total = 0
  for time in times {
    while at < @spans.size and @spans[at].end <= time {
      if @spans[at].passed is :liters(known) { total += known }
      at += 1
    }

    if @spans.get(at) is some(span) and span.start < time and span.passed is :liters(passed) {
      share = span.share_by(time, passed)
      marks.push(Mark { total: total + share, span: at, passed, doubt: max(share, passed - share) })
    } else {
      marks.push(Mark { total, span: at, passed: 0, doubt: 0 })
    }
  }

  marks
}

// Returns what `History.measure` would, provided that the meter works between the two marks.
pub fn Mark.since(self, start: Mark, accuracy: Accuracy) -> Measured {
  liters = @total - start.total
  doubt = if @span == start.span { max(liters, @passed - liters) } else { start.doubt + @doubt }
  with_doubt(liters, doubt, accuracy)
}
