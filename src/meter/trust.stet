// Decides which steps of a log are trusted, and gives each of the others its fault.
part of meter

fn spans_of(rows: [Row], limit: Limit?) -> List<Span> {
  proved require is_in_order(rows)
  claim describes(result, rows, limit)

  var spans = List<Span>(), failed_at: LocalTime? = none
  var jump: Fault? = none  // The jump that brought the dial to what it shows, if one did.
  for at in 1..rows.size {
    invariant spans.size == at - 1
    invariant (failed_at is not none) == is_out_of_service(rows, at - 2)

    // A jump is remembered for exactly as long as the dial repeats the reading that it jumped to.
    invariant (jump is not none) == shows_jump(rows, limit, at - 1)

    (before, after) = (rows[at - 1], rows[at])
    if before.entry is :replaced(_) { failed_at = none }
    if before.entry is :failed { failed_at = failed_at else before.time }
    passed: Passed = if failed_at is some(time) {
      :unknown(:reported_failed(time))
    } else {
      passed_before(rows, limit, at, jump)
    }

    spans.push(Span { start: before.time, end: after.time, passed })
    if after.entry != before.entry { jump = jump_at(rows, limit, at) }
  }

  spans
}

spec fn describes(spans: [Span], rows: [Row], limit: Limit?) -> Bool {
  spans.size == max(rows.size - 1, 0)
    and every at, span in spans { is_span_to(span, rows, limit, at + 1) }
}

spec fn is_span_to(span: Span, rows: [Row], limit: Limit?, at: Int) -> Bool {
  1 <= at < rows.size
    and span.start == rows[at - 1].time
    and span.end == rows[at].time
    and match span.passed {
      :liters(used) => is_trusted(rows, limit, at) and used == rise_to(rows, at)
      :unknown(_) => not is_trusted(rows, limit, at)
    }
}

// How far one dial rose from the row before `at`. The step to a new meter's first reading is no
// rise.
pub spec fn rise_to(rows: [Row], at: Int) -> Int {
  if at < 1 or at >= rows.size { return 0 }
  match (rows[at - 1].entry, rows[at].entry) {
    (:reading(start) | :replaced(start), :reading(end)) => end - start
    else => 0
  }
}

// The dial didn't fall on the step to the row at `at`, or rise by more than its limit allows.
spec fn is_possible(rows: [Row], limit: Limit?, at: Int) -> Bool {
  if at < 1 or at >= rows.size { return true }
  seconds = Int(rows[at].time) - Int(rows[at - 1].time)
  rise_to(rows, at) >= 0
    and if limit is some(hourly) { rise_to(rows, at) * 3600 <= hourly * seconds } else { true }
}

// The row at `at` is a reading that the dial fell or rose too fast to, or a repeat of one.
spec fn shows_jump(rows: [Row], limit: Limit?, at: Int) -> Bool {
  if at < 1 or at >= rows.size { return false }
  not is_possible(rows, limit, at)
    or (rows[at].entry == rows[at - 1].entry and shows_jump(rows, limit, at - 1))
}

// The step to the row at `at` is trusted if it ends at a reading of a meter that hadn't failed by
// that time, it doesn't start from a reading that the dial jumped to, both it and the next step are
// possible, and the dial didn't rise to what a new meter showed at that moment.
pub spec fn is_trusted(rows: [Row], limit: Limit?, at: Int) -> Bool {
  1 <= at < rows.size
    and rows[at].entry is :reading(end)
    and not is_out_of_service(rows, at - 1)
    and not rows.has(Row { time: rows[at].time, entry: :failed })
    and not shows_jump(rows, limit, at - 1)
    and is_possible(rows, limit, at)
    and is_possible(rows, limit, at + 1)
    and not (rise_to(rows, at) > 0 and rows.has(Row { time: rows[at].time, entry: :replaced(end) }))
}

// As of the row at `at`, the meter has been recorded as failed, and not replaced since.
spec fn is_out_of_service(rows: [Row], at: Int) -> Bool {
  if at < 0 or at >= rows.size { return false }
  match rows[at].entry {
    :failed => true
    :replaced(_) => false
    :reading(_) => is_out_of_service(rows, at - 1)
  }
}

// Returns the water that passed between the row at `at` and the row before it. `earlier_jump` is
// the one that brought the dial to that earlier row's reading, if any did.
fn passed_before(rows: [Row], limit: Limit?, at: Size, earlier_jump: Fault?) -> Passed {
  require 1 <= at < rows.size
  proved require (earlier_jump is not none) == shows_jump(rows, limit, at - 1)
  claim if is_in_order(rows) and not is_out_of_service(rows, at - 1) {
    (result is :liters(_)) == is_trusted(rows, limit, at)
  }

  claim if result is :liters(used) { used == rise_to(rows, at) }

  (before, after) = (rows[at - 1], rows[at])
  start = before.entry.dial() else return :unknown(:reported_failed(before.time))
  end = match after.entry {
    :reading(liters) => liters
    :replaced(_) => return :unknown(:no_final_reading(after.time))
    :failed => return :unknown(:reported_failed(after.time))
  }

  // A reading that's taken as the meter is found to have failed is the failed meter's.
  next = rows.get(at + 1)
  if next == Row { time: after.time, entry: :failed } {
    return :unknown(:reported_failed(after.time))
  }

  if jump_at(rows, limit, at) is some(fault) { return :unknown(fault) }

  // A logger's copy of a new meter's first reading would pass for the old meter's final one.
  if end > start and next == Row { time: after.time, entry: :replaced(end) } {
    return :unknown(:no_final_reading(after.time))
  }

  // When a dial jumps, either reading may be the wrong one, so neither is used on its other side.
  if earlier_jump is some(fault) { return :unknown(fault) }
  if jump_at(rows, limit, at + 1) is some(fault) { return :unknown(fault) }

  :liters(end - start)
}

// Returns the fault if the dial fell, or rose too fast, on the step to the row at `at`.
fn jump_at(rows: [Row], limit: Limit?, at: Int) -> Fault? {
  if at < 1 or at >= rows.size { return none }
  (before, after) = (rows[at - 1], rows[at])
  (some(start), :reading(end)) = (before.entry.dial(), after.entry) else return none
  if end < start { return :ran_backward(after.time) }

  allowed = i128(try limit) * Int(after.time - before.time)  // This may not fit in an Int.
  if (end - start) * 3600 > allowed { :rose_too_fast(after.time) } else { none }
}

// The dial fell or rose too fast to the row at `jump`, and the step to the row at `at` is that one,
// or starts from that reading or a repeat of it.
spec fn rests_on_jump(rows: [Row], limit: Limit?, jump: Int, at: Int) -> Bool {
  1 <= jump <= at < rows.size
    and not is_possible(rows, limit, jump)
    and every between in jump..at { rows[between].entry == rows[jump].entry }
}
