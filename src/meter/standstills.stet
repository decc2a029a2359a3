// Finds where a dial stood still. This goes by what it showed, whether or not that's trusted.
part of meter

// Returns the longest stretch between two readings in the period in which the dial didn't move, or
// the earliest of the longest. It may go on through a replacement. If there's a `run`, only the
// stretches that overlap it count.
pub fn History.longest_standstill(self, period: Period, run: Period? = none) -> Period? {
  claim if result is some(longest) {
    @is_longest_standstill(longest, period, run)
  } else {
    every other: Period {
      not (@stood_still(other.start, other.end, period) and counts_for(other, run))
    }
  }

  var since = try @readings.first()?.time, longest: Period? = none
  for at in 1..@readings.size {
    spec now = @readings[at - 1].time

    invariant has_row_at(@readings, since), since == now or @stood_still(since, now, period)
    invariant if longest is some(best) {
      best.end <= now and @stood_still(best.start, best.end, period) and counts_for(best, run)
    }

    invariant every other: Period {
      if @stood_still(other.start, other.end, period)
          and counts_for(other, run)
          and other.start < now {
        if other.end <= now {
          longest is some(best) and outlasts(best, other)
        } else {
          since <= other.start
        }
      }
    }

    (before, after) = (@readings[at - 1], @readings[at])
    if before.time == after.time { continue }  // No water passes during an instant replacement.
    is_repeat = after.entry is :reading(dial) and before.entry.dial() == dial
    if before.time < period.start or after.time > period.end or not is_repeat {
      since = after.time
      continue
    }

    still = Period { start: since, end: after.time }
    if run is some(wanted) and not still.overlaps(wanted) { continue }
    if still.seconds() > (longest?.seconds() else 0) { longest = still }
  }

  longest
}

// Both times are readings that lie in the period, and between them each reading repeats the one
// before it, unless the dial was replaced at that moment. The limit and `failed` rows have no say.
pub spec fn History.stood_still(self, start: LocalTime, end: LocalTime, period: Period) -> Bool {
  readings = readings_of(@rows)
  is_inside(start, end, period)
    and has_row_at(readings, start)
    and has_row_at(readings, end)
    and every at in 1..readings.size {
      if start <= readings[at - 1].time < readings[at].time <= end {
        readings[at].entry is :reading(_) and rise_to(readings, at) == 0
      }
    }
}

pub spec fn History.is_longest_standstill(
  self,
  still: Period,
  period: Period,
  run: Period?,
) -> Bool {
  @stood_still(still.start, still.end, period) and counts_for(still, run) and every other: Period {
    if @stood_still(other.start, other.end, period) and counts_for(other, run) {
      outlasts(still, other)
    }
  }
}

pub spec fn counts_for(still: Period, run: Period?) -> Bool {
  if run is some(wanted) { still.overlaps(wanted) } else { true }
}

// `first` is longer than `second`, or is as long and starts no later.
spec fn outlasts(first: Period, second: Period) -> Bool {
  lead = (Int(first.end) - Int(first.start)) - (Int(second.end) - Int(second.start))
  lead > 0 or (lead == 0 and first.start <= second.start)
}
