// Works out from a tank's recorded levels how much more it held at the end of a period.
import ./local_time { Conflict, LocalTime, Period }
import ./units { Liters, Measured }

pub data Level { time: LocalTime, liters: Liters }

pub type Gauge {
  pub readonly capacity: Liters,
  pub readonly accuracy: Liters,
  pub readonly levels: List<Level>,
}
  claim every j in 0..@levels.size {
    every i in 0..j { @levels[i].time < @levels[j].time }
  }
  claim every level in @levels { level.liters <= @capacity }

// The levels may be in any order, and may be repeated.
pub fn Gauge.new(capacity: Liters, accuracy: Liters, take levels: List<Level>) -> Gauge {
  require levels.all(level => level.liters <= capacity)

  // No level is lost or made up, and a log is refused only if it contradicts itself.
  claim if succeeds { result.capacity == capacity and result.accuracy == accuracy }
  claim if succeeds {
    every level: Level { result.levels.has(level) == (old levels).has(level) }
  }

  claim fails == any a in old levels {
    any b in old levels { a.time == b.time and a != b }
  }

  levels.sort_by(level => level.time)
  levels.dedup()
  for at in 1..levels.size {
    invariant every i in 1..at { levels[i - 1].time < levels[i].time }

    if levels[at - 1].time == levels[at].time { fail Conflict { time: levels[at].time } }
  }

  prove every a in levels {
    every b in levels { a.time != b.time or a == b }
  }

  Gauge { capacity, accuracy, levels }
}

pub fn Gauge.change(self, period: Period) -> Measured {
  claim @is_change(result, period)

  @change_between(@mark(period.start), @mark(period.end))
}

// Returns what the tank held at a moment, or none if it was never read.
pub fn Gauge.mark(self, time: LocalTime) -> Measured? {
  if @levels.is_empty() { none } else { @level_at(time) }
}

pub fn Gauge.change_between(self, first: Measured?, last: Measured?) -> Measured {
  (some(start), some(end)) = (first, last) else return Measured { liters: 0, tolerance: @capacity }
  Measured { liters: end.liters - start.liters, tolerance: start.tolerance + end.tolerance }
}

pub spec fn Gauge.is_change(self, water: Measured, period: Period) -> Bool {
  @is_covered_by(water, period) and @is_exact_if_read(water, period)
}

// The tolerance covers every change that the levels allow.
spec fn Gauge.is_covered_by(self, water: Measured, period: Period) -> Bool {
  every start: Liters {
    every end: Liters {
      if @may_have_held(start, period.start) and @may_have_held(end, period.end) {
        water.covers(end - start)
      }
    }
  }
}

// If the tank was read at both ends, the change is the difference, give or take two gauge errors.
spec fn Gauge.is_exact_if_read(self, water: Measured, period: Period) -> Bool {
  every first in @levels {
    every last in @levels {
      if first.time == period.start and last.time == period.end {
        water.liters == last.liters - first.liters and water.tolerance == 2 * @accuracy
      }
    }
  }
}

// The amount fits in the tank, and is within the gauge's accuracy of any level read at that time.
pub spec fn Gauge.may_have_held(self, liters: Int, time: LocalTime) -> Bool {
  0 <= liters <= @capacity and every level in @levels {
    if level.time == time { -@accuracy <= level.liters - liters <= @accuracy }
  }
}

pub fn Gauge.was_read_at(self, time: LocalTime) -> Bool { @was_read_around(time, 0s) }

// Says whether it was read at `time`, or else on both sides of it, at most `interval` apart.
pub fn Gauge.was_read_around(self, time: LocalTime, interval: Duration) -> Bool {
  (before, some(after)) = @around(time) else return false
  after.time == time or (before is some(level) and after.time.since(level.time) <= interval)
}

// Returns the last level before `time`, and the first that isn't before it.
fn Gauge.around(self, time: LocalTime) -> (Level?, Level?) {
  at = @levels.partition_point(level => level.time < time)
  (@levels.get(at - 1), @levels.get(at))
}

fn Gauge.level_at(self, time: LocalTime) -> Measured {
  claim every liters: Liters {
    if @may_have_held(liters, time) { result.covers(liters) }
  }

  claim every level in @levels {
    if level.time == time {
      result.liters == level.liters and result.tolerance == @accuracy
    }
  }

  estimate = match @around(time) {
    (_, some(level)) if level.time == time => {
      return Measured { liters: level.liters, tolerance: @accuracy }
    }
    (some(before), some(after)) => between(before, after, time)
    (some(nearest), none) | (none, some(nearest)) => nearest.liters
    (none, none) => panic("the tank has levels")
  }

  // Between two looks, a tank may have been anywhere from empty to full.
  Measured { liters: estimate, tolerance: max(estimate, @capacity - estimate) }
}

fn between(before: Level, after: Level, time: LocalTime) -> Int {
  rise = after.liters - before.liters
  so_far = rise.mul_div(Int(time - before.time), Int(after.time - before.time), :floor)
    else panic("it's a share")
  before.liters + so_far
}
