// Works out from a tank's recorded levels how much more it held at the end of a period.
import ./local_time { Conflict, LocalTime, Period }
import ./units { Liters, Measured }

pub data Level { time: LocalTime, liters: Liters }

pub type Gauge { pub readonly capacity: Liters, pub readonly accuracy: Liters, levels: List<Level> }

// The levels may be in any order, and may be repeated.
pub fn Gauge.new(capacity: Liters, accuracy: Liters, take levels: List<Level>) -> Gauge {
  require levels.all(level => level.liters <= capacity)

  levels.sort_by(level => level.time)
  levels.dedup()
  for at in 1..levels.size {
    if levels[at - 1].time == levels[at].time { fail Conflict { time: levels[at].time } }
  }

  Gauge { capacity, accuracy, levels }
}

pub fn Gauge.change(self, period: Period) -> Measured {
  if @levels.is_empty() { return Measured { liters: 0, tolerance: @capacity } }

  (start, end) = (@level_at(period.start), @level_at(period.end))
  Measured { liters: end.liters - start.liters, tolerance: start.tolerance + end.tolerance }
}

pub fn Gauge.was_read_at(self, time: LocalTime) -> Bool { @was_read_around(time, 0s) }

// Says whether it was read at `time`, or else on both sides of it, at most `interval` apart.
pub fn Gauge.was_read_around(self, time: LocalTime, interval: Duration) -> Bool {
  (before, some(after)) = @around(time) else return false
  after.time == time or (before is some(level) and after.time.since(level.time) <= interval)
}

// Returns the last level before `time`, and the first that isn't before it.
fn Gauge.around(self, time: LocalTime) -> (Level?, Level?) {
  at = @levels.partition_point(level => level.time < time)
  (@levels.get(at - 1), @levels.get(at))
}

fn Gauge.level_at(self, time: LocalTime) -> Measured {
  estimate = match @around(time) {
    (_, some(level)) if level.time == time => {
      return Measured { liters: level.liters, tolerance: @accuracy }
    }
    (some(before), some(after)) => between(before, after, time)
    (some(nearest), none) | (none, some(nearest)) => nearest.liters
    (none, none) => panic("the tank has levels")
  }

  // Between two looks, a tank may have been anywhere from empty to full.
  Measured { liters: estimate, tolerance: max(estimate, @capacity - estimate) }
}

fn between(before: Level, after: Level, time: LocalTime) -> Int {
  rise = after.liters - before.liters
  so_far = rise.mul_div(Int(time - before.time), Int(after.time - before.time), :floor)
    else panic("it's a share")
  before.liters + so_far
}
