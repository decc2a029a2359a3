// A meter for the made-up campuses of world.tests, with every fault that they try.
import random { Rng }

pub const greatest_flow = 900  // No dial rises more in an hour, unless it jumps.

// A logger reads every hour. A person reads at each of the `rounds`, and otherwise now and then.
pub data Schedule { is_logged: Bool, rounds: List<Int> }

pub fn Schedule.is_read(self, edit rng: Rng, at: Int) -> Bool {
  @is_logged or rng.chance(0.4) or @rounds.has(at)
}

pub data Reading { at: Int, liters: Int }

// What happened at a meter in one hour. The operators write down the last three, in this order.
pub data Visit { at: Int, is_broken: Bool, reading: Int?, is_reported_failed: Bool, new_dial: Int? }

// Any meter is replaced now and then. Only a faulty one jumps, drops out, breaks, misses its first
// or last reading, or is replaced without a final reading that can be trusted.
pub type FakeMeter {
  schedule: Schedule,
  is_faulty: Bool,
  pub readonly max_rise: Int?,  // What its limit allows in one of the world's hours.
  dial: Int,
  latest: Reading? = none,
  false_number: Int? = none,  // What its logger shows during a dropout, while the dial runs on.
  is_broken: Bool,
  is_unreported: Bool,
}

// The files stretch each hour to `step` of them, so a limit allows that many times as much.
pub fn FakeMeter.new(
  edit rng: Rng,
  take schedule: Schedule,
  last_hour: Int,
  step: Int,
) -> FakeMeter {
  is_faulty = rng.chance(0.25)
  if not is_faulty { schedule.rounds.append([0, last_hour]) }
  max_rise: Int? = if rng.chance(0.5) { greatest_flow * step } else { none }
  dial = rng.below(100_000)
  is_broken = is_faulty and rng.chance(0.02)
  FakeMeter { schedule, is_faulty, max_rise, dial, is_broken, is_unreported: is_broken }
}

pub fn FakeMeter.visit(edit self, edit rng: Rng, at: Int) -> Visit {
  is_replaced = rng.chance(0.05)
  is_read = if is_replaced {
    not (@is_faulty and rng.chance(0.2))
  } else {
    @schedule.is_read(edit rng, at)
  }

  if rng.chance(0.1) { @false_number = none }
  if is_read and @is_faulty and not @is_broken { @maybe_jump(edit rng, at) }
  shown = @false_number else @dial

  // The new dial may start at the final reading, as if a logger had listed one number twice.
  new_dial = if @is_faulty and rng.chance(0.2) { shown } else { rng.below(100_000) }

  // A broken meter is recorded as failed by the next time that it's looked at.
  is_reported_failed =
    @is_broken and ((@is_unreported and (is_read or is_replaced)) or rng.chance(0.1))
  visit = Visit {
    at,
    is_broken: @is_broken,
    reading: if is_read { shown } else { none },
    is_reported_failed,
    new_dial: if is_replaced { new_dial } else { none },
  }

  if is_read { @latest = Reading { at, liters: shown } }
  if is_reported_failed { @is_unreported = false }
  if is_replaced { @install(Reading { at, liters: new_dial }) }
  visit
}

// The dial may jump by more than its limit, or the logger may show 0 or a number that's too high.
fn FakeMeter.maybe_jump(edit self, edit rng: Rng, at: Int) {
  last = @latest else return
  excess = if rng.chance(0.5) { 1 } else { rng.between(1, 5_000_000) }
  if @max_rise is some(hourly) {
    too_high = last.liters + hourly * (at - last.at) + excess
    if rng.chance(0.05) { @dial = too_high }
    if rng.chance(0.01) { @false_number = too_high }
  }

  if last.liters > 0 and rng.chance(0.02) { @false_number = 0 }
}

fn FakeMeter.install(edit self, first: Reading) {
  (@dial, @latest, @false_number, @is_broken) = (first.liters, first, none, false)
}

pub fn FakeMeter.maybe_break(edit self, edit rng: Rng) {
  if @is_faulty and rng.chance(0.02) { (@is_broken, @is_unreported) = (true, true) }
}

// A broken meter misses some of the water.
pub fn FakeMeter.turn(edit self, edit rng: Rng, liters: Int) {
  @dial += if @is_broken { rng.between(0, liters) } else { liters }
}
