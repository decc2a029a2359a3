// Makes up a campus, runs water through it hour by hour, and writes the files that its operators
// would. It keeps the truth too, and works that out without the program's help.
import random { Rng }
import ./campus { Kind }
import ./helpers { headings_with_limits, hour }
import ./input { Files }
import ./local_time { LocalTime }

const hour_count = 84
const greatest_flow = 900  // No dial rises more in an hour, unless it jumps.

// The hours from `start` up to `end`.
pub data Stretch { start: Int, end: Int }

pub data Spot { kind: Kind, paise_per_kl: Int = 0 }

pub data Pipe {
  from: Int,
  to: Int,
  passed: List<Int> = [],       // What really passed in each hour.
  is_trusted: List<Bool> = [],  // The hour lies between two good readings of one dial.
  is_still: List<Bool> = [],    // It lies between two readings of one dial that are the same.
  read_at: Set<Int> = Set(),
}

pub data Load { from: Int, to: Int, at: Int, liters: Int, paise: Int }

// Each zone has one tank, which holds whatever the zone gained and didn't leak.
pub data Zone { leaks: List<Int>, levels: List<Int> = [], read_at: Set<Int> = Set() }

// Zones come first in `places`, so a zone's number is also its place's. Place 3 is named p3.
pub data World {
  files: Files,
  period: Stretch,
  is_exact: Bool,  // The instruments are perfect, and are read at both ends of the period.
  step: Int,       // The files stretch each hour to this many, to make more days.
  places: List<Spot> = [],
  zones: List<Zone> = [],
  pipes: List<Pipe> = [],
  loads: List<Load> = [],
}

pub fn World.new(edit rng: Rng, is_exact: Bool, step: Int = 1) -> World {
  start = if rng.chance(0.5) { rng.below(4) } else { rng.below(hour_count) }
  end = if rng.chance(0.5) { hour_count } else { rng.between(start + 1, hour_count) }
  var world = World { files: headings_with_limits, period: Stretch { start, end }, is_exact, step }

  zone_count = rng.between(1, 6)
  for _ in 0..zone_count {
    world.add_place(edit rng, if rng.chance(0.5) { :zone } else { :recycled_zone })
  }

  for kind in [Kind.well, :treatment_plant, :building] {
    for _ in 0..2 { world.add_place(edit rng, kind) }
  }

  for kind in [Kind.tanker, :drain] { world.add_place(edit rng, kind) }

  for _ in 0..rng.between(1, 16) {
    from = world.pick(edit rng, kind => kind is :zone | :recycled_zone | :well | :treatment_plant)
    to = world.pick_outflow(edit rng, from)
    if from != to { world.add_pipe(edit rng, from, to) }
  }

  for _ in 0..rng.below(8) { world.add_load(edit rng) }
  for _ in 0..zone_count { world.add_zone(edit rng) }
  world
}

fn World.time(self, at: Int) -> LocalTime { hour(at * @step) }

pub fn rupees(paise: Int) -> Text {
  "{if paise < 0 { "-" } else { "" }}{paise.abs() / 100}.{(paise.abs() % 100).zero_pad(2)}"
}

// Sources often have the same price, which is when a failed meter leaves the average known.
fn World.add_place(edit self, edit rng: Rng, kind: Kind) {
  has_price = kind is :well | :treatment_plant
  paise_per_kl = if not has_price { 0 } else if rng.chance(0.5) { 1400 } else { rng.below(3000) }
  price = if has_price { rupees(paise_per_kl) } else { "" }
  @files.places.add("p{@places.size},{kind.name},{price},{if @is_exact { 0 } else { 5 }}\n")
  @places.push(Spot { kind, paise_per_kl })
}

pub fn World.places_where(self, is_wanted: fn(Kind) -> Bool) -> List<Int> {
  List.filled_by(@places.size, at => at).filter(at => is_wanted(@places[at].kind))
}

fn World.pick(self, edit rng: Rng, is_wanted: fn(Kind) -> Bool) -> Int {
  rng.choice(@places_where(is_wanted)) else panic("there's a source and an outlet of each kind")
}

fn World.pick_outflow(self, edit rng: Rng, from: Int) -> Int {
  is_fresh = @places[from].kind is :well | :tanker | :zone
  @pick(edit rng, to => to is :recycled_zone | :building | :drain or (to == :zone and is_fresh))
}

// A logger reads every hour, and a person now and then.
fn World.is_read(self, edit rng: Rng, at: Int, is_logged: Bool) -> Bool {
  is_logged or rng.chance(0.4) or (@is_exact and (at == @period.start or at == @period.end))
}

// The latest reading of a meter that hasn't broken. `previous` is the hour of that dial's reading
// before it, or its own if there's none. It's doubtful if the dial jumped to that number.
data Seen { at: Int, dial: Int, previous: Int, is_doubtful: Bool = false }

// The most that a dial with a limit may show at a later hour.
fn World.highest_after(self, last: Seen, at: Int) -> Int {
  last.dial + greatest_flow * @step * (at - last.at)
}

// A meter that's wrong is as wrong as it's allowed to be. A faulty one may fail, miss its first or
// last reading, or be replaced without a final reading that can be trusted. Once it breaks, it
// misses some of the water, and it's recorded as failed by the next time that it's looked at.
// Its dial may jump by more than its limit. Or its logger may drop out, and show 0 or a number
// that's too high while the dial runs on. A jump, up or down, spoils the steps on each side too.
fn World.add_pipe(edit self, edit rng: Rng, from: Int, to: Int) {
  name = "m{@pipes.size}"
  percent = if @is_exact { 0 } else { rng.below(6) }
  bias = percent * rng.between(-1, 1)
  (is_logged, is_faulty, has_limit) = (rng.chance(0.7), rng.chance(0.25), rng.chance(0.5))
  limit = if has_limit { "{greatest_flow}" } else { "" }
  @files.meters.add("{name},p{from},p{to},{percent},{limit}\n")

  no_hours = List.filled(hour_count, false)
  var pipe = Pipe { from, to, is_trusted: no_hours, is_still: no_hours }
  var last_shown: (Int, Int)? = none  // The hour and the number of the latest reading, good or not.
  var dial = rng.below(100_000), last_good: Seen? = none, false_number: Int? = none
  var is_dead = is_faulty and rng.chance(0.02)
  var is_unreported = is_dead

  // Some pipes run for one hour in many, which in the readings looks just like a meter that sticks.
  cycle = if rng.chance(0.3) { rng.between(22, 40) } else { 1 }
  busy_hour = rng.below(cycle)
  for at in 0..=hour_count {
    is_replaced = rng.chance(0.05)
    is_read = if is_replaced {
      not (is_faulty and rng.chance(0.2))
    } else {
      @is_read(edit rng, at, is_logged) or (not is_faulty and (at == 0 or at == hour_count))
    }

    if rng.chance(0.1) { false_number = none }
    if is_read and is_faulty and last_good is some(last) {
      excess = if rng.chance(0.5) { 1 } else { rng.between(1, 5_000_000) }
      too_high = @highest_after(last, at) + excess
      if has_limit and rng.chance(0.05) { dial = too_high }
      if has_limit and rng.chance(0.01) { false_number = too_high }
      if last.dial > 0 and rng.chance(0.02) { false_number = 0 }
    }

    reading = false_number else dial
    new_dial = if is_faulty and rng.chance(0.2) { reading } else { rng.below(100_000) }
    if is_read {
      @files.readings.add("{name},{@time(at)},{reading},\n")
      if last_shown is some((since, number)) {
        for done in since..at { pipe.is_still[done] = reading == number }
      }

      if last_good is some(last) {
        has_jumped = reading < last.dial or (has_limit and reading > @highest_after(last, at))
        if has_jumped {
          for done in last.previous..last.at { pipe.is_trusted[done] = false }
        }

        is_copy = is_replaced and last.dial < reading == new_dial
        is_trusted = not (is_copy or has_jumped or last.is_doubtful)
        for done in last.at..at { pipe.is_trusted[done] = is_trusted }
        is_doubtful = has_jumped or (last.is_doubtful and reading == last.dial)
        last_good = Seen { at, dial: reading, previous: last.at, is_doubtful }
      } else if not is_dead {
        last_good = Seen { at, dial: reading, previous: at }
      }
    }

    if is_dead and ((is_unreported and (is_read or is_replaced)) or rng.chance(0.1)) {
      @files.readings.add("{name},{@time(at)},,failed\n")
      is_unreported = false
    }

    if is_replaced {
      @files.readings.add("{name},{@time(at)},{new_dial},replaced\n")
      (dial, is_dead, last_good) = (new_dial, false, Seen { at, dial: new_dial, previous: at })
      false_number = none
    }

    if is_read or is_replaced {
      pipe.read_at.add(at)
      last_shown = (at, if is_replaced { new_dial } else { reading })
    }

    if is_faulty and rng.chance(0.02) { (is_dead, is_unreported, last_good) = (true, true, none) }
    flow = if @is_exact { min(rng.below(1000), greatest_flow) } else { 100 * rng.below(10) }
    shown = if at % cycle == busy_hour { flow } else { 0 }
    dial += if is_dead { rng.between(0, shown) } else { shown }
    pipe.passed.push(shown + shown * bias / 100)
  }

  @pipes.push(pipe)
}

fn World.add_load(edit self, edit rng: Rng) {
  from = @pick(edit rng, kind => kind is :tanker | :treatment_plant)
  to = @pick_outflow(edit rng, from)
  at = if rng.chance(0.3) {
    [@period.start, @period.end][rng.below(2)]
  } else if rng.chance(0.2) {
    24 * rng.below(4)  // This is midnight.
  } else {
    rng.below(hour_count)
  }

  paise = rng.below(200_000)
  @files.deliveries.add("{@loads.size},{@time(at)},p{from},p{to},6000,{rupees(paise)}\n")
  liters = if @is_exact { 6000 } else { 6000 + 300 * rng.between(-1, 1) }
  @loads.push(Load { from, to, at, liters, paise })
}

fn World.add_zone(edit self, edit rng: Rng) {
  number = @zones.size
  worst_leak = if rng.chance(0.4) { rng.below(600) } else { 0 }
  var zone = Zone { leaks: List.filled_by(hour_count, _ => rng.between(0, worst_leak)) }
  var gains: List<Int> = [0]
  for at in 0..hour_count {
    during = Stretch { start: at, end: at + 1 }
    gain = @carried(during, (_, to) => to == number) - @carried(during, (from, _) => from == number)
    gains.push(gains[at] + gain - zone.leaks[at])
  }

  error = if @is_exact { 0 } else { 40 }
  (lowest, highest) = (gains.min() else 0, gains.max() else 0)
  zone.levels = gains.map(gain => gain - lowest + error)
  @files.tanks.add("t{number},p{number},{highest - lowest + 2 * error},{error}\n")
  (is_logged, is_ignored) = (rng.chance(0.8), not @is_exact and rng.chance(0.05))
  for at, level in zone.levels {
    if is_ignored or not @is_read(edit rng, at, is_logged) { continue }
    @files.levels.add("t{number},{@time(at)},{level + error * rng.between(-1, 1)}\n")
    zone.read_at.add(at)
  }

  @zones.push(zone)
}

// The files as they'd be if each slip had only the date on which its load came.
pub fn World.with_undated_slips(self) -> Files {
  var deliveries = @files.deliveries
  for load in @loads {
    deliveries = deliveries.replace("{@time(load.at)}", "{@time(load.at).date()}")
  }

  Files { ..@files, deliveries }
}

pub fn World.is_midnight(self, at: Int) -> Bool { at * @step % 24 == 0 }

pub fn World.has_midnight_slip(self, places: [Int], during: Stretch) -> Bool {
  @loads.any(load => places.has(load.to) and load.is_in(during) and @is_midnight(load.at))
}

// Says whether the area's slips need a caution, if it's flagged or has leaks.
pub fn World.has_doubtful_slips(self, zones: [Int]) -> Bool {
  @has_midnight_slip(zones, @period)
    and not (@is_midnight(@period.start) and @is_midnight(@period.end))
}

pub fn Pipe.liters(self, during: Stretch) -> Int { @passed[during.start..during.end].sum() }

pub fn Pipe.works(self, during: Stretch) -> Bool {
  not @is_trusted[during.start..during.end].has(false)
}

pub fn Pipe.looks_still(self, during: Stretch) -> Bool {
  not @is_still[during.start..during.end].has(false)
}

pub fn Load.is_in(self, during: Stretch) -> Bool { during.start <= @at < during.end }

// What really went along the chosen routes, by pipe and by road.
pub fn World.carried(self, during: Stretch, is_route: fn(Int, Int) -> Bool) -> Int {
  @pipes.sum(pipe => if is_route(pipe.from, pipe.to) { pipe.liters(during) } else { 0 })
    + @loads.sum(load => {
      if is_route(load.from, load.to) and load.is_in(during) { load.liters } else { 0 }
    })
}

pub fn World.leak(self, zones: [Int], during: Stretch) -> Int {
  zones.sum(zone => @zones[zone].leaks[during.start..during.end].sum())
}

// Groups the zones that failed meters connect, in the order of each group's first zone.
pub fn World.areas(self) -> List<List<Int>> {
  var first = List.filled_by(@zones.size, zone => zone)
  for _ in 0..@zones.size {
    for pipe in @pipes {
      if pipe.works(@period) or max(pipe.from, pipe.to) >= @zones.size { continue }
      lower = min(first[pipe.from], first[pipe.to])
      first[pipe.from] = lower
      first[pipe.to] = lower
    }
  }

  List.filled_by(@zones.size, zone => zone).group_by(zone => first[zone]).values()
}

// Says whether water crossed the area's boundary through a failed meter.
pub fn World.is_cut_off(self, zones: [Int]) -> Bool {
  @pipes.any(pipe => zones.has(pipe.from) != zones.has(pipe.to) and not pipe.works(@period))
}
