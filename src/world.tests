// Makes up a campus, runs water through it hour by hour, and writes the files that its operators
// would. It keeps the truth too, and works that out without the program's help.
import random { Rng }
import ./campus { Kind }
import ./fake_meter { FakeMeter, Reading, Schedule, Visit, greatest_flow }
import ./helpers { headings_with_limits, hour }
import ./input { Files }
import ./local_time { LocalTime }

const hour_count = 84

// The hours from `start` up to `end`.
pub data Stretch { start: Int, end: Int }

pub data Spot { kind: Kind, paise_per_kl: Int = 0 }

pub data Pipe {
  from: Int,
  to: Int,
  passed: List<Int>,       // What really passed in each hour.
  is_trusted: List<Bool>,  // The hour lies between two good readings of one dial.
  is_still: List<Bool>,    // It lies between two readings of one dial that are the same.
  read_at: Set<Int>,
}

pub data Load { from: Int, to: Int, at: Int, liters: Int, paise: Int }

// Each zone has one tank, which holds whatever the zone gained and didn't leak.
pub data Zone { leaks: List<Int>, levels: List<Int> = [], read_at: Set<Int> = Set() }

// Zones come first in `places`, so a zone's number is also its place's. Place 3 is named p3.
pub data World {
  files: Files,
  period: Stretch,
  is_exact: Bool,  // The instruments are perfect, and are read at both ends of the period.
  step: Int,       // The files stretch each hour to this many, to make more days.
  places: List<Spot> = [],
  zones: List<Zone> = [],
  pipes: List<Pipe> = [],
  loads: List<Load> = [],
}

pub fn World.new(edit rng: Rng, is_exact: Bool, step: Int = 1) -> World {
  start = if rng.chance(0.5) { rng.below(4) } else { rng.below(hour_count) }
  end = if rng.chance(0.5) { hour_count } else { rng.between(start + 1, hour_count) }
  var world = World { files: headings_with_limits, period: Stretch { start, end }, is_exact, step }

  zone_count = rng.between(1, 6)
  for _ in 0..zone_count {
    world.add_place(edit rng, if rng.chance(0.5) { :zone } else { :recycled_zone })
  }

  for kind in [Kind.well, :treatment_plant, :building] {
    for _ in 0..2 { world.add_place(edit rng, kind) }
  }

  for kind in [Kind.tanker, :drain] { world.add_place(edit rng, kind) }

  for _ in 0..rng.between(1, 16) {
    from = world.pick(edit rng, kind => kind is :zone | :recycled_zone | :well | :treatment_plant)
    to = world.pick_outflow(edit rng, from)
    if from != to { world.add_pipe(edit rng, from, to) }
  }

  for _ in 0..rng.below(8) { world.add_load(edit rng) }
  for _ in 0..zone_count { world.add_zone(edit rng) }
  world
}

fn World.time(self, at: Int) -> LocalTime { hour(at * @step) }

// The name that the reports give to an area or a building.
pub fn name_of(places: [Int]) -> Text { places.map(place => "p{place}").join(" + ") }

pub fn rupees(paise: Int) -> Text {
  "{if paise < 0 { "-" } else { "" }}{paise.abs() / 100}.{(paise.abs() % 100).zero_pad(2)}"
}

// Sources often have the same price, which is when a failed meter leaves the average known.
fn World.add_place(edit self, edit rng: Rng, kind: Kind) {
  has_price = kind is :well | :treatment_plant
  paise_per_kl = if not has_price { 0 } else if rng.chance(0.5) { 1400 } else { rng.below(3000) }
  price = if has_price { rupees(paise_per_kl) } else { "" }
  @files.places.add("p{@places.size},{kind.name},{price},{if @is_exact { 0 } else { 5 }}\n")
  @places.push(Spot { kind, paise_per_kl })
}

pub fn World.places_where(self, is_wanted: fn(Kind) -> Bool) -> List<Int> {
  List.filled_by(@places.size, at => at).filter(at => is_wanted(@places[at].kind))
}

fn World.pick(self, edit rng: Rng, is_wanted: fn(Kind) -> Bool) -> Int {
  rng.choice(@places_where(is_wanted)) else panic("there's a source and an outlet of each kind")
}

fn World.pick_outflow(self, edit rng: Rng, from: Int) -> Int {
  is_fresh = @places[from].kind is :well | :tanker | :zone
  @pick(edit rng, to => to is :recycled_zone | :building | :drain or (to == :zone and is_fresh))
}

fn World.schedule(self, is_logged: Bool) -> Schedule {
  Schedule { is_logged, rounds: if @is_exact { [@period.start, @period.end] } else { [] } }
}

// A meter that's wrong is as wrong as it's allowed to be.
fn World.add_pipe(edit self, edit rng: Rng, from: Int, to: Int) {
  percent = if @is_exact { 0 } else { rng.below(6) }
  bias = percent * rng.between(-1, 1)
  schedule = @schedule(is_logged: rng.chance(0.7))
  var meter = FakeMeter.new(edit rng, schedule, hour_count, @step)
  (flows, visits) = @run_water(edit rng, edit meter)

  name = "m{@pipes.size}"
  limit = if meter.max_rise is none { "" } else { "{greatest_flow}" }
  @files.meters.add("{name},p{from},p{to},{percent},{limit}\n")
  for visit in visits { @write_rows(name, visit) }

  dials = steps_by_dial(visits)
  read = visits.filter(visit => visit.reading is not none or visit.new_dial is not none)
  @pipes.push(Pipe {
    from,
    to,
    passed: flows.map(flow => flow + flow * bias / 100),
    is_trusted: hours_in(dials.flat_map(steps => trusted(steps, meter.max_rise))),
    is_still: hours_in(dials.flat_map(steps => steps.filter(step => step.rise() == 0))),
    read_at: Set.of(read.map(visit => visit.at)),
  })
}

// Returns each hour's flow, as a meter that isn't broken would show it, and each hour's visit.
fn World.run_water(self, edit rng: Rng, edit meter: FakeMeter) -> (List<Int>, List<Visit>) {
  // Some pipes run for one hour in many, which in the readings looks just like a meter that sticks.
  cycle = if rng.chance(0.3) { rng.between(22, 40) } else { 1 }
  busy_hour = rng.below(cycle)
  var flows = List<Int>(), visits = List<Visit>()
  for at in 0..=hour_count {
    visits.push(meter.visit(edit rng, at))
    meter.maybe_break(edit rng)
    if_busy = if @is_exact { min(rng.below(1000), greatest_flow) } else { 100 * rng.below(10) }
    flow = if at % cycle == busy_hour { if_busy } else { 0 }
    meter.turn(edit rng, flow)
    flows.push(flow)
  }

  (flows, visits)
}

fn World.write_rows(edit self, name: Str, visit: Visit) {
  start = "{name},{@time(visit.at)}"
  if visit.reading is some(liters) { @files.readings.add("{start},{liters},\n") }
  if visit.is_reported_failed { @files.readings.add("{start},,failed\n") }
  if visit.new_dial is some(liters) { @files.readings.add("{start},{liters},replaced\n") }
}

// Two successive readings of one dial. `is_broken` and `new_dial` are those of the second's visit.
data DialStep { start: Reading, end: Reading, is_broken: Bool, new_dial: Int? }

fn DialStep.rise(self) -> Int { @end.liters - @start.liters }

fn DialStep.is_jump(self, max_rise: Int?) -> Bool {
  is_too_fast = max_rise is some(hourly) and @rise() > hourly * (@end.at - @start.at)
  not @is_broken and (@rise() < 0 or is_too_fast)
}

// Each replacement starts another dial.
fn steps_by_dial(visits: [Visit]) -> List<List<DialStep>> {
  var dials: List<List<DialStep>> = [[]], latest: Reading? = none
  for visit in visits {
    Visit { at, is_broken, reading, new_dial, .. } = visit
    if reading is some(liters) {
      end = Reading { at, liters }
      if latest is some(start) {
        dials[dials.size - 1].push(DialStep { start, end, is_broken, new_dial })
      }

      latest = end
    }

    if new_dial is some(liters) {
      dials.push([])
      latest = Reading { at, liters }
    }
  }

  dials
}

// Picks out one dial's good steps. A jump, up or down, spoils the steps on each side too.
fn trusted(steps: [DialStep], max_rise: Int?) -> List<DialStep> {
  var found = List<DialStep>()
  var is_doubtful = false  // The dial jumped to the number that it shows.
  for at, step in steps {
    is_copy = step.rise() > 0 and step.new_dial == step.end.liters
    is_near_jump = steps[at..].first_items(2).any(each => each.is_jump(max_rise))
    if not (step.is_broken or is_copy or is_near_jump or is_doubtful) { found.push(step) }
    is_doubtful = step.is_jump(max_rise) or (is_doubtful and step.rise() == 0)
  }

  found
}

// Says of each hour whether it's in one of the steps.
fn hours_in(steps: [DialStep]) -> List<Bool> {
  var is_in = List.filled(hour_count, false)
  for step in steps {
    for at in step.start.at..step.end.at { is_in[at] = true }
  }

  is_in
}

fn World.add_load(edit self, edit rng: Rng) {
  from = @pick(edit rng, kind => kind is :tanker | :treatment_plant)
  to = @pick_outflow(edit rng, from)
  at = if rng.chance(0.3) {
    [@period.start, @period.end][rng.below(2)]
  } else if rng.chance(0.2) {
    24 * rng.below(4)  // This is midnight.
  } else {
    rng.below(hour_count)
  }

  paise = rng.below(200_000)
  @files.deliveries.add("{@loads.size},{@time(at)},p{from},p{to},6000,{rupees(paise)}\n")
  liters = if @is_exact { 6000 } else { 6000 + 300 * rng.between(-1, 1) }
  @loads.push(Load { from, to, at, liters, paise })
}

fn World.add_zone(edit self, edit rng: Rng) {
  number = @zones.size
  worst_leak = if rng.chance(0.4) { rng.below(600) } else { 0 }
  var zone = Zone { leaks: List.filled_by(hour_count, _ => rng.between(0, worst_leak)) }
  var gains: List<Int> = [0]
  for at in 0..hour_count {
    during = Stretch { start: at, end: at + 1 }
    gain = @carried(during, (_, to) => to == number) - @carried(during, (from, _) => from == number)
    gains.push(gains[at] + gain - zone.leaks[at])
  }

  error = if @is_exact { 0 } else { 40 }
  (lowest, highest) = (gains.min() else 0, gains.max() else 0)
  zone.levels = gains.map(gain => gain - lowest + error)
  @files.tanks.add("t{number},p{number},{highest - lowest + 2 * error},{error}\n")
  schedule = @schedule(is_logged: rng.chance(0.8))
  is_ignored = not @is_exact and rng.chance(0.05)
  for at, level in zone.levels {
    if is_ignored or not schedule.is_read(edit rng, at) { continue }
    @files.levels.add("t{number},{@time(at)},{level + error * rng.between(-1, 1)}\n")
    zone.read_at.add(at)
  }

  @zones.push(zone)
}

// The files as they'd be if each slip had only the date on which its load came.
pub fn World.with_undated_slips(self) -> Files {
  var deliveries = @files.deliveries
  for load in @loads {
    deliveries = deliveries.replace("{@time(load.at)}", "{@time(load.at).date()}")
  }

  Files { ..@files, deliveries }
}

pub fn World.is_midnight(self, at: Int) -> Bool { at * @step % 24 == 0 }

pub fn World.has_midnight_slip(self, places: [Int], during: Stretch) -> Bool {
  @loads.any(load => places.has(load.to) and load.is_in(during) and @is_midnight(load.at))
}

// Says whether the area's slips need a caution, if it's flagged or has leaks.
pub fn World.has_doubtful_slips(self, zones: [Int]) -> Bool {
  @has_midnight_slip(zones, @period)
    and not (@is_midnight(@period.start) and @is_midnight(@period.end))
}

pub fn Pipe.liters(self, during: Stretch) -> Int { @passed[during.start..during.end].sum() }

pub fn Pipe.works(self, during: Stretch) -> Bool {
  not @is_trusted[during.start..during.end].has(false)
}

pub fn Pipe.looks_still(self, during: Stretch) -> Bool {
  not @is_still[during.start..during.end].has(false)
}

pub fn Load.is_in(self, during: Stretch) -> Bool { during.start <= @at < during.end }

// What really went along the chosen routes, by pipe and by road.
pub fn World.carried(self, during: Stretch, is_route: fn(Int, Int) -> Bool) -> Int {
  @pipes.sum(pipe => if is_route(pipe.from, pipe.to) { pipe.liters(during) } else { 0 })
    + @loads.sum(load => {
      if is_route(load.from, load.to) and load.is_in(during) { load.liters } else { 0 }
    })
}

pub fn World.leak(self, zones: [Int], during: Stretch) -> Int {
  zones.sum(zone => @zones[zone].leaks[during.start..during.end].sum())
}

// Groups the zones that failed meters connect, in the order of each group's first zone.
pub fn World.areas(self) -> List<List<Int>> {
  var first = List.filled_by(@zones.size, zone => zone)
  for _ in 0..@zones.size {
    for pipe in @pipes {
      if pipe.works(@period) or max(pipe.from, pipe.to) >= @zones.size { continue }
      lower = min(first[pipe.from], first[pipe.to])
      first[pipe.from] = lower
      first[pipe.to] = lower
    }
  }

  List.filled_by(@zones.size, zone => zone).group_by(zone => first[zone]).values()
}

// Says whether water crossed the area's boundary through a failed meter.
pub fn World.is_cut_off(self, zones: [Int]) -> Bool {
  @pipes.any(pipe => zones.has(pipe.from) != zones.has(pipe.to) and not pipe.works(@period))
}
