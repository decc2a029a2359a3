// Runs water through made-up campuses whose leaks are known, writes the files that their operators
// would, and compares the balance with the truth.
import random { Rng }
import ./balance
import ./helpers { hour, hours }
import ./input { Files }
import ./night
import ./report
import ./rounds
import ./survey { Survey }
import ./usage { Totals }

const hour_count = 30

// Zones come first in places.csv, so a zone's number is also its place's.
data World {
  files: Files,
  leaks: List<Int>,   // What each zone really loses in the whole time.
  gained: List<Int>,  // What has really flowed into each zone, less what has flowed out.
  is_exact: Bool,     // The instruments are perfect, and are read at both ends.
}

fn new_world(edit rng: Rng, is_exact: Bool) -> World {
  zone_count = rng.between(1, 6)
  var world = World {
    files: Files {
      places: "place,kind,rupees_per_kl,slip_accuracy_percent\n",
      meters: "meter,from,to,accuracy_percent\n",
      readings: "meter,time,liters,event\n",
      tanks: "tank,zone,capacity_liters,accuracy_liters\n",
      levels: "tank,time,liters\n",
      deliveries: "slip,time,from,to,liters,rupees\n",
    },
    leaks: List.filled_by(zone_count, _ => if rng.chance(0.4) { rng.below(9000) } else { 0 }),
    gained: List.filled(zone_count, 0),
    is_exact,
  }

  for zone in 0..zone_count { world.files.places.add("{zone},recycled_zone,,\n") }
  world.files.places.add("well,well,9,\nplant,treatment_plant,20,\nhall,building,,\n")
  world.files.places.add("drain,drain,,\nlorry,tanker,,{if is_exact { 0 } else { 5 }}\n")

  for number in 0..rng.between(1, 12) {
    (from, to) = (rng.below(zone_count + 2), rng.below(zone_count + 2))
    if from == to { continue }
    from_name = if from < zone_count {
      "{from}"
    } else {
      Text(["well", "plant"][from - zone_count])
    }

    to_name = if to < zone_count { "{to}" } else { Text(["hall", "drain"][to - zone_count]) }
    percent = if is_exact { 0 } else { rng.below(6) }
    world.files.meters.add("m{number},{from_name},{to_name},{percent}\n")
    passed = world.run_meter(edit rng, "m{number}", percent)
    if from < zone_count { world.gained[from] -= passed }
    if to < zone_count { world.gained[to] += passed }
  }

  for slip in 0..rng.below(4) {
    (zone, at) = (rng.below(zone_count), rng.below(hour_count))
    world.files.deliveries.add("{slip},{hour(at)},lorry,{zone},6000,900\n")
    world.gained[zone] += if is_exact { 6000 } else { 6000 + 300 * rng.between(-1, 1) }
  }

  for zone in 0..zone_count { world.add_tank(edit rng, zone) }
  world
}

// Returns the water that really passed. A meter that's wrong is as wrong as it's allowed to be.
fn World.run_meter(edit self, edit rng: Rng, name: Str, percent: Int) -> Int {
  bias = percent * rng.between(-1, 1)
  is_dead = rng.chance(0.15)
  var dial = rng.below(100_000), passed = 0
  for at in -2..=hour_count + 2 {
    is_end = at == 0 or at == hour_count
    is_replaced = rng.chance(0.05)
    if is_replaced or rng.chance(0.5) or (is_end and @is_exact) or at == -2 or at > hour_count {
      @files.readings.add("{name},{hour(at)},{dial},\n")
    }

    if is_replaced {
      dial = rng.below(100_000)
      @files.readings.add("{name},{hour(at)},{dial},replaced\n")
    }

    if is_dead and at == 9 { @files.readings.add("{name},{hour(at)},,failed\n") }
    shown = 100 * rng.below(10)
    dial += shown
    if 0 <= at < hour_count { passed += shown + shown * bias / 100 }
  }

  passed
}

// The tank holds whatever the zone gained and didn't leak.
fn World.add_tank(edit self, edit rng: Rng, zone: Int) {
  change = @gained[zone] - @leaks[zone]
  error = if @is_exact { 0 } else { 40 }
  start = max(-change, 0) + error
  @files.tanks.add("t{zone},{zone},{change.abs() + 2 * error},{error}\n")
  for (at, level) in [(0, start), (hour_count, start + change)] {
    if @is_exact or rng.chance(0.9) {
      @files.levels.add("t{zone},{hour(at)},{level + error * rng.between(-1, 1)}\n")
    }
  }
}

test "a sound zone is never flagged, and a real loss is within the tolerance of the one found" (
  seed: u64,
  is_exact: Bool,
) {
  var rng = random.new(seed)
  world = new_world(edit rng, is_exact)
  site = input.load(world.files)
  readings = Survey.new(site, hours(0, hour_count))
  areas = balance.ranked_areas(site, readings, balance.join_zones(site, readings.gaps))
  expect areas.flat_map(area => area.zones).sorted() == List.filled_by(world.leaks.size, at => at)

  for area in areas {
    leak = area.zones.sum(zone => world.leaks[zone])
    found = area.balance
    is_cut_off = readings.gaps.any(gap => {
      (area.zones.has(gap.from) and not site.is_zone(gap.to))
        or (area.zones.has(gap.to) and not site.is_zone(gap.from))
    })

    expect (found.verdict() == :unchecked) == is_cut_off
    if is_cut_off { continue }
    expect (found.unexplained() - leak).abs() <= found.tolerance
    if leak == 0 { expect found.verdict() == :within_tolerance }
    if is_exact {
      expect found.unexplained() == leak and (found.verdict() == :flagged) == (leak > 0)
    }
  }

  totals = Totals.new(site, readings)
  expect areas.sum(area => area.balance.unexplained()) == totals.unexplained()
  expect usage.total_use(usage.buildings(site, readings)).total() == totals.used
}

fn shuffled(edit rng: Rng, text: Str) -> Text {
  var lines = text.lines()
  rng.shuffle(edit lines[1..])
  lines.join("\n")
}

fn report_of(files: Files) -> Text? {
  site = input.load(files)
  report.write(site, try rounds.choose_period(site, none, none), night.usual_hours)
}

test "the order of readings, levels and slips doesn't matter" (seed: u64) {
  var rng = random.new(seed)
  files = new_world(edit rng, false).files
  mixed = Files {
    ..files,
    readings: shuffled(edit rng, files.readings),
    levels: shuffled(edit rng, files.levels),
    deliveries: shuffled(edit rng, files.deliveries),
  }

  expect report_of(mixed) == report_of(files)
}

test "a damaged file gives a report or a refusal, and never a panic" (seed: u64) {
  var rng = random.new(seed)
  var files = new_world(edit rng, false).files
  edit text = match rng.below(6) {
    0 => files.places
    1 => files.meters
    2 => files.readings
    3 => files.tanks
    4 => files.levels
    else => files.deliveries
  }

  at = rng.below(text.size)
  damage = ["", "0", "9", "-", ",", "\"", "\n", "99999999", "99999999999999"][rng.below(9)]
  text = "{text[..at]}{damage}{text[at + 1..]}"
  _ = report_of(files) catch _ { none }
}
