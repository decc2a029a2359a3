import ./campus { Meter, Tank }
import ./helpers { add_tank, campus_of, hour, hours }
import ./meter
import ./tank

// Adds an exact meter that's read every `interval` minutes for three days. `flow` gives the liters
// that pass in each minute of an hour.
fn add_logger(edit site: Campus, from: PlaceId, to: PlaceId, interval: Int, flow: fn(Int) -> Int) {
  var rows = List<meter.Row>(), dial = 0
  for minute in 0..=72 * 60 {
    if minute % interval == 0 {
      rows.push(meter.Row { time: LocalTime(minute * 60), entry: :reading(dial) })
    }

    dial += flow(minute / 60)
  }

  site.meters.push(Meter { name: "", from, to, accuracy: 0, history: meter.History.new(rows) })
}

fn busy_by_day(at: Int, quiet: Int) -> Int {
  if 6 <= at % 24 < 22 { 100 } else { quiet }
}

// Returns the liters an hour and the number of nights.
fn baseline_of(site: Campus, area: PlaceId) -> (Int, Int)? {
  area_of = balance.join_zones(site, Survey.new(site, hours(0, 72)).gaps)
  found = try baselines(site, hours(0, 72), usual_hours, area_of)[area]
  (found.hourly.liters, found.nights)
}

test "a zone's baseline is its own use and loss, without what it passes to other zones" {
  var site = campus_of([:well, :zone, :zone, :building])
  add_logger(edit site, 0, 1, 60, at => busy_by_day(at, 10))
  add_logger(edit site, 1, 2, 60, at => busy_by_day(at, 3))
  add_logger(edit site, 2, 3, 60, at => busy_by_day(at, 1))
  expect [1, 2, 3].map(area => baseline_of(site, area)) == [(420, 3), (180, 3), (60, 3)]
}

test "one busy night doesn't move the baseline" {
  var site = campus_of([:well, :zone])
  add_logger(edit site, 0, 1, 60, at => if at < 24 { 500 } else { 2 })
  expect baseline_of(site, 1) == (120, 3)
}

test "a baseline's tolerance allows for another night being the true median" {
  var site = campus_of([:well, :zone, :zone])
  add_logger(edit site, 0, 1, 60, at => [1, 2, 203, 0][at / 24])
  add_logger(edit site, 1, 2, 60, at => [0, 0, 200, 0][at / 24])
  for edit pipe in site.meters { pipe.accuracy = 2 }

  // The nights took 60, 120 and 180 liters an hour, but all of the last may be meter error.
  expect baselines(site, hours(0, 72), usual_hours, [0, 1, 2])[1]?.hourly
    == Measured { liters: 120, tolerance: 62 }
}

// A night's true water, and how far it's measured from that. Its tolerance has `slack` to spare.
data Night { truth: i16, error: i16, slack: u8 }

test "the median night's tolerance covers the true median" (nights: List<Night>) {
  if nights.is_empty() { return }
  measured = nights.map(night => Measured {
    liters: Int(night.truth) + night.error,
    tolerance: Int(night.error).abs() + night.slack,
  })

  found = median_night(measured) else panic("there's a night")
  truth = nights.map(night => Int(night.truth)).sorted()[(nights.size - 1) / 2]
  expect (found.liters - truth).abs() <= found.tolerance
  expect measured.any(night => found.tolerance <= night.tolerance)
}

test "a baseline's tolerance covers its rounding" {
  var site = campus_of([:well, :zone])
  rows = [(2, 0), (4, 101)].map(((at, dial)) => meter.Row { time: hour(at), entry: :reading(dial) })
  site.meters.push(Meter {
    name: "",
    from: 0,
    to: 1,
    accuracy: 0,
    history: meter.History.new(rows),
  })

  expect baselines(site, hours(2, 4), usual_hours, [0, 1])[1]?.hourly
    == Measured { liters: 50, tolerance: 1 }
}

test "filling a tank isn't baseline flow" {
  var site = campus_of([:well, :zone])
  add_logger(edit site, 0, 1, 60, _ => 10)
  levels = List.filled_by(73, at => tank.Level { time: hour(at), liters: at * 500 })
  site.tanks.push(Tank { name: "", zone: 1, gauge: tank.Gauge.new(50_000, 0, levels) })
  expect baseline_of(site, 1) == (100, 3)

  add_tank(edit site, 1, 0, 0)  // This one is only read at midnight.
  expect baseline_of(site, 1) is none
}

test "daily readings give no baseline, but a building's don't hide its zone's" {
  var site = campus_of([:well, :zone, :building])
  add_logger(edit site, 0, 1, 45, at => busy_by_day(at, 10))
  add_logger(edit site, 1, 2, 24 * 60, at => busy_by_day(at, 1))
  expect baseline_of(site, 1) == (600, 3)
  expect baseline_of(site, 2) is none
}

test "a night counts if each meter and tank was read at most an hour apart around its ends" {
  (interval, is_close) = each((60, true), (61, false))
  times = [90, 90 + interval, 210, 210 + interval].map(minute => LocalTime(minute * 60))
  var site = campus_of([:well, :zone])
  if each(true, false) {
    rows = List.filled_by(4, at => meter.Row { time: times[at], entry: :reading(0) })
    history = meter.History.new(rows)
    site.meters.push(Meter { name: "", from: 0, to: 1, accuracy: 0, history })
  } else {
    levels = List.filled_by(4, at => tank.Level { time: times[at], liters: 0 })
    site.tanks.push(Tank { name: "", zone: 1, gauge: tank.Gauge.new(1000, 0, levels) })
  }

  expect baseline_of(site, 1) == if is_close { (0, 1) } else { none }
}

test "a night needn't be a whole number of hours" {
  var site = campus_of([:well, :zone])
  add_logger(edit site, 0, 1, 15, _ => 10)
  quiet = Hours.read(each("02:00-03:30", "02:15-02:30")) else panic("those are hours")
  expect baselines(site, hours(0, 72), quiet, [0, 1])[1]?.hourly.liters == 600
}

test "joined zones share a baseline" {
  var site = campus_of([:well, :zone, :zone])
  add_logger(edit site, 0, 1, 60, _ => 5)
  helpers.add_meter(edit site, 1, 2, none)
  expect baseline_of(site, 1) == (300, 3)
}

test "only whole nights count, and they may run past midnight" {
  expect usual_hours.nights_in(hours(3, 52)) == [hours(26, 28), hours(50, 52)]
  late = Hours.read("23:00-01:00") else panic("those are hours")
  expect late.nights_in(hours(0, 48)) == [hours(23, 25)]
  expect Hours.read(each("", "02:00", "02:00-02:00", "2-4", "02:00:01-04:00")) is none
}
