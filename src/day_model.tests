// Compares the report by day with a slow model of its rules, on made-up campuses. Those rules are
// worded by what `--from` and `--to` would give, so the model asks the ordinary calculations about
// each day, run and part. model.tests compares those with the truth.
import random
import ./campus { Campus, Meter }
import ./audit { Audit }
import ./cost { Bills }
import ./day_report
import ./days
import ./helpers { hours, section }
import ./input
import ./leaks
import ./local_time { Period }
import ./night
import ./report
import ./runs { Marks }
import ./survey { Survey }
import ./units { Rupees }
import ./usage { Blend }
import ./world { Pipe, Stretch, World, name_of }

data Case { truth: World, site: Campus, period: Period, days: List<Period>, text: Text }

// A period has up to 21 days. Steps of five hours put most days' ends between two readings.
fn new_case(seed: u64) -> Case {
  var rng = random.new(seed)
  (is_exact, step) = (rng.chance(0.5), rng.between(1, 6))
  truth = World.new(edit rng, is_exact, step)
  (start, end) = (step * truth.period.start, step * truth.period.end)
  var cut = List<Period>()
  for at in start..end by 24 { cut.push(hours(at, min(at + 24, end))) }
  (site, period) = (input.load(truth.files), hours(start, end))
  Case { truth, site, period, days: cut, text: day_report.write(site, period) }
}

fn Case.ordinary(self, period: Period, heading: Str) -> List<Text> {
  section(report.write(@site, period, night.usual_hours), heading)
}

// Leaves out a table's headings. A table that isn't there has no rows.
fn rows_of(lines: [Text]) -> [Text] { lines[min(1, lines.size)..] }

// Splits a row into the name of its area, as in "p0 + p2", and the words after that.
fn split_row(row: Str) -> (Text, List<Text>) {
  words = row.words().map(word => "{word}")
  size = 1 + 2 * words.count(word => word == "+")
  (words[..size].join(" "), words[size..])
}

test "the days to look at are each day's zones that aren't within tolerance" (seed: u64) {
  case = new_case(seed)
  expect rows_of(section(case.text, "DAYS")) == case.days.flat_map(day => {
    rows_of(case.ordinary(day, "ZONES")).filter_map(row => {
      (name, words) = split_row(row)
      if row.ends_with("within tolerance") { return none }
      "{day.start} {name} {words[3..].join(" ")}"
    })
  })
}

fn Case.failed_meters(self, period: Period) -> List<Size> {
  Survey.new(@site, period).gaps.map(gap => gap.meter)
}

// Joins each day to the one before it if they have the same key.
fn Case.stretches<K: Equal>(self, key: fn(Period) -> K) -> List<Period> {
  var found = List<Period>()
  for at, day in @days {
    if at > 0 and key(day) == key(@days[at - 1]) {
      found[found.size - 1].end = day.end
    } else {
      found.push(day)
    }
  }

  found
}

test "a failed meter has a warning for each stretch of its failed days" (seed: u64) {
  case = new_case(seed)
  failed = case.failed_meters(case.period)
  var lines = List<Text>()
  for meter in failed {
    for stretch in case.stretches(day => case.failed_meters(day).has(meter)) {
      at = case.failed_meters(stretch).find(meter) else continue
      lines.push("From {stretch.start} to {stretch.end}: {case.ordinary(stretch, "WARNINGS")[at]}")
    }
  }

  lines.extend(case.ordinary(case.period, "WARNINGS")[failed.size..])
  expect section(case.text, "WARNINGS") == lines
}

fn Case.failed_pricing_meters(self, day: Period) -> List<Size> {
  @failed_meters(day).filter(at => {
    route = (@site.kind(@site.meters[at].from), @site.kind(@site.meters[at].to))
    route is (:well | :treatment_plant, _) | (:zone, :recycled_zone)
  })
}

fn measured(pipe: Meter, day: Period) -> Int? {
  water = pipe.history.measure(day, pipe.accuracy) catch _ { return none }
  water.liters
}

// Adds up each meter's working days in the part, and each slip, with the part's blend.
fn Case.water_into(self, place: Int, part: Period) -> Blend {
  inside = @days.filter(day => part.start <= day.start < part.end)
  piped = @site.meters
    .filter(pipe => pipe.to == place)
    .map(pipe => { (pipe.from, inside.sum(day => measured(pipe, day) else 0)) })

  carted = @site.deliveries
    .filter(slip => slip.to == place and part.start <= slip.time < part.end)
    .map(slip => (slip.from, Int(slip.liters)))
  intake = usage.recycled_network_intake(@site, Survey.new(@site, part))
  blends =
    (piped + carted).map(((from, liters)) => { usage.blend_from(@site.kind(from), liters, intake) })

  Blend {
    fresh: blends.sum(each => each.fresh),
    recycled: blends.sum(each => each.recycled),
    unknown: blends.sum(each => each.unknown),
  }
}

fn Case.building_row(self, place: Int) -> Text {
  var used = 0, unpriced = 0, rupees: Rupees = 0
  for part in @stretches(day => @failed_pricing_meters(day)) {
    water = @water_into(place, part)
    used += water.total()
    match Bills.new(@site, Survey.new(@site, part)).cost_of(water) {
      some(charge) => rupees += charge
      none => unpriced += water.total()
    }
  }

  missing = @days.count(day => {
    @site.meters.any(pipe => pipe.to == place and measured(pipe, day) is none)
  })

  cost = if used > 0 and unpriced == used { "-" } else { rupees.text().with_commas() }
  "p{place} {used.with_commas()} {missing} {unpriced.with_commas()} {cost}"
}

test "a building's water is charged or unpriced, part by part" (seed: u64) {
  case = new_case(seed)
  buildings = List
    .filled_by(case.site.places.size, place => place)
    .filter(place => case.site.kind(place) == :building)
  expect rows_of(section(case.text, "BUILDINGS")) == buildings.map(each => case.building_row(each))
}

test "with no failed meter, a building's use and cost are the ordinary report's" (seed: u64) {
  var case = new_case(seed)
  case.site.meters.retain(pipe => measured(pipe, case.period) is not none)
  by_day = section(day_report.write(case.site, case.period), "BUILDINGS")
  expect use_and_cost(by_day) == use_and_cost(case.ordinary(case.period, "BUILDINGS"))
}

fn use_and_cost(lines: [Text]) -> List<(Text, Text)> {
  rows_of(lines).map(row => {
    (_, words) = split_row(row)
    (words[0], words[words.size - 1])
  })
}

data Run { zones: List<Size>, period: Period, excess: Int }

// Balances every run of every area from scratch.
fn Case.flagged_runs(self) -> List<Run> {
  daily = @days.map(day => Audit.new(@site, day).areas.filter(area => not area.balance.has_gap))
  var found = List<Run>()
  for first in 0..@days.size {
    for last in first..@days.size {
      period = Period { start: @days[first].start, end: @days[last].end }
      for area in Audit.new(@site, period).areas {
        is_run = daily[first..=last].all(areas => areas.any(each => each.zones == area.zones))
        if is_run and area.balance.verdict() == :flagged {
          found.push(Run { zones: area.zones, period, excess: area.balance.excess() })
        }
      }
    }
  }

  found
}

test "marks find the same flagged runs as balancing each run from scratch" (seed: u64) {
  case = new_case(seed)
  audits = days.audit_each(case.site, case.period)
  marks = Marks.new(case.site, audits)
  var found = List<Run>()
  for zones in runs.checked_areas(audits) {
    for run in runs.flagged(case.site, audits, marks, zones) {
      found.push(Run { zones, period: run.period, excess: run.excess })
    }
  }

  expected = case.flagged_runs()
  expect found.size == expected.size and Set.of(found) == Set.of(expected)
}

fn share_time(a: Period, b: Period) -> Bool { max(a.start, b.start) < min(a.end, b.end) }

fn Case.leaks(self) -> List<Run> {
  var found = List<Run>()
  for run in @flagged_runs().sorted_by(run => {
    (-run.excess, run.period.end - run.period.start, run.period.start)
  }) {
    is_free = found.all(leak => leak.zones != run.zones or not share_time(leak.period, run.period))
    if is_free { found.push(run) }
  }

  found.sorted_by(leak => (-leak.excess, leak.period.start, leak.zones))
}

fn Case.leak_row(self, rank: Int, leak: Run) -> Text {
  rows = @ordinary(leak.period, "LOSSES").map(row => split_row(row.cut(' ').1 else ""))
  (name, figures) =
    rows.first_where(row => row.0 == name_of(leak.zones)) else panic("the ordinary report ranks it")
  "{rank} {name} {leak.period.start} {leak.period.end} {figures.join(" ")}"
}

// Tries every two of the meter's readings in the period. This goes by the dial, where model.tests
// goes by the real flow. A leak's meter only has to work during the run, so its standstill may take
// in hours when it was broken or had dropped out, and water was passing.
fn Case.shown_standstill(self, pipe: Pipe, run: Period) -> Period? {
  times = pipe.read_at.keys().filter(at => @truth.period.start <= at <= @truth.period.end)
  times
    .flat_map(start => times.map(end => Stretch { start, end }))
    .filter(each => (each.end - each.start) * @truth.step >= 24)
    .filter(each => pipe.looks_still(each))
    .map(each => hours(each.start * @truth.step, each.end * @truth.step))
    .filter(still => share_time(still, run))
    .min_by(still => (still.start - still.end, still.start))
}

fn Case.meter_cautions(self, leak: Run) -> List<Text> {
  var lines = List<Text>()
  for number, pipe in @truth.pipes {
    if not leak.zones.has(pipe.from) or leak.zones.has(pipe.to) { continue }
    still = @shown_standstill(pipe, leak.period) else continue
    lines.push(
      "Before digging in {name_of(leak.zones)}, check meter m{number}."
        + " It didn't move from {still.start} to {still.end}."
    )
  }

  lines
}

fn Case.slip_cautions(self, ranked: [Run]) -> List<Text> {
  areas = Set.of(ranked.map(leak => leak.zones)).keys()
  areas
    .filter(zones => @truth.has_doubtful_slips(zones.map(zone => Int(zone))))
    .map(zones => "Before digging in {name_of(zones)}, check the times of its slips.")
}

test "the leaks are each area's best runs, with their figures and cautions" (seed: u64) {
  case = new_case(seed)
  found = case.leaks()
  expect rows_of(section(case.text, "LEAKS"))
    == List.filled_by(found.size, at => case.leak_row(at + 1, found[at]))
      + found.flat_map(leak => case.meter_cautions(leak))
      + case.slip_cautions(found)
}

test "each meter's longest standstill goes by what its dial showed" (seed: u64) {
  case = new_case(seed)
  for number, pipe in case.truth.pipes {
    found = case.site.meters[number].history.longest_standstill(case.period)
    is_long = (found?.seconds() else 0) >= 24 * 3600
    expect case.shown_standstill(pipe, case.period) == if is_long { found } else { none }
  }
}

test "a leak really lost at least what's said, and no zone's day is in two leaks" (seed: u64) {
  Case { truth, site, period, .. } = new_case(seed)
  found = leaks.find(site, days.audit_each(site, period))
  for at, leak in found {
    // The truth is kept by whole steps, so this takes in all of those that the leak touches.
    seconds = 3600 * truth.step
    during = Stretch {
      start: Int(leak.period.start) / seconds,
      end: Int(leak.period.end).ceil_div(seconds),
    }

    expect truth.leak(leak.area.zones, during) >= leak.area.balance.excess() > 0
    for other in found[..at] {
      shares_a_zone = other.area.zones.any(zone => leak.area.zones.has(zone))
      expect not (shares_a_zone and share_time(other.period, leak.period))
    }
  }
}
