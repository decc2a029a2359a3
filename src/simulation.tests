// Compares the balance with the truth, on made-up campuses whose leaks are known.
import random { Rng }
import ./balance
import ./day_report
import ./helpers { NoPeriod, hours, report_on, section }
import ./input { Files }
import ./night
import ./report
import ./survey { Survey }
import ./usage { Totals }
import ./world { World, name_of }

test "a sound zone is never flagged, and a real loss is within the tolerance of the one found" (
  seed: u64,
  is_exact: Bool,
) {
  var rng = random.new(seed)
  truth = World.new(edit rng, is_exact)
  site = input.load(truth.files)
  surveyed = Survey.new(site, hours(truth.period.start, truth.period.end))
  areas = balance.ranked_areas(site, surveyed, balance.join_zones(site, surveyed.gaps))
  expect areas.map(area => area.zones.map(zone => Int(zone))).sorted() == truth.areas()

  for area in areas {
    leak = truth.leak(area.zones, truth.period)
    found = area.balance
    is_cut_off = truth.is_cut_off(area.zones)
    expect (found.verdict() == :unchecked) == is_cut_off
    if is_cut_off { continue }
    expect (found.unexplained() - leak).abs() <= found.tolerance
    if leak == 0 { expect found.verdict() == :within_tolerance }
    if is_exact {
      expect found.unexplained() == leak and (found.verdict() == :flagged) == (leak > 0)
    }
  }

  totals = Totals.new(site, surveyed)
  expect areas.sum(area => area.balance.unexplained()) == totals.unexplained()
  expect usage.total_use(usage.buildings(site, surveyed)).total() == totals.used
}

// Lists the ranked areas that lost nothing, and have no caution about their slips.
fn dug_up_for_nothing(truth: World, lines: [Text]) -> List<Text> {
  lines.filter_map(line => {
    words = line.words().list()
    if words[0].to_int() is none or line.contains("couldn't be checked") { return none }
    zones = words.filter_map(word => word.strip_prefix("p")?.to_int())
    name = name_of(zones)
    has_caution = lines.has("Before digging in {name}, check the times of its slips.")
    if has_caution or truth.leak(zones, truth.period) > 0 { none } else { name }
  })
}

test "slips with a date alone never get a sound zone flagged without a caution" (
  seed: u64,
  is_exact: Bool,
) {
  var rng = random.new(seed)
  truth = World.new(edit rng, is_exact)
  site = input.load(truth.with_undated_slips())
  period = hours(truth.period.start, truth.period.end)
  losses = section(report.write(site, period, night.usual_hours), "LOSSES")
  expect dug_up_for_nothing(truth, losses) == []
  expect dug_up_for_nothing(truth, section(day_report.write(site, period), "LEAKS")) == []
}

fn shuffled(edit rng: Rng, text: Str) -> Text {
  var lines = text.lines()
  rng.shuffle(edit lines[1..])
  lines.join("\n")
}

test "the order of readings, levels and slips doesn't matter" (seed: u64) {
  var rng = random.new(seed)
  files = World.new(edit rng, false).files
  mixed = Files {
    ..files,
    readings: shuffled(edit rng, files.readings),
    levels: shuffled(edit rng, files.levels),
    deliveries: shuffled(edit rng, files.deliveries),
  }

  reports = [mixed, files].map(each => {
    report_on(input.load(each)) catch NoPeriod(_) { "no period" }
  })

  expect reports[0] == reports[1]
}

test "a damaged file gives a report or a refusal, and never a panic" (seed: u64) {
  var rng = random.new(seed)
  var files = World.new(edit rng, false).files
  edit text = match rng.below(6) {
    0 => files.places
    1 => files.meters
    2 => files.readings
    3 => files.tanks
    4 => files.levels
    else => files.deliveries
  }

  at = rng.below(text.size)
  damage = ["", "0", "9", "-", ",", "\"", "\n", "99999999", "99999999999999"][rng.below(9)]
  text = "{text[..at]}{damage}{text[at + 1..]}"
  _ = report_on(input.load(files)) catch _ { "refused" }
}
