// Compares the report by day with a slow model of its rules, on made-up campuses. Those rules are
// worded by what `--from` and `--to` would give, so the model asks the ordinary calculations about
// each day, run and part. model.tests compares those with the truth.
import random
import ./campus { Campus }
import ./day_report
import ./helpers { hours, section }
import ./input
import ./local_time { Period }
import ./night
import ./report
import ./survey { Survey }
import ./world { World }

data Case { site: Campus, period: Period, days: List<Period>, text: Text }

// A period has up to 21 days. Steps of five hours put most days' ends between two readings.
fn new_case(seed: u64) -> Case {
  var rng = random.new(seed)
  (is_exact, step) = (rng.chance(0.5), rng.between(1, 6))
  truth = World.new(edit rng, is_exact, step)
  (start, end) = (step * truth.period.start, step * truth.period.end)
  var days = List<Period>()
  for at in start..end by 24 { days.push(hours(at, min(at + 24, end))) }
  (site, period) = (input.load(truth.files), hours(start, end))
  Case { site, period, days, text: day_report.write(site, period) }
}

fn Case.ordinary(self, period: Period, heading: Str) -> List<Text> {
  section(report.write(@site, period, night.usual_hours), heading)
}

// Leaves out a table's headings. A table that isn't there has no rows.
fn rows_of(lines: [Text]) -> [Text] { lines[min(1, lines.size)..] }

// Splits a row into the name of its area, as in "p0 + p2", and the words after that.
fn split_row(row: Str) -> (Text, List<Text>) {
  words = row.words().map(word => "{word}")
  size = 1 + 2 * words.count(word => word == "+")
  (words[..size].join(" "), words[size..])
}

test "the days to look at are each day's zones that aren't within tolerance" (seed: u64) {
  case = new_case(seed)
  expect rows_of(section(case.text, "DAYS")) == case.days.flat_map(day => {
    rows_of(case.ordinary(day, "ZONES")).filter_map(row => {
      (name, words) = split_row(row)
      if row.ends_with("within tolerance") { return none }
      "{day.start} {name} {words[3..].join(" ")}"
    })
  })
}

fn Case.failed_meters(self, period: Period) -> List<Size> {
  Survey.new(@site, period).gaps.map(gap => gap.meter)
}

// Joins each day to the one before it if they have the same key.
fn Case.stretches<K: Equal>(self, key: fn(Period) -> K) -> List<Period> {
  var found = List<Period>()
  for at, day in @days {
    if at > 0 and key(day) == key(@days[at - 1]) {
      found[found.size - 1].end = day.end
    } else {
      found.push(day)
    }
  }

  found
}

test "a failed meter has a warning for each stretch of its failed days" (seed: u64) {
  case = new_case(seed)
  failed = case.failed_meters(case.period)
  var lines = List<Text>()
  for meter in failed {
    for stretch in case.stretches(day => case.failed_meters(day).has(meter)) {
      at = case.failed_meters(stretch).find(meter) else continue
      lines.push("From {stretch.start} to {stretch.end}: {case.ordinary(stretch, "WARNINGS")[at]}")
    }
  }

  lines.extend(case.ordinary(case.period, "WARNINGS")[failed.size..])
  expect section(case.text, "WARNINGS") == lines
}
