// Writes the report by day, for people to read.
import ./audit { Audit }
import ./campus { Campus }
import ./days
import ./local_time { Period }
import ./report { grid, name_of }

pub fn write(site: Campus, period: Period) -> Text {
  audits = days.audit_each(site, period)
  report.join_sections([
    "Water balance by day from {period.start} to {period.end}\n",
    days_section(site, audits),
  ])
}

fn days_section(site: Campus, audits: [Audit]) -> Text {
  var rows: List<List<Text>> = [["Day from", "Zone", "Unexplained", "Tolerance", "Result"]]
  for day in audits {
    for area in day.areas {
      sums = area.balance
      if sums.verdict() == :within_tolerance { continue }
      rows.push([
        "{day.period.start}",
        name_of(site, area),
        sums.unexplained().with_commas(),
        sums.tolerance.with_commas(),
        report.verdict_text(sums.verdict()),
      ])
    }
  }

  if rows.size == 1 { "" } else { "DAYS TO LOOK AT (liters)\n" + grid(rows, words: [0, 1, 4]) }
}
