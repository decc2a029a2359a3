// Writes the report by day, for people to read.
import ./audit { Audit }
import ./campus { Campus }
import ./charges
import ./days
import ./leaks
import ./layout { grid, name_of, rupees_text, sentences, verdict_text }
import ./local_time { Period }
import ./losses { Loss }
import ./report
import ./stuck
import ./survey { Gap, Survey }
import ./usage

pub fn write(site: Campus, period: Period, with_suppliers: Bool = false) -> Text {
  audits = days.audit_each(site, period)
  readings = Survey.new(site, period)
  layout.join_sections([
    "Water balance by day from {period.start} to {period.end}\n",
    leaks_section(site, period, leaks.find(site, audits)),
    days_section(site, audits),
    buildings_section(site, audits),
    if with_suppliers { report.suppliers_section(site, period, readings) } else { "" },
    warnings_section(site, period, readings, audits),
  ])
}

fn leaks_section(site: Campus, period: Period, ranked: [Loss]) -> Text {
  var rows: List<List<Text>> = [
    ["Rank", "Zone", "From", "To", "Loss", "Tolerance", "Lost at least", "Cost of loss (Rs)"],
  ]
  for leak in ranked {
    rows.push(
      ["{rows.size}", name_of(site, leak.area), "{leak.period.start}", "{leak.period.end}"]
        + report.loss_figures(leak)
    )
  }

  var text = "LEAKS (liters)\n"
  text.add(if ranked.is_empty() { "None found.\n" } else { grid(rows, words: [1, 2, 3]) })
  cautions = meter_cautions(site, period, ranked)
    + report.slip_cautions(site, period, ranked.map(leak => leak.area))
  text.add(sentences(cautions))
  text
}

fn meter_cautions(site: Campus, period: Period, ranked: [Loss]) -> List<Text> {
  ranked.flat_map(leak => {
    stuck.cautions(site, period, leak.period, leak.area.zones)
      .map(each => report.caution_text(site, leak.area, each))
  })
}

fn days_section(site: Campus, audits: [Audit]) -> Text {
  var rows: List<List<Text>> = [["Day from", "Zone", "Unexplained", "Tolerance", "Result"]]
  for day in audits {
    for area in day.areas {
      sums = area.balance
      if sums.verdict() == :within_tolerance { continue }
      rows.push([
        "{day.period.start}",
        name_of(site, area),
        sums.unexplained().with_commas(),
        sums.tolerance.with_commas(),
        verdict_text(sums.verdict()),
      ])
    }
  }

  if rows.size == 1 { "" } else { "DAYS TO LOOK AT (liters)\n" + grid(rows, words: [0, 1, 4]) }
}

fn buildings_section(site: Campus, audits: [Audit]) -> Text {
  proved require days.are_surveyed(audits, site)

  var rows: List<List<Text>> = [["Building", "Used", "Days missing", "Unpriced", "Cost (Rs)"]]
  for place, account in charges.accounts(site, audits) {
    if site.kind(place) != :building { continue }
    rows.push([
      site.places[place].name,
      account.used.with_commas(),
      "{account.days_missing}",
      account.unpriced.with_commas(),
      rupees_text(account.cost()),
    ])
  }

  "BUILDINGS (liters)\n" + grid(rows, words: [0])
}

fn warnings_section(site: Campus, period: Period, readings: Survey, audits: [Audit]) -> Text {
  failures = readings.gaps.flat_map(gap => {
    days.outages(site.meters[gap.meter], audits).map(outage => {
      "From {outage.period.start} to {outage.period.end}: "
        + report.failure_text(site, Gap { ..gap, fault: outage.fault })
    })
  })

  report.warnings_section(site, period, failures, usage.recycled_network_intake(site, readings))
}
