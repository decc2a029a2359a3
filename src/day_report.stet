// Writes the report by day, for people to read.
import ./audit { Audit }
import ./campus { Campus }
import ./charges
import ./days
import ./layout { grid, name_of, rupees_text, verdict_text }
import ./leaks
import ./local_time { Period }
import ./sections
import ./survey { Survey }
import ./warnings

pub fn write(site: Campus, period: Period, with_suppliers: Bool = false) -> Text {
  audits = days.audit_each(site, period)
  surveyed = Survey.new(site, period)
  ranked = leaks.find(site, audits)
  layout.join_sections([
    "Water balance by day from {period.start} to {period.end}\n",
    "LEAKS (liters)\n" + sections.ranking(site, period, ranked, with_dates: true),
    days_section(site, audits),
    buildings_section(site, audits),
    if with_suppliers { sections.supplier_table(site, period, surveyed) } else { "" },
    sections.warning_list(site, warnings.find_by_day(site, period, surveyed, audits)),
  ])
}

fn days_section(site: Campus, audits: [Audit]) -> Text {
  var rows: List<List<Text>> = [["Day from", "Zone", "Unexplained", "Tolerance", "Result"]]
  for day in audits {
    for area in day.areas {
      sums = area.balance
      if sums.verdict() == :within_tolerance { continue }
      rows.push([
        "{day.period.start}",
        name_of(site, area.zones),
        sums.unexplained().with_commas(),
        sums.tolerance.with_commas(),
        verdict_text(sums.verdict()),
      ])
    }
  }

  if rows.size == 1 { "" } else { "DAYS TO LOOK AT (liters)\n" + grid(rows, words: [0, 1, 4]) }
}

fn buildings_section(site: Campus, audits: [Audit]) -> Text {
  proved require days.are_surveyed(audits, site)

  var rows: List<List<Text>> = [["Building", "Used", "Days missing", "Unpriced", "Cost (Rs)"]]
  for place, account in charges.accounts(site, audits) {
    if site.kind(place) != :building { continue }
    rows.push([
      site.places[place].name,
      account.used.with_commas(),
      "{account.days_missing}",
      account.unpriced.with_commas(),
      rupees_text(account.cost()),
    ])
  }

  "BUILDINGS (liters)\n" + grid(rows, words: [0])
}
