// Writes the ordinary report, which balances the period as a whole.
import ./audit { Audit }
import ./balance { Area }
import ./campus { Campus }
import ./cost { Bills }
import ./layout { grid, name_of, percent_text, rupees_text, verdict_text }
import ./local_time { Period }
import ./losses { Loss, Pricing }
import ./night { Baseline }
import ./sections
import ./survey { Survey }
import ./usage { Blend, Building, Totals }
import ./warnings

pub fn write(
  site: Campus,
  period: Period,
  hours: night.Hours,
  with_suppliers: Bool = false,
) -> Text {
  whole = Audit.new(site, period)
  pricing = Pricing.new(site, whole)
  buildings = usage.buildings(site, whole.surveyed)
  layout.join_sections([
    "Water balance from {period.start} to {period.end}\n",
    losses_section(site, whole, losses.find(site, whole, pricing)),
    zones_section(site, whole.areas),
    night_section(site, whole, hours, buildings),
    campus_section(site, whole.surveyed, buildings),
    buildings_section(site, buildings, pricing.bills),
    cost_section(buildings, pricing.bills),
    if with_suppliers { sections.supplier_table(site, period, whole.surveyed) } else { "" },
    sections.warning_list(site, warnings.find(site, whole, pricing.intake)),
  ])
}

fn losses_section(site: Campus, whole: Audit, ranked: [Loss]) -> Text {
  var text = "LOSSES BEYOND METER ERROR (liters)\n"
  text.add(sections.ranking(site, whole.period, ranked, with_dates: false))
  unchecked =
    whole.areas.filter(area => area.balance.verdict() == :unchecked).sum(area => area.zones.size)
  if unchecked > 0 {
    text.add("{unchecked.with_noun("zone", "zones")} couldn't be checked. See the warnings.\n")
  }

  text
}

fn zones_section(site: Campus, areas: [Area]) -> Text {
  var rows: List<List<Text>> = [
    ["Zone", "Inflow", "Outflow", "Storage change", "Unexplained", "Tolerance", "Result"],
  ]
  for area in areas {
    sums = area.balance
    rows.push([
      name_of(site, area.zones),
      sums.inflow.with_commas(),
      sums.outflow.with_commas(),
      sums.storage_change.with_commas(),
      sums.unexplained().with_commas(),
      sums.tolerance.with_commas(),
      verdict_text(sums.verdict()),
    ])
  }

  "ZONES (liters)\n" + grid(rows, words: [0, 6])
}

fn night_section(site: Campus, whole: Audit, hours: night.Hours, buildings: [Building]) -> Text {
  baselines = night.baselines(site, whole.period, hours, whole.area_of)
  var rows: List<List<Text>> = [["Zone or building", "Flow", "Tolerance", "Nights"]]
  for area in whole.areas {
    rows.push(night_row(name_of(site, area.zones), baselines[area.number]))
  }

  for building in buildings {
    rows.push(night_row(site.places[building.place].name, baselines[building.place]))
  }

  "OVERNIGHT BASELINE, {hours} (liters an hour)\n" + grid(rows, words: [0])
}

fn night_row(name: Str, baseline: Baseline?) -> List<Text> {
  found = baseline else return [name, "-", "-", "0"]
  [name, found.hourly.liters.with_commas(), found.hourly.tolerance.with_commas(), "{found.nights}"]
}

fn campus_section(site: Campus, surveyed: Survey, buildings: [Building]) -> Text {
  totals = Totals.new(site, surveyed)
  rows: List<List<Text>> = [
    ["New supply", totals.new_supply().with_commas()],
    ["  from wells", totals.wells.with_commas()],
    ["  from tankers", totals.tankers.with_commas()],
    ["Recycled", totals.recycled.with_commas()],
    ["Inflow", totals.inflow().with_commas()],
    ["  used by buildings", totals.used.with_commas()],
    ["  drained", totals.drained.with_commas()],
    ["  storage change", totals.storage_change.with_commas()],
    ["  unexplained", totals.unexplained().with_commas()],
    ["Reuse share", share_text(usage.total_use(buildings))],
  ]
  var text = "CAMPUS (liters)\n" + grid(rows, words: [0])
  if usage.are_totals_incomplete(site, surveyed) {
    text.add(
      "These figures and those below leave out the water of a failed meter. See the warnings.\n"
    )
  }

  text
}

fn buildings_section(site: Campus, buildings: [Building], bills: Bills) -> Text {
  var rows: List<List<Text>> = [
    ["Building", "Used", "Fresh", "Recycled", "Reuse share", "Cost (Rs)"],
  ]
  for building in buildings {
    water = building.water
    rows.push([
      site.places[building.place].name + if building.has_gap { " (incomplete)" } else { "" },
      water.total().with_commas(),
      if water.unknown == 0 { water.fresh.with_commas() } else { "-" },
      if water.unknown == 0 { water.recycled.with_commas() } else { "-" },
      share_text(water),
      rupees_text(bills.cost_of(water)),
    ])
  }

  "BUILDINGS (liters)\n" + grid(rows, words: [0])
}

fn cost_section(buildings: [Building], bills: Bills) -> Text {
  charged = bills.charged(buildings.map(building => building.water))
  rows: List<List<Text>> = [
    ["Fresh water", rupees_text(bills.fresh.rupees), price_text(bills.fresh)],
    ["Recycled water", rupees_text(bills.recycled.rupees), price_text(bills.recycled)],
    ["Total", rupees_text(bills.total())],
    ["  charged to buildings", rupees_text(charged)],
    ["  lost, drained, stored or unmetered", rupees_text(bills.total() - charged)],
  ]
  var text = "COST (Rs)\n" + grid(rows, words: [0])
  if buildings.any(building => bills.cost_of(building.water) is none) {
    text.add("That last figure includes the water of each building that shows no cost.\n")
  }

  text
}

fn price_text(bill: cost.Bill) -> Text {
  if bill.liters == 0 { return "none measured" }
  bill.cost_of(1000).map(price => "{rupees_text(price)} per kL") else "price unknown"
}

fn share_text(water: Blend) -> Text { percent_text(water.reuse_share()) }
