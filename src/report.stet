// Writes the report for people to read.
import ./audit { Audit }
import ./balance { Area }
import ./campus { Campus, PlaceId }
import ./cost { Bills }
import ./layout { grid, name_of, percent_text, rupees_text, sentences, verdict_text }
import ./local_time { Period }
import ./losses { Loss, Pricing }
import ./meter { Fault }
import ./night { Baseline }
import ./stuck { Caution }
import ./suppliers { Statement, Tally }
import ./survey { Gap, Survey }
import ./usage { Blend, Building, Intake, Totals }

pub fn write(
  site: Campus,
  period: Period,
  hours: night.Hours,
  with_suppliers: Bool = false,
) -> Text {
  whole = Audit.new(site, period)
  pricing = Pricing.new(site, whole)
  buildings = usage.buildings(site, whole.readings)
  failures = whole.readings.gaps.map(gap => failure_text(site, gap))
  layout.join_sections([
    "Water balance from {period.start} to {period.end}\n",
    losses_section(site, whole, losses.find(site, whole, pricing)),
    zones_section(site, whole.areas),
    night_section(site, whole, hours, buildings),
    campus_section(site, whole.readings, buildings),
    buildings_section(site, buildings, pricing.bills),
    cost_section(buildings, pricing.bills),
    if with_suppliers { suppliers_section(site, period, whole.readings) } else { "" },
    warnings_section(site, period, failures, pricing.intake),
  ])
}

fn losses_section(site: Campus, whole: Audit, ranked: [Loss]) -> Text {
  var rows: List<List<Text>> = [
    ["Rank", "Zone", "Loss", "Tolerance", "Lost at least", "Cost of loss (Rs)"],
  ]
  var cautions = List<Text>()
  for loss in ranked {
    rows.push(["{rows.size}", name_of(site, loss.area)] + loss_figures(loss))
    for each in stuck.cautions(site, whole.period, loss.period, loss.area.zones) {
      cautions.push(caution_text(site, loss.area, each))
    }
  }

  cautions.append(slip_cautions(site, whole.period, ranked.map(loss => loss.area)))
  var text = "LOSSES BEYOND METER ERROR (liters)\n"
  text.add(if rows.size == 1 { "None found.\n" } else { grid(rows, words: [1]) })
  text.add(sentences(cautions))
  unchecked =
    whole.areas.filter(area => area.balance.verdict() == :unchecked).sum(area => area.zones.size)
  if unchecked > 0 {
    text.add("{unchecked.with_noun("zone", "zones")} couldn't be checked. See the warnings.\n")
  }

  text
}

pub fn caution_text(site: Campus, area: Area, caution: Caution) -> Text {
  "Before digging in {name_of(site, area)}, check meter {site.meters[caution.meter].name}."
    + " It didn't move from {caution.still.start} to {caution.still.end}."
}

// A slip with a date alone may be counted in the wrong period or day, unless those are whole dates.
// An area that's ranked twice gets one caution.
pub fn slip_cautions(site: Campus, period: Period, ranked: [Area]) -> List<Text> {
  if period.start.is_midnight() and period.end.is_midnight() { return [] }
  doubtful = survey.places_with_midnight_slips(site, period)
  var seen = Set<List<PlaceId>>(), lines = List<Text>()
  for area in ranked {
    if seen.add(area.zones) and area.zones.any(zone => doubtful.has(zone)) {
      lines.push("Before digging in {name_of(site, area)}, check the times of its slips.")
    }
  }

  lines
}

pub fn loss_figures(loss: Loss) -> List<Text> {
  sums = loss.area.balance
  [
    sums.unexplained().with_commas(),
    sums.tolerance.with_commas(),
    sums.excess().with_commas(),
    rupees_text(loss.rupees),
  ]
}

fn zones_section(site: Campus, areas: [Area]) -> Text {
  var rows: List<List<Text>> = [
    ["Zone", "Inflow", "Outflow", "Storage change", "Unexplained", "Tolerance", "Result"],
  ]
  for area in areas {
    sums = area.balance
    rows.push([
      name_of(site, area),
      sums.inflow.with_commas(),
      sums.outflow.with_commas(),
      sums.storage_change.with_commas(),
      sums.unexplained().with_commas(),
      sums.tolerance.with_commas(),
      verdict_text(sums.verdict()),
    ])
  }

  "ZONES (liters)\n" + grid(rows, words: [0, 6])
}

fn night_section(site: Campus, whole: Audit, hours: night.Hours, buildings: [Building]) -> Text {
  baselines = night.baselines(site, whole.period, hours, whole.area_of)
  var rows: List<List<Text>> = [["Zone or building", "Flow", "Tolerance", "Nights"]]
  for area in whole.areas {
    rows.push(night_row(name_of(site, area), baselines[area.number]))
  }

  for building in buildings {
    rows.push(night_row(site.places[building.place].name, baselines[building.place]))
  }

  "OVERNIGHT BASELINE, {hours} (liters an hour)\n" + grid(rows, words: [0])
}

fn night_row(name: Str, baseline: Baseline?) -> List<Text> {
  found = baseline else return [name, "-", "-", "0"]
  [name, found.hourly.liters.with_commas(), found.hourly.tolerance.with_commas(), "{found.nights}"]
}

fn campus_section(site: Campus, readings: Survey, buildings: [Building]) -> Text {
  totals = Totals.new(site, readings)
  rows: List<List<Text>> = [
    ["New supply", totals.new_supply().with_commas()],
    ["  from wells", totals.wells.with_commas()],
    ["  from tankers", totals.tankers.with_commas()],
    ["Recycled", totals.recycled.with_commas()],
    ["Inflow", totals.inflow().with_commas()],
    ["  used by buildings", totals.used.with_commas()],
    ["  drained", totals.drained.with_commas()],
    ["  storage change", totals.storage_change.with_commas()],
    ["  unexplained", totals.unexplained().with_commas()],
    ["Reuse share", share_text(usage.total_use(buildings))],
  ]
  var text = "CAMPUS (liters)\n" + grid(rows, words: [0])
  if readings.gaps.any(gap => site.kind(gap.from) != site.kind(gap.to)) {
    text.add(
      "These figures and those below leave out the water of a failed meter. See the warnings.\n"
    )
  }

  text
}

fn buildings_section(site: Campus, buildings: [Building], bills: Bills) -> Text {
  var rows: List<List<Text>> = [
    ["Building", "Used", "Fresh", "Recycled", "Reuse share", "Cost (Rs)"],
  ]
  for building in buildings {
    water = building.water
    rows.push([
      site.places[building.place].name + if building.has_gap { " (incomplete)" } else { "" },
      water.total().with_commas(),
      if water.unknown == 0 { water.fresh.with_commas() } else { "-" },
      if water.unknown == 0 { water.recycled.with_commas() } else { "-" },
      share_text(water),
      rupees_text(bills.cost_of(water)),
    ])
  }

  "BUILDINGS (liters)\n" + grid(rows, words: [0])
}

fn cost_section(buildings: [Building], bills: Bills) -> Text {
  charged = bills.charged(buildings.map(building => building.water))
  rows: List<List<Text>> = [
    ["Fresh water", rupees_text(bills.fresh.rupees), price_text(bills.fresh)],
    ["Recycled water", rupees_text(bills.recycled.rupees), price_text(bills.recycled)],
    ["Total", rupees_text(bills.total())],
    ["  charged to buildings", rupees_text(charged)],
    ["  lost, drained, stored or unmetered", rupees_text(bills.total() - charged)],
  ]
  var text = "COST (Rs)\n" + grid(rows, words: [0])
  if buildings.any(building => bills.cost_of(building.water) is none) {
    text.add("That last figure includes the water of each building that shows no cost.\n")
  }

  text
}

fn price_text(bill: cost.Bill) -> Text {
  if bill.liters == 0 { return "none measured" }
  bill.cost_of(1000).map(price => "{rupees_text(price)} per kL") else "price unknown"
}

// `readings` is the survey of the whole period, in either report.
pub fn suppliers_section(site: Campus, period: Period, readings: Survey) -> Text {
  statement = Statement.new(site, period)
  if statement.rows.is_empty() { return "SUPPLIERS\nNo slips in this period.\n" }

  new_supply = suppliers.known_new_supply(site, readings)
  var rows: List<List<Text>> = [
    ["Supplier", "Loads", "Liters", "Cost (Rs)", "Rs per kL", "Share of new supply"],
  ]
  for supplier in statement.rows {
    rows.push(supplier_row(site.places[supplier.place].name, supplier.sent, new_supply))
  }

  rows.push(supplier_row("Total", statement.total, new_supply))
  "SUPPLIERS\n" + grid(rows, words: [0])
}

fn supplier_row(name: Str, sent: Tally, new_supply: Int?) -> List<Text> {
  [
    name,
    sent.loads.with_commas(),
    sent.liters.with_commas(),
    rupees_text(sent.rupees),
    rupees_text(sent.price_per_kl()),
    percent_text(sent.share_of(new_supply)),
  ]
}

fn share_text(water: Blend) -> Text { percent_text(water.reuse_share()) }

pub fn failure_text(site: Campus, gap: Gap) -> Text {
  (from, to) = (site.places[gap.from].name, site.places[gap.to].name)
  effect = if site.is_zone(gap.from) and site.is_zone(gap.to) {
    "{from} and {to} are balanced as one"
  } else {
    "The water from {from} to {to} isn't counted"
  }

  "Meter {site.meters[gap.meter].name} {fault_text(gap.fault)}. {effect}."
}

// `failures` has the warnings about failed meters, which come first.
pub fn warnings_section(site: Campus, period: Period, failures: [Text], intake: Intake?) -> Text {
  var lines = copy failures
  if intake is none {
    lines.push(
      "A meter into the recycled zones failed, so it's unknown how much of their water is fresh."
    )
  }

  for pipe in site.meters {
    water = pipe.history.measure(period, pipe.accuracy) catch _ { continue }  // It's listed above.
    if water.liters == 0 {
      lines.push("Meter {pipe.name} didn't move. {if_stuck}")
    } else if stuck.supply_standstill(site, pipe, period) is some(still) {
      lines.push("Meter {pipe.name} didn't move from {still.start} to {still.end}. {if_stuck}")
    }

    if not (pipe.history.was_read_at(period.start) and pipe.history.was_read_at(period.end)) {
      lines.push("Meter {pipe.name} {estimated}")
    }
  }

  for tank in site.tanks {
    if not (tank.gauge.was_read_at(period.start) and tank.gauge.was_read_at(period.end)) {
      lines.push("Tank {tank.name} {estimated}")
    }
  }

  if lines.is_empty() { "" } else { "WARNINGS\n" + sentences(lines) }
}

const if_stuck = "If it's stuck, record that it failed."

const estimated =
  "wasn't read at both ends of the period, so it's estimated, with a wider tolerance."

fn fault_text(fault: Fault) -> Text {
  match fault {
    :never_read => "has no readings"
    :first_read_late(time) => "wasn't read until {time}"
    :last_read_early(time) => "wasn't read after {time}"
    :reported_failed(time) => "was reported failed at {time}"
    :ran_backward(time) => "ran backward at {time}"
    :rose_too_fast(time) => "rose too fast at {time}"
    :no_final_reading(time) => "was replaced at {time} without a final reading"
  }
}
