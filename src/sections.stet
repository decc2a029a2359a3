// Writes the sections that both reports have.
import ./campus { Campus }
import ./cautions { Caution }
import ./layout { grid, name_of, percent_text, rupees_text, sentences }
import ./local_time { Period }
import ./losses { Loss }
import ./meter { Fault }
import ./stuck { Standstill }
import ./suppliers { Statement, Tally }
import ./survey { Gap, Survey }
import ./warnings { Warning }

// Writes the table of ranked losses, and their cautions under it. `period` is the whole report's.
pub fn ranking(site: Campus, period: Period, ranked: [Loss], with_dates: Bool) -> Text {
  if ranked.is_empty() { return "None found.\n" }

  var headings: List<Text> = ["Rank", "Zone"]
  if with_dates { headings.append(["From", "To"]) }
  var rows: List<List<Text>> = [
    headings + ["Loss", "Tolerance", "Lost at least", "Cost of loss (Rs)"],
  ]
  for at, loss in ranked {
    var labels: List<Text> = ["{at + 1}", name_of(site, loss.area.zones)]
    if with_dates { labels.append(["{loss.period.start}", "{loss.period.end}"]) }
    rows.push(labels + loss_figures(loss))
  }

  words: List<Int> = if with_dates { [1, 2, 3] } else { [1] }
  lines = cautions.find(site, period, ranked).map(caution => caution_text(site, caution))
  grid(rows, words) + sentences(lines)
}

fn loss_figures(loss: Loss) -> List<Text> {
  sums = loss.area.balance
  [
    sums.unexplained().with_commas(),
    sums.tolerance.with_commas(),
    sums.excess().with_commas(),
    rupees_text(loss.rupees),
  ]
}

fn caution_text(site: Campus, caution: Caution) -> Text {
  "Before digging in {name_of(site, caution.zones)}, check " + match caution.doubt {
    :stuck_meter(Standstill { meter, still }) =>
      "meter {site.meters[meter].name}. It didn't move from {still.start} to {still.end}."
    :slip_times => "the times of its slips."
  }
}

// `surveyed` is for the whole period, in either report.
pub fn supplier_table(site: Campus, period: Period, surveyed: Survey) -> Text {
  statement = Statement.new(site, period)
  if statement.rows.is_empty() { return "SUPPLIERS\nNo slips in this period.\n" }

  new_supply = suppliers.known_new_supply(site, surveyed)
  var rows: List<List<Text>> = [
    ["Supplier", "Loads", "Liters", "Cost (Rs)", "Rs per kL", "Share of new supply"],
  ]
  for supplier in statement.rows {
    rows.push(supplier_row(site.places[supplier.place].name, supplier.sent, new_supply))
  }

  rows.push(supplier_row("Total", statement.total, new_supply))
  "SUPPLIERS\n" + grid(rows, words: [0])
}

fn supplier_row(name: Str, sent: Tally, new_supply: Int?) -> List<Text> {
  [
    name,
    sent.loads.with_commas(),
    sent.liters.with_commas(),
    rupees_text(sent.rupees),
    rupees_text(sent.price_per_kl()),
    percent_text(sent.share_of(new_supply)),
  ]
}

pub fn warning_list(site: Campus, found: [Warning]) -> Text {
  if found.is_empty() { return "" }
  "WARNINGS\n" + sentences(found.map(warning => warning_text(site, warning)))
}

const if_stuck = "If it's stuck, record that it failed."

const estimated =
  "wasn't read at both ends of the period, so it's estimated, with a wider tolerance."

fn warning_text(site: Campus, warning: Warning) -> Text {
  match warning {
    :failed(gap) => failure_text(site, gap)
    :failed_during(days, gap) => "From {days.start} to {days.end}: {failure_text(site, gap)}"
    :blend_unknown =>
      "A meter into the recycled zones failed, so it's unknown how much of their water is fresh."
    :never_moved(meter) => "Meter {site.meters[meter].name} didn't move. {if_stuck}"
    :stood_still(Standstill { meter, still }) =>
      "Meter {site.meters[meter].name} didn't move from {still.start} to {still.end}. {if_stuck}"
    :meter_estimated(meter) => "Meter {site.meters[meter].name} {estimated}"
    :tank_estimated(tank) => "Tank {site.tanks[tank].name} {estimated}"
  }
}

fn failure_text(site: Campus, gap: Gap) -> Text {
  (from, to) = (site.places[gap.from].name, site.places[gap.to].name)
  effect = if site.is_zone(gap.from) and site.is_zone(gap.to) {
    "{from} and {to} are balanced as one"
  } else {
    "The water from {from} to {to} isn't counted"
  }

  "Meter {site.meters[gap.meter].name} {fault_text(gap.fault)}. {effect}."
}

fn fault_text(fault: Fault) -> Text {
  match fault {
    :never_read => "has no readings"
    :first_read_late(time) => "wasn't read until {time}"
    :last_read_early(time) => "wasn't read after {time}"
    :reported_failed(time) => "was reported failed at {time}"
    :ran_backward(time) => "ran backward at {time}"
    :rose_too_fast(time) => "rose too fast at {time}"
    :no_final_reading(time) => "was replaced at {time} without a final reading"
  }
}
