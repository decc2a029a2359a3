// Writes the sections that both reports have.
import ./campus { Campus }
import ./cautions { Caution }
import ./layout { grid, name_of, percent_text, rupees_text, sentences }
import ./local_time { Period }
import ./losses { Loss }
import ./stuck { Standstill }
import ./suppliers { Statement, Tally }
import ./survey { Survey }

// Writes the table of ranked losses, and their cautions under it. `period` is the whole report's.
pub fn ranking(site: Campus, period: Period, ranked: [Loss], with_dates: Bool) -> Text {
  if ranked.is_empty() { return "None found.\n" }

  var headings: List<Text> = ["Rank", "Zone"]
  if with_dates { headings.append(["From", "To"]) }
  var rows: List<List<Text>> = [
    headings + ["Loss", "Tolerance", "Lost at least", "Cost of loss (Rs)"],
  ]
  for at, loss in ranked {
    var labels: List<Text> = ["{at + 1}", name_of(site, loss.area.zones)]
    if with_dates { labels.append(["{loss.period.start}", "{loss.period.end}"]) }
    rows.push(labels + loss_figures(loss))
  }

  words: List<Int> = if with_dates { [1, 2, 3] } else { [1] }
  lines = cautions.find(site, period, ranked).map(caution => caution_text(site, caution))
  grid(rows, words) + sentences(lines)
}

fn loss_figures(loss: Loss) -> List<Text> {
  sums = loss.area.balance
  [
    sums.unexplained().with_commas(),
    sums.tolerance.with_commas(),
    sums.excess().with_commas(),
    rupees_text(loss.rupees),
  ]
}

fn caution_text(site: Campus, caution: Caution) -> Text {
  "Before digging in {name_of(site, caution.zones)}, check " + match caution.doubt {
    :stuck_meter(Standstill { meter, still }) =>
      "meter {site.meters[meter].name}. It didn't move from {still.start} to {still.end}."
    :slip_times => "the times of its slips."
  }
}

// `readings` is the survey of the whole period, in either report.
pub fn supplier_table(site: Campus, period: Period, readings: Survey) -> Text {
  statement = Statement.new(site, period)
  if statement.rows.is_empty() { return "SUPPLIERS\nNo slips in this period.\n" }

  new_supply = suppliers.known_new_supply(site, readings)
  var rows: List<List<Text>> = [
    ["Supplier", "Loads", "Liters", "Cost (Rs)", "Rs per kL", "Share of new supply"],
  ]
  for supplier in statement.rows {
    rows.push(supplier_row(site.places[supplier.place].name, supplier.sent, new_supply))
  }

  rows.push(supplier_row("Total", statement.total, new_supply))
  "SUPPLIERS\n" + grid(rows, words: [0])
}

fn supplier_row(name: Str, sent: Tally, new_supply: Int?) -> List<Text> {
  [
    name,
    sent.loads.with_commas(),
    sent.liters.with_commas(),
    rupees_text(sent.rupees),
    rupees_text(sent.price_per_kl()),
    percent_text(sent.share_of(new_supply)),
  ]
}
