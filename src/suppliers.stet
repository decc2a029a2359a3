// Adds up the period's slips, for each place that sent any. Metered water isn't counted here.
import ./campus { Campus, Delivery, PlaceId }
import ./cost { Bill }
import ./local_time { Period }
import ./survey { Survey }
import ./units { Rupees }
import ./usage { Percent, Totals }

// What some slips add up to. `new_liters` leaves out a treatment plant's, which are recycled.
pub data Tally { loads: Int = 0, liters: Int = 0, new_liters: Int = 0, rupees: Rupees = 0 }

pub data Supplier { place: PlaceId, sent: Tally }

pub data Statement { rows: List<Supplier>, total: Tally }

// The rows are in order of liters, most first, and on a tie in the order of the places.
pub fn Statement.new(site: Campus, period: Period) -> Statement {
  var ledger = List.filled(site.places.size, Tally {}), total = Tally {}
  for slip in survey.deliveries_in(site, period) {
    ledger[slip.from].add(site, slip)
    total.add(site, slip)
  }

  var rows = List<Supplier>()
  for place, sent in ledger {
    if sent.loads > 0 { rows.push(Supplier { place, sent }) }
  }

  rows.sort_by(row => (-row.sent.liters, row.place))
  Statement { rows, total }
}

fn Tally.add(edit self, site: Campus, slip: Delivery) {
  @loads += 1
  @liters += slip.liters
  if not site.kind(slip.from).is_recycled { @new_liters += slip.liters }
  @rupees = cost.add(@rupees, slip.cost)
}

// Returns none if there are no liters.
pub fn Tally.price_per_kl(self) -> Rupees? {
  Bill { liters: @liters, rupees: @rupees }.cost_of(1000)
}

// Returns none if the new supply is 0 or isn't known.
pub fn Tally.share_of(self, new_supply: Int?) -> Percent? {
  Percent(100).mul_div(@new_liters, try new_supply, :half_even)
}

// Returns none if a well's meter failed.
pub fn known_new_supply(site: Campus, readings: Survey) -> Int? {
  if readings.gaps.any(gap => site.kind(gap.from) == :well) { return none }
  Totals.new(site, readings).new_supply()
}
