// Adds up the period's slips, for each place that sent any. Metered water isn't counted here.
import ./campus { Campus, Delivery, PlaceId }
import ./cost { Bill }
import ./local_time { Period }
import ./survey { Flow, Survey }
import ./units { Rupees }
import ./usage { Percent, Totals }

// What some slips add up to. `new_liters` leaves out a treatment plant's, which are recycled.
pub data Tally { loads: Int = 0, liters: Int = 0, new_liters: Int = 0, rupees: Rupees = 0 }

pub data Supplier { place: PlaceId, sent: Tally }

pub data Statement { rows: List<Supplier>, total: Tally }

pub fn Statement.new(site: Campus, period: Period) -> Statement {
  spec slips = survey.delivered(site.deliveries, period)

  // Each slip of the period is under exactly one supplier, whose row has just its own slips.
  claim if succeeds {
    every slip in slips { result.rows.count(row => row.place == slip.from) == 1 }
  }

  claim if succeeds {
    every row in result.rows {
      row.sent.loads > 0 and row.sent.is_of(site, slips, from => from == row.place)
    }
  }

  // The total has all of the slips, and the rows add up to it exactly.
  claim if succeeds { result.total.is_of(site, slips, _ => true) }
  claim if succeeds {
    result.rows.sum(row => row.sent.loads) == result.total.loads
      and result.rows.sum(row => row.sent.liters) == result.total.liters
      and result.rows.sum(row => row.sent.rupees.units) == result.total.rupees.units
  }

  // The most liters come first, and a tie is in the order of the places.
  claim if succeeds {
    every at in 1..result.rows.size { may_precede(result.rows[at - 1], result.rows[at]) }
  }

  var ledger = List.filled(site.places.size, Tally {}), total = Tally {}
  for at, slip in survey.deliveries_in(site, period) {
    invariant total.is_of(site, slips[..at], _ => true)
    invariant every place, sent in ledger { sent.is_of(site, slips[..at], from => from == place) }
    invariant every done in slips[..at] { ledger[done.from].loads > 0 }
    invariant every sent in ledger { sent.loads >= 0 and (sent.loads > 0 or sent == Tally {}) }
    invariant ledger.sum(sent => sent.loads) == total.loads
      and ledger.sum(sent => sent.liters) == total.liters
      and ledger.sum(sent => sent.rupees.units) == total.rupees.units

    ledger[slip.from].add(site, slip)
    total.add(site, slip)
  }

  var rows = List<Supplier>()
  for place, sent in ledger {
    invariant every row in rows {
      row.place < place and row.sent == ledger[row.place] and row.sent.loads > 0
    }

    invariant every other in 0..ledger.size {
      rows.count(row => row.place == other) == Int(other < place and ledger[other].loads > 0)
    }

    invariant rows.sum(row => row.sent.loads) == ledger[..place].sum(each => each.loads)
      and rows.sum(row => row.sent.liters) == ledger[..place].sum(each => each.liters)
      and rows.sum(row => row.sent.rupees.units) == ledger[..place].sum(each => each.rupees.units)

    if sent.loads > 0 { rows.push(Supplier { place, sent }) }
  }

  rows.sort_by(row => (-row.sent.liters, row.place))
  Statement { rows, total }
}

// The tally is of the slips from the chosen places. Only a well's or a tanker's are new supply.
spec fn Tally.is_of(self, site: Campus, slips: [Delivery], is_chosen: fn(PlaceId) -> Bool) -> Bool {
  @loads == slips.count(slip => is_chosen(slip.from))
    and @liters == slips.sum(slip => if is_chosen(slip.from) { slip.liters } else { 0 })
    and @rupees.units == slips.sum(slip => if is_chosen(slip.from) { slip.cost.units } else { 0 })
    and @new_liters == slips.sum(slip => {
      if is_chosen(slip.from) and is_new(site, slip.from) { slip.liters } else { 0 }
    })
}

spec fn is_new(site: Campus, place: PlaceId) -> Bool {
  usage.is_kind(site, place, :well) or usage.is_kind(site, place, :tanker)
}

spec fn may_precede(first: Supplier, second: Supplier) -> Bool {
  first.sent.liters > second.sent.liters
    or (first.sent.liters == second.sent.liters and first.place <= second.place)
}

fn Tally.add(edit self, site: Campus, slip: Delivery) {
  @loads += 1
  @liters += slip.liters
  if site.kind(slip.from) is :well | :tanker { @new_liters += slip.liters }
  @rupees = cost.add(@rupees, slip.cost)
}

// Returns none if there are no liters.
pub fn Tally.price_per_kl(self) -> Rupees? {
  claim if succeeds { (result is none) == (@liters <= 0) }

  // It's the cost of 1,000 of the liters, to within half a paisa.
  claim if succeeds and result is some(price) {
    -@liters <= 2 * (price.units * @liters - 1000 * @rupees.units) <= @liters
  }

  Bill { liters: @liters, rupees: @rupees }.cost_of(1000)
}

// Returns none if the new supply is 0 or isn't known.
pub fn Tally.share_of(self, new_supply: Int?) -> Percent? {
  claim if new_supply is none or new_supply == 0 { result is none }

  // It's right to within half of a tenth of a percent.
  claim if new_supply is some(whole) and whole > 0 and 0 <= @new_liters <= whole {
    result is some(share) and -whole <= 2 * (share.units * whole - 1000 * @new_liters) <= whole
  }

  Percent(100).mul_div(@new_liters, try new_supply, :half_even)
}

// Returns none if a well's meter failed.
pub fn known_new_supply(site: Campus, surveyed: Survey) -> Int? {
  claim (result is none) == surveyed.gaps.any(gap => usage.is_kind(site, gap.from, :well))
  claim if result is some(liters) {
    liters
      == usage.sent_by(site, surveyed.flows, :well) + usage.sent_by(site, surveyed.flows, :tanker)
  }

  if surveyed.gaps.any(gap => site.kind(gap.from) == :well) { return none }
  Totals.new(site, surveyed).new_supply()
}

// No row, and not the total, is ever given more than all of the new supply.
pub proof fn no_share_is_above_the_whole(
  site: Campus,
  period: Period,
  surveyed: Survey,
  sent: Tally,
  whole: Int,
) {
  require surveyed == Survey.new(site, period), known_new_supply(site, surveyed) == whole
  require Statement.new(site, period) returns found
    and (sent == found.total or found.rows.any(row => row.sent == sent))
  claim 0 <= sent.new_liters <= whole
  claim if sent.share_of(whole) is some(share) { 0 <= share <= 100 }

  spec slips = survey.delivered(site.deliveries, period)
  spec metered = survey.working(site.meters, period).size

  // The survey lists the meters' flows and then the slips', and no meter takes any water away.
  slips_are_new_supply(site, surveyed.flows[metered..], slips)
  prove whole == surveyed.flows.sum(flow => new_liters_in(site, flow))
  prove surveyed.flows[..metered].sum(flow => new_liters_in(site, flow)) >= 0
  prove sent.new_liters <= slips.sum(slip => if is_new(site, slip.from) { slip.liters } else { 0 })
}

spec fn new_liters_in(site: Campus, flow: Flow) -> Int {
  if is_new(site, flow.from) { flow.water.liters } else { 0 }
}

proof fn slips_are_new_supply(site: Campus, flows: [Flow], slips: [Delivery]) {
  require survey.are_slip_flows(flows, slips)
  claim flows.sum(flow => new_liters_in(site, flow))
    == slips.sum(slip => if is_new(site, slip.from) { slip.liters } else { 0 })

  if slips.size > 0 {
    slips_are_new_supply(site, flows[..flows.size - 1], slips[..slips.size - 1])
  }
}
