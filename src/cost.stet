// Prices water at what it cost the campus on average, with fresh and recycled water kept apart.
import ./campus { Campus, Kind, PlaceId }
import ./local_time { Period }
import ./survey { Flow, Gap, Survey }
import ./units { Rupees }
import ./usage { Blend, Building }

// The failure for an amount of money that's too large to work with.
pub data TooCostly {}

// What one sort of water cost in the period.
pub data Bill {
  liters: Int = 0,
  rupees: Rupees = 0,
  is_price_hidden: Bool = false,  // A failed meter's water could change the average.
}

pub data Bills { fresh: Bill = Bill {}, recycled: Bill = Bill {} }

pub fn Bills.new(site: Campus, surveyed: Survey) -> Bills {
  claim if succeeds { are_bills_for(result, site, surveyed.flows) }
  claim if succeeds {
    result.fresh.is_price_hidden != is_price_known(site, surveyed, [:well, :tanker])
      and result.recycled.is_price_hidden != is_price_known(site, surveyed, [:treatment_plant])
  }

  flows = surveyed.flows
  var bills = Bills {}
  for at, flow in flows {
    invariant are_bills_for(bills, site, flows[..at])

    source = site.places[flow.from]
    if source.kind.role != :source { continue }
    rupees = flow.slip_cost else share(source.price, flow.water.liters, 1000)
    edit bill = if source.kind.is_recycled { bills.recycled } else { bills.fresh }
    bill.liters += flow.water.liters
    bill.rupees = add(bill.rupees, rupees)
  }

  bills.fresh.is_price_hidden = is_price_hidden(site, surveyed, is_recycled: false)
  bills.recycled.is_price_hidden = is_price_hidden(site, surveyed, is_recycled: true)
  bills
}

// A failed meter leaves the average alone only if all of its sort of water has that meter's price.
fn is_price_hidden(site: Campus, surveyed: Survey, is_recycled: Bool) -> Bool {
  failed = surveyed.gaps.first_where(gap => supplies(site, gap.from, is_recycled)) else return false
  price = site.places[failed.from].price
  surveyed.gaps.any(gap => {
    supplies(site, gap.from, is_recycled) and site.places[gap.from].price != price
  })
    or surveyed.flows.any(flow => {
      supplies(site, flow.from, is_recycled)
        and (flow.slip_cost is not none or site.places[flow.from].price != price)
    })
}

fn supplies(site: Campus, place: PlaceId, is_recycled: Bool) -> Bool {
  site.kind(place).role == :source and site.kind(place).is_recycled == is_recycled
}

// No meter from these kinds of source failed. Or else they sent no slip, and all of their meters,
// working or failed, come from sources of one price.
spec fn is_price_known(site: Campus, surveyed: Survey, kinds: [Kind]) -> Bool {
  every gap in surveyed.gaps {
    if is_from(kinds, site, gap.from) {
      price = site.places[gap.from].price
      (every other in surveyed.gaps {
        if is_from(kinds, site, other.from) { site.places[other.from].price == price }
      }) and is_all_metered_at(price, site, surveyed.flows, kinds)
    }
  }
}

spec fn is_all_metered_at(price: Rupees, site: Campus, flows: [Flow], kinds: [Kind]) -> Bool {
  every flow in flows {
    if is_from(kinds, site, flow.from) {
      flow.slip_cost is none and site.places[flow.from].price == price
    }
  }
}

// Recycled water is never on the bill for new supply.
spec fn are_bills_for(bills: Bills, site: Campus, flows: [Flow]) -> Bool {
  is_bill_for(bills.fresh, site, flows, [:well, :tanker])
    and is_bill_for(bills.recycled, site, flows, [:treatment_plant])
}

// The bill has all the water from these kinds of source, at what its slips say or else at its
// source's price, to within half a paisa for each meter.
spec fn is_bill_for(bill: Bill, site: Campus, flows: [Flow], kinds: [Kind]) -> Bool {
  liters = liters_from(site, flows, kinds)
  exact = exact_total(site, flows, kinds)
  meters = flows.count(flow => is_from(kinds, site, flow.from) and flow.slip_cost is none)
  bill.liters == liters and -500 * meters <= 1000 * bill.rupees.units - exact <= 500 * meters
}

spec fn is_from(kinds: [Kind], site: Campus, place: PlaceId) -> Bool {
  place < site.places.size and kinds.has(site.places[place].kind)
}

spec fn liters_from(site: Campus, flows: [Flow], kinds: [Kind]) -> Int {
  flows.sum(flow => if is_from(kinds, site, flow.from) { flow.water.liters } else { 0 })
}

spec fn exact_total(site: Campus, flows: [Flow], kinds: [Kind]) -> Int {
  flows.sum(flow => if is_from(kinds, site, flow.from) { exact_cost(site, flow) } else { 0 })
}

// This is in thousandths of a paisa.
spec fn exact_cost(site: Campus, flow: Flow) -> Int {
  if flow.slip_cost is some(rupees) { return 1000 * rupees.units }
  if flow.from < site.places.size {
    site.places[flow.from].price.units * flow.water.liters
  } else {
    0
  }
}

pub fn Bills.total(self) -> Rupees { add(@fresh.rupees, @recycled.rupees) }

// Returns none if there's no price, because none of this sort of water was measured coming in, or
// because a failed meter hides it.
pub fn Bill.cost_of(self, liters: Int) -> Rupees? {
  claim if succeeds { (result is none) == (liters != 0 and not @has_price()) }

  // It's the average price, to within half a paisa.
  claim if succeeds and result is some(charge) and @liters > 0 {
    -@liters <= 2 * (charge.units * @liters - @rupees.units * liters) <= @liters
  }

  if liters == 0 { return 0 }
  if @liters <= 0 or @is_price_hidden { return none }
  share(@rupees, liters, @liters)
}

spec fn Bill.has_price(self) -> Bool { @liters > 0 and not @is_price_hidden }

pub fn Bills.cost_of(self, water: Blend) -> Rupees? {
  claim if succeeds {
    (result is none)
      == (water.unknown != 0
        or (water.fresh != 0 and not @fresh.has_price())
        or (water.recycled != 0 and not @recycled.has_price()))
  }

  claim if succeeds and result is some(charge) { @is_price_of(water, charge) }

  if water.unknown != 0 { return none }
  add(try @fresh.cost_of(water.fresh), try @recycled.cost_of(water.recycled))
}

// The charge is each sort of water at its bill's average price, to within a paisa in all. Both
// sides are multiplied by the bills' liters, so that nothing is divided.
spec fn Bills.is_price_of(self, water: Blend, charge: Rupees) -> Bool {
  (fresh, recycled) = (max(@fresh.liters, 1), max(@recycled.liters, 1))
  exact =
    water.fresh * @fresh.rupees.units * recycled + water.recycled * @recycled.rupees.units * fresh
  -fresh * recycled <= charge.units * fresh * recycled - exact <= fresh * recycled
}

// If water is charged for though a meter of its sort failed, then what was measured cost just that
// meter's price on average. So the average is the same however much water the meter missed.
pub proof fn missing_water_never_changes_a_price(
  site: Campus,
  surveyed: Survey,
  bills: Bills,
  gap: Gap,
  water: Blend,
) {
  require Bills.new(site, surveyed) returns found and found == bills
  require surveyed.gaps.has(gap), bills.cost_of(water) returns some(_)
  claim if water.fresh != 0 and usage.is_kind(site, gap.from, :well) {
    exact_total(site, surveyed.flows, [:well, :tanker])
      == site.places[gap.from].price.units * bills.fresh.liters
  }

  claim if water.recycled != 0 and usage.is_kind(site, gap.from, :treatment_plant) {
    exact_total(site, surveyed.flows, [:treatment_plant])
      == site.places[gap.from].price.units * bills.recycled.liters
  }

  if gap.from < site.places.size {
    price = site.places[gap.from].price
    one_price_adds_up(price, site, surveyed.flows, [:well, :tanker])
    one_price_adds_up(price, site, surveyed.flows, [:treatment_plant])
  }
}

proof fn one_price_adds_up(price: Rupees, site: Campus, flows: [Flow], kinds: [Kind]) {
  claim if is_all_metered_at(price, site, flows, kinds) {
    exact_total(site, flows, kinds) == price.units * liters_from(site, flows, kinds)
  }

  if flows.size > 0 {
    one_price_adds_up(price, site, flows[..flows.size - 1], kinds)
  }
}

// A building never pays for another's water or for a leak. It pays nothing if no water was measured
// going into it. Take any `limit`, in paise for a kiloliter, that neither average price exceeds. It
// pays at most a paisa more than its measured water would cost at that price.
pub proof fn building_pays_only_for_its_water(
  site: Campus,
  period: Period,
  surveyed: Survey,
  building: Building,
  bills: Bills,
  charge: Rupees,
  limit: Size,
) {
  require surveyed == Survey.new(site, period), usage.buildings(site, surveyed).has(building)
  require bills.cost_of(building.water) returns some(found) and found == charge
  require bills.fresh.is_at_most(limit), bills.recycled.is_at_most(limit)

  spec liters = usage.measured_into(building.place, surveyed.flows)
  claim if liters == 0 { charge == 0 }
  claim 1000 * (charge.units - 1) <= limit * liters

  if bills.fresh.cost_of(building.water.fresh) returns some(fresh) {
    stays_under(bills.fresh, building.water.fresh, fresh, limit)
  }

  if bills.recycled.cost_of(building.water.recycled) returns some(recycled) {
    stays_under(bills.recycled, building.water.recycled, recycled, limit)
  }
}

spec fn Bill.is_at_most(self, limit: Int) -> Bool {
  @liters <= 0 or 1000 * @rupees.units <= limit * @liters
}

proof fn stays_under(bill: Bill, liters: Int, charge: Rupees, limit: Size) {
  require liters >= 0, bill.is_at_most(limit)
  require (liters == 0 and charge == 0)
    or (bill.liters > 0
      and 2 * (charge.units * bill.liters - bill.rupees.units * liters) <= bill.liters)
  claim 1000 * charge.units - 500 <= limit * liters
}

// Returns what the buildings were charged. Water that has no price isn't charged for.
pub fn Bills.charged(self, used: [Blend]) -> Rupees {
  var total: Rupees = 0
  for water in used {
    if @cost_of(water) is some(rupees) { total = add(total, rupees) }
  }

  total
}

fn share(rupees: Rupees, part: Int, whole: Int) -> Rupees {
  require whole > 0

  rupees.mul_div(part, whole, :half_even) else fail TooCostly {}
}

pub fn add(a: Rupees, b: Rupees) -> Rupees { a.checked_add(b) else fail TooCostly {} }
