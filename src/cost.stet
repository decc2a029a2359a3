// Prices water at what it cost the campus on average, with fresh and recycled water kept apart.
import ./campus { Campus }
import ./survey { Flow }
import ./units { Rupees }
import ./usage { Blend }

// The failure for an amount of money that's too large to work with.
pub data TooCostly {}

// What one sort of water cost in the period.
pub data Bill { liters: Int = 0, rupees: Rupees = 0 }

pub data Bills { fresh: Bill = Bill {}, recycled: Bill = Bill {} }

pub fn Bills.new(site: Campus, flows: [Flow]) -> Bills {
  var bills = Bills {}
  for flow in flows {
    source = site.places[flow.from]
    if source.kind.role != :source { continue }
    rupees = flow.slip_cost else share(source.price, flow.water.liters, 1000)
    edit bill = if source.kind.is_recycled { bills.recycled } else { bills.fresh }
    bill.liters += flow.water.liters
    bill.rupees = add(bill.rupees, rupees)
  }

  bills
}

pub fn Bills.total(self) -> Rupees { add(@fresh.rupees, @recycled.rupees) }

// Returns none if there's no price, because none of this sort of water came in.
pub fn Bill.cost_of(self, liters: Int) -> Rupees? {
  claim if succeeds { (result is none) == (liters != 0 and @liters <= 0) }

  // It's the average price, to within half a paisa.
  claim if succeeds and result is some(charge) and @liters > 0 {
    -@liters <= 2 * (charge.units * @liters - @rupees.units * liters) <= @liters
  }

  if liters == 0 { return 0 }
  if @liters <= 0 { return none }
  share(@rupees, liters, @liters)
}

pub fn Bills.cost_of(self, water: Blend) -> Rupees? {
  add(try @fresh.cost_of(water.fresh), try @recycled.cost_of(water.recycled))
}

// Returns what the buildings were charged. Water that has no price isn't charged for.
pub fn Bills.charged(self, used: [Blend]) -> Rupees {
  var total: Rupees = 0
  for water in used {
    if @cost_of(water) is some(rupees) { total = add(total, rupees) }
  }

  total
}

fn share(rupees: Rupees, part: Int, whole: Int) -> Rupees {
  require whole > 0

  rupees.mul_div(part, whole, :half_even) else fail TooCostly {}
}

fn add(a: Rupees, b: Rupees) -> Rupees { a.checked_add(b) else fail TooCostly {} }
