// Charges each building for the water that was measured going into it, day by day. A failed meter
// then costs only its own days, and not the whole period.
import ./audit { Audit }
import ./campus { Campus, Meter }
import ./cost { Bills }
import ./days
import ./survey { Flow, Gap, Survey }
import ./units { Measured, Rupees }
import ./usage

// `rupees` is the cost of the `charged` liters.
pub data Account {
  used: Int = 0,
  days_missing: Int = 0,
  charged: Int = 0,
  unpriced: Int = 0,
  rupees: Rupees = 0,
}

// Returns none if the building has water, and none of it has a price.
pub fn Account.cost(self) -> Rupees? {
  if @charged == 0 and @unpriced > 0 { none } else { @rupees }
}

// Returns the accounts in the order of `site.places`. Only a building's has anything in it.
pub fn accounts(site: Campus, audits: [Audit]) -> List<Account> {
  var ledger = List.filled(site.places.size, Account {})
  for day in audits {
    for building in usage.buildings(site, day.readings) {
      ledger[building.place].used += building.water.total()
      if building.has_gap { ledger[building.place].days_missing += 1 }
    }
  }

  for part in audits.chunks_by(day => failed_supply_meters(site, day)) {
    charge_part(edit ledger, site, part)
  }

  ledger
}

// Prices and the recycled zones' blend depend on these meters, and on no others.
fn failed_supply_meters(site: Campus, day: Audit) -> List<Size> {
  day.readings.gaps.filter(gap => is_supply(site, gap)).map(gap => gap.meter)
}

fn is_supply(site: Campus, gap: Gap) -> Bool {
  (from, to) = (site.kind(gap.from), site.kind(gap.to))
  from.role == :source or (from == :zone and to == :recycled_zone)
}

fn charge_part(edit ledger: [Account], site: Campus, part: [Audit]) {
  readings = Survey.new(site, days.span_of(part))
  bills = Bills.new(site, readings)
  for building in usage.buildings(site, with_working_days(site, readings, part)) {
    edit account = ledger[building.place]
    if bills.cost_of(building.water) is some(rupees) {
      account.charged += building.water.total()
      account.rupees = cost.add(account.rupees, rupees)
    } else {
      account.unpriced += building.water.total()
    }
  }
}

// Adds what each building's failed meters measured on their other days. A meter's water is one flow
// for the whole part, so that its blend is rounded once, as in the ordinary report.
fn with_working_days(site: Campus, readings: Survey, part: [Audit]) -> Survey {
  var patched = readings
  for gap in readings.gaps {
    if site.kind(gap.to) != :building { continue }
    water = on_working_days(site.meters[gap.meter], part)
    patched.flows.push(Flow { from: gap.from, to: gap.to, water })
  }

  patched
}

fn on_working_days(pipe: Meter, part: [Audit]) -> Measured {
  var total = Measured { liters: 0, tolerance: 0 }
  for day in part {
    water = pipe.history.measure(day.period, pipe.accuracy) catch _ { continue }
    total.liters += water.liters
    total.tolerance += water.tolerance
  }

  total
}
