// Charges each building for the water that was measured going into it, day by day. A failed meter
// then costs only its own days, and not the whole period.
part proofs/charges

import ./audit { Audit }
import ./campus { Campus, Delivery, Meter }
import ./cost { Bills }
import ./days
import ./local_time { Period }
import ./survey { Flow, Gap, Survey }
import ./units { Measured, Rupees }
import ./usage { Blend, measured_into }

// `rupees` is the cost of the `charged` liters.
pub data Account {
  used: Int = 0,
  days_missing: Int = 0,
  charged: Int = 0,
  unpriced: Int = 0,
  rupees: Rupees = 0,
}

// Returns none if the building has water, and none of it has a price.
pub fn Account.cost(self) -> Rupees? {
  if @charged == 0 and @unpriced > 0 { none } else { @rupees }
}

fn Account.charge(edit self, water: Blend, bills: Bills) {
  claim @used == old @used and @days_missing == old @days_missing
  claim if succeeds and bills.cost_of(water) returns found {
    liters = water.fresh + water.recycled + water.unknown
    @rupees.units == (old @rupees).units + (found?.units else 0)
      and @charged == old @charged + (if found is none { 0 } else { liters })
      and @unpriced == old @unpriced + (if found is none { liters } else { 0 })
  }

  if bills.cost_of(water) is some(rupees) {
    @charged += water.total()
    @rupees = cost.add(@rupees, rupees)
  } else {
    @unpriced += water.total()
  }
}

// Returns the accounts in the order of `site.places`. Only a building's has anything in it.
pub fn accounts(site: Campus, audits: [Audit]) -> List<Account> {
  proved require days.are_surveyed(audits, site)

  // Every liter that was measured into a building on any day is either charged once or unpriced.
  claim if succeeds {
    result.size == site.places.size and every place, account in result {
      if usage.is_kind(site, place, :building) {
        account.used == measured_on(audits, place)
          and account.charged + account.unpriced == account.used
          and account.days_missing == missing_on(audits, place)
      }
    }
  }

  var ledger = List.filled(site.places.size, Account {})
  for at, day in audits {
    invariant every place, account in ledger {
      if usage.is_kind(site, place, :building) {
        account.used == measured_on(audits[..at], place)
          and account.days_missing == missing_on(audits[..at], place)
          and account.charged + account.unpriced == 0
      }
    }

    count_day(edit ledger, site, day.surveyed)
  }

  spec counted = ledger
  parts = audits.chunks_by(day => failed_pricing_meters(site, day))
  proof parts_are_surveyed(parts, audits, site)
  for at, part in parts {
    invariant every place, account in ledger {
      if usage.is_kind(site, place, :building) {
        has_settled(account, counted[place], parts[..at].sum(each => measured_on(each, place)))
      }
    }

    charge_part(edit ledger, site, part)
  }

  ledger
}

spec fn measured_on(audits: [Audit], place: Int) -> Int {
  audits.sum(day => measured_into(place, day.surveyed.flows))
}

spec fn missing_on(audits: [Audit], place: Int) -> Int {
  audits.count(day => day.surveyed.gaps.any(gap => gap.to == place))
}

// That many more liters have been either charged or left unpriced.
spec fn has_settled(after: Account, before: Account, liters: Int) -> Bool {
  after.charged + after.unpriced == before.charged + before.unpriced + liters
    and after.used == before.used
    and after.days_missing == before.days_missing
}

fn count_day(edit ledger: [Account], site: Campus, surveyed: Survey) {
  claim every place, account in ledger {
    if usage.is_kind(site, place, :building) {
      before = (old ledger)[place]
      account.used == before.used + measured_into(place, surveyed.flows)
        and account.days_missing
          == before.days_missing + Int(surveyed.gaps.any(gap => gap.to == place))
        and account.charged == before.charged
        and account.unpriced == before.unpriced
    }
  }

  for place, water in usage.received(site, surveyed) {
    if site.kind(place) != :building { continue }
    ledger[place].used += water.total()
    if surveyed.gaps.any(gap => gap.to == place) { ledger[place].days_missing += 1 }
  }
}

fn failed_pricing_meters(site: Campus, day: Audit) -> List<Size> {
  day.surveyed.gaps.filter(gap => affects_pricing(site, gap)).map(gap => gap.meter)
}

// Prices and the recycled zones' blend depend on these meters, and on no others.
fn affects_pricing(site: Campus, gap: Gap) -> Bool {
  (from, to) = (site.kind(gap.from), site.kind(gap.to))
  from.role == :source or (from == :zone and to == :recycled_zone)
}

fn charge_part(edit ledger: [Account], site: Campus, part: [Audit]) {
  proved require days.are_surveyed(part, site)
  claim if succeeds {
    every place, account in ledger {
      if usage.is_kind(site, place, :building) {
        has_settled(account, (old ledger)[place], measured_on(part, place))
      }
    }
  }

  period = days.span_of(part)
  surveyed = Survey.new(site, period)
  prove every place in 0..site.places.size {
    measured_on(part, place)
      == measured_into(place, surveyed.flows) + behind_gaps(place, surveyed.gaps, site, part)
  } by {
    days_add_up_to_part(part, period, surveyed, site, place)
  }

  bills = Bills.new(site, surveyed)
  for place, water in usage.received(site, with_working_days(site, surveyed, part)) {
    if site.kind(place) == :building { ledger[place].charge(water, bills) }
  }
}

// Adds what each building's failed meters measured on their other days. A meter's water is one flow
// for the whole part, so that its blend is rounded once, as in the ordinary report.
fn with_working_days(site: Campus, surveyed: Survey, part: [Audit]) -> Survey {
  claim every place in 0..site.places.size {
    if usage.is_kind(site, place, :building) {
      measured_into(place, result.flows)
        == measured_into(place, surveyed.flows) + behind_gaps(place, surveyed.gaps, site, part)
    }
  }

  var patched = surveyed
  for gap in surveyed.gaps {
    if site.kind(gap.to) != :building { continue }
    water = on_working_days(site.meters[gap.meter], part)
    patched.flows.push(Flow { from: gap.from, to: gap.to, water })
  }

  patched
}

fn on_working_days(pipe: Meter, part: [Audit]) -> Measured {
  claim result.liters == metered_on(part, pipe)

  var total = Measured { liters: 0, tolerance: 0 }
  for day in part {
    water = pipe.history.measure(day.period, pipe.accuracy) catch _ { continue }
    total.liters += water.liters
    total.tolerance += water.tolerance
  }

  total
}
