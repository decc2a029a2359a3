// Balances the zones, and ranks their losses. An area is a zone, or several that are balanced as
// one because the meters between them failed. It's numbered by the first of its places.
part proofs/totals, proofs/truth

import graph
import ./campus { Campus, Delivery, Meter, PlaceId, Tank }
import ./local_time { LocalTime, Period }
import ./meter
import ./survey { Flow, Gap, Stored, Survey }
import ./usage { Totals }

pub data Balance {
  inflow: Int = 0,
  outflow: Int = 0,
  storage_change: Int = 0,
  tolerance: Int = 0,
  has_gap: Bool = false,  // An unknown amount of water crossed the area's boundary.
}

pub fn Balance.unexplained(self) -> Int {
  claim @inflow == @outflow + @storage_change + result

  @inflow - @outflow - @storage_change
}

// The cases are in the order that they're reported.
pub type Verdict = flagged | surplus | unchecked | within_tolerance

pub fn Balance.verdict(self) -> Verdict {
  claim (result == :flagged) == (not @has_gap and exceeds_tolerance(self))
  claim (result == :unchecked) == @has_gap
  claim if @tolerance >= 0 {
    (result == :surplus) == (not @has_gap and @outflow + @storage_change - @inflow > @tolerance)
  }

  if @has_gap { return :unchecked }
  if @unexplained() > @tolerance { return :flagged }
  if @unexplained() < -@tolerance { return :surplus }
  :within_tolerance
}

spec fn exceeds_tolerance(sums: Balance) -> Bool {
  sums.inflow - sums.outflow - sums.storage_change > sums.tolerance
}

// The loss that meter error can't account for.
pub fn Balance.excess(self) -> Int {
  claim result == excess_of(self)

  @unexplained() - @tolerance
}

// Returns each place's area. A place that isn't a zone is always by itself.
pub fn join_zones(site: Campus, gaps: [Gap]) -> List<PlaceId> {
  claim is_grouping(site, result)
  claim every gap in gaps {
    if is_between_zones(site, gap) { result[gap.from] == result[gap.to] }
  }

  // Nothing else is joined. Draw any line through the campus that no failed meter between two zones
  // crosses, and no area crosses it either.
  claim every side: List<Bool> {
    if no_gap_crosses(side, site, gaps) {
      every a in 0..result.size {
        every b in 0..result.size {
          if result[a] == result[b] { side[a] == side[b] }
        }
      }
    }
  }

  var sets = graph.UnionFind.new()
  for at, gap in gaps {
    invariant every done in gaps[..at] {
      if is_between_zones(site, done) {
        sets.smallest_in_set(done.from) == sets.smallest_in_set(done.to)
      }
    }

    invariant every place in 0..site.places.size {
      may_be_area(site, place, sets.smallest_in_set(place))
    }

    invariant every side: List<Bool> {
      if no_gap_crosses(side, site, gaps) {
        every place in 0..side.size { side.get(sets.smallest_in_set(place)) == side[place] }
      }
    }

    if site.is_zone(gap.from) and site.is_zone(gap.to) { _ = sets.union(gap.from, gap.to) }
  }

  sets.labels(site.places.size)
}

spec fn is_zone_at(site: Campus, place: Int) -> Bool {
  0 <= place < site.places.size and site.places[place].kind is :zone | :recycled_zone
}

spec fn is_between_zones(site: Campus, gap: Gap) -> Bool {
  is_zone_at(site, gap.from) and is_zone_at(site, gap.to)
}

spec fn is_grouping(site: Campus, area_of: [PlaceId]) -> Bool {
  area_of.size == site.places.size
    and every place, area in area_of { may_be_area(site, place, area) }
}

spec fn may_be_area(site: Campus, place: Int, area: Int) -> Bool {
  if is_zone_at(site, place) { is_zone_at(site, area) } else { area == place }
}

spec fn no_gap_crosses(side: [Bool], site: Campus, gaps: [Gap]) -> Bool {
  side.size == site.places.size and every gap in gaps {
    if is_between_zones(site, gap) { side[gap.from] == side[gap.to] }
  }
}

// Returns the balances by area number. A meter inside an area adds neither water nor tolerance.
pub fn balances(surveyed: Survey, area_of: [PlaceId]) -> List<Balance> {
  claim result.size == area_of.size
  claim every area, sums in result { is_balance_of(sums, surveyed, area_of, area) }

  var ledger = List.filled(area_of.size, Balance {})
  for flow in surveyed.flows {
    (from, to) = (area_of[flow.from], area_of[flow.to])
    if from == to { continue }
    ledger[from].outflow += flow.water.liters
    ledger[from].tolerance += flow.water.tolerance
    ledger[to].inflow += flow.water.liters
    ledger[to].tolerance += flow.water.tolerance
  }

  for tank in surveyed.stored {
    ledger[area_of[tank.zone]].storage_change += tank.water.liters
    ledger[area_of[tank.zone]].tolerance += tank.water.tolerance
  }

  for gap in surveyed.gaps {
    (from, to) = (area_of[gap.from], area_of[gap.to])
    if from == to { continue }
    ledger[from].has_gap = true
    ledger[to].has_gap = true
  }

  ledger
}

spec fn is_balance_of(sums: Balance, surveyed: Survey, area_of: [PlaceId], area: Int) -> Bool {
  sums.inflow == inflow_of(surveyed.flows, area_of, area)
    and sums.outflow == outflow_of(surveyed.flows, area_of, area)
    and sums.storage_change == stored_in(surveyed.stored, area_of, area)
    and sums.tolerance
      == flow_tolerance(surveyed.flows, area_of, area)
        + tank_tolerance(surveyed.stored, area_of, area)
    and sums.has_gap == any gap in surveyed.gaps { crosses(gap.from, gap.to, area_of, area) }
}

spec fn is_in(place: Int, area_of: [PlaceId], area: Int) -> Bool {
  0 <= place < area_of.size and area_of[place] == area
}

spec fn enters(from: Int, to: Int, area_of: [PlaceId], area: Int) -> Bool {
  is_in(to, area_of, area) and not is_in(from, area_of, area)
}

spec fn crosses(from: Int, to: Int, area_of: [PlaceId], area: Int) -> Bool {
  is_in(from, area_of, area) != is_in(to, area_of, area)
}

spec fn inflow_of(flows: [Flow], area_of: [PlaceId], area: Int) -> Int {
  flows.sum(flow => if enters(flow.from, flow.to, area_of, area) { flow.water.liters } else { 0 })
}

spec fn outflow_of(flows: [Flow], area_of: [PlaceId], area: Int) -> Int {
  flows.sum(flow => if enters(flow.to, flow.from, area_of, area) { flow.water.liters } else { 0 })
}

spec fn flow_tolerance(flows: [Flow], area_of: [PlaceId], area: Int) -> Int {
  flows.sum(flow => if crosses(flow.from, flow.to, area_of, area) {
    flow.water.tolerance
  } else {
    0
  })
}

spec fn stored_in(tanks: [Stored], area_of: [PlaceId], area: Int) -> Int {
  tanks.sum(tank => if is_in(tank.zone, area_of, area) { tank.water.liters } else { 0 })
}

spec fn tank_tolerance(tanks: [Stored], area_of: [PlaceId], area: Int) -> Int {
  tanks.sum(tank => if is_in(tank.zone, area_of, area) { tank.water.tolerance } else { 0 })
}

pub data Area { number: PlaceId, zones: List<PlaceId>, balance: Balance }

// Lists the flagged areas first, starting with the one whose loss is furthest beyond its tolerance.
pub fn ranked_areas(site: Campus, surveyed: Survey, area_of: [PlaceId]) -> List<Area> {
  claim are_areas_of(result, site, surveyed, area_of)

  // An area that's listed before a flagged one is flagged too, and has lost at least as much.
  claim every j in 0..result.size {
    every i in 0..j { may_precede(result[i].balance, result[j].balance) }
  }

  ledger = balances(surveyed, area_of)
  var members = Map<PlaceId, List<PlaceId>>()
  for place, number in area_of {
    invariant every area, zones in members {
      zones.size > 0 and zones == zones_of(site, area_of, area, place)
    }

    invariant every done in 0..place {
      if is_zone_at(site, done) { members.has(area_of[done]) }
    }

    // Each place adds itself to its own area's zones, and to no other's.
    prove every area: Int {
      zones_of(site, area_of, area, place + 1)
        == zones_of(site, area_of, area, place)
          + if is_zone_at(site, place) and area == number { [place] } else { [] }
    }

    prove if not members.has(number) { zones_of(site, area_of, number, place).size == 0 }
    if site.is_zone(place) { members.get_or_insert(number, []).push(place) }
  }

  var areas = members.map((number, zones) => Area { number, zones, balance: ledger[number] })
  prove every number, _ in members { areas.count(area => area.number == number) == 1 }
  areas.sort_by(area => rank_key(area.balance))
  areas
}

// Every zone is in one area, which is listed once, with its own zones and its own balance.
pub spec fn are_areas_of(
  areas: [Area],
  site: Campus,
  surveyed: Survey,
  area_of: [PlaceId],
) -> Bool {
  areas.all(area => is_area_of(area, site, surveyed, area_of)) and every place, number in area_of {
    if is_zone_at(site, place) { areas.count(area => area.number == number) == 1 }
  }
}

spec fn is_area_of(area: Area, site: Campus, surveyed: Survey, area_of: [PlaceId]) -> Bool {
  area.zones.size > 0
    and area.zones == zones_of(site, area_of, area.number, area_of.size)
    and is_balance_of(area.balance, surveyed, area_of, area.number)
}

// Lists an area's zones among the first `count` places.
spec fn zones_of(site: Campus, area_of: [PlaceId], area: Int, count: Int) -> [Int] {
  range_list(0, count).filter(place => is_zone_at(site, place) and is_in(place, area_of, area))
}

spec fn may_precede(first: Balance, second: Balance) -> Bool {
  if is_flagged(second) {
    is_flagged(first) and excess_of(first) >= excess_of(second)
  } else {
    true
  }
}

pub spec fn is_flagged(sums: Balance) -> Bool { not sums.has_gap and exceeds_tolerance(sums) }

spec fn excess_of(sums: Balance) -> Int {
  sums.inflow - sums.outflow - sums.storage_change - sums.tolerance
}

fn rank_key(balance: Balance) -> (Int, Int) {
  verdict = balance.verdict()
  (Int(verdict), if verdict == :flagged { -balance.excess() } else { 0 })
}
