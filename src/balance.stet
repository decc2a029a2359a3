// Balances the zones, and ranks their losses. An area is a zone, or several that are balanced as
// one because the meters between them failed. It's numbered by the first of its places.
import graph
import ./campus { Campus, PlaceId }
import ./survey { Flow, Gap, Survey }

pub data Balance {
  inflow: Int = 0,
  outflow: Int = 0,
  storage_change: Int = 0,
  tolerance: Int = 0,
  has_gap: Bool = false,  // An unknown amount of water crossed the area's boundary.
}

pub fn Balance.unexplained(self) -> Int {
  claim @inflow == @outflow + @storage_change + result

  @inflow - @outflow - @storage_change
}

// The cases are in the order that they're reported.
pub type Verdict = flagged | surplus | unchecked | within_tolerance

pub fn Balance.verdict(self) -> Verdict {
  if @has_gap { return :unchecked }
  if @unexplained() > @tolerance { return :flagged }
  if @unexplained() < -@tolerance { return :surplus }
  :within_tolerance
}

// The loss that meter error can't account for.
pub fn Balance.excess(self) -> Int { @unexplained() - @tolerance }

// Returns each place's area. A place that isn't a zone is always by itself.
pub fn join_zones(site: Campus, gaps: [Gap]) -> List<PlaceId> {
  var sets = graph.UnionFind.new()
  for gap in gaps {
    if site.is_zone(gap.from) and site.is_zone(gap.to) { _ = sets.union(gap.from, gap.to) }
  }

  sets.labels(site.places.size)
}

// Returns the balances by area number. A meter inside an area adds neither water nor tolerance.
pub fn balances(readings: Survey, area_of: [PlaceId]) -> List<Balance> {
  var ledger = List.filled(area_of.size, Balance {})
  for flow in readings.flows {
    (from, to) = (area_of[flow.from], area_of[flow.to])
    if from == to { continue }
    ledger[from].outflow += flow.water.liters
    ledger[from].tolerance += flow.water.tolerance
    ledger[to].inflow += flow.water.liters
    ledger[to].tolerance += flow.water.tolerance
  }

  for tank in readings.stored {
    ledger[area_of[tank.zone]].storage_change += tank.water.liters
    ledger[area_of[tank.zone]].tolerance += tank.water.tolerance
  }

  for gap in readings.gaps {
    (from, to) = (area_of[gap.from], area_of[gap.to])
    if from == to { continue }
    ledger[from].has_gap = true
    ledger[to].has_gap = true
  }

  ledger
}

pub data Area { number: PlaceId, zones: List<PlaceId>, balance: Balance }

// Lists the flagged areas first, starting with the one whose loss is furthest beyond its tolerance.
pub fn ranked_areas(site: Campus, readings: Survey, area_of: [PlaceId]) -> List<Area> {
  ledger = balances(readings, area_of)
  var members = Map<PlaceId, List<PlaceId>>()
  for place, number in area_of {
    if site.is_zone(place) { members.get_or_insert(number, []).push(place) }
  }

  var areas = members.map((number, zones) => Area { number, zones, balance: ledger[number] })
  areas.sort_by(area => rank_key(area.balance))
  areas
}

fn rank_key(balance: Balance) -> (Int, Int) {
  verdict = balance.verdict()
  (Int(verdict), if verdict == :flagged { -balance.excess() } else { 0 })
}
