// Adds up the campus's fresh and recycled water: where it came from, and which buildings used it.
import ./campus { Campus, Kind, PlaceId }
import ./survey { Flow, Gap, Survey }

pub data Totals {
  wells: Int,
  tankers: Int,
  recycled: Int,
  used: Int,
  drained: Int,
  storage_change: Int,
}

pub fn Totals.new(site: Campus, surveyed: Survey) -> Totals {
  // New supply is all the water from wells and tankers, and none from a treatment plant.
  claim result.new_supply() == surveyed.flows.sum(flow => {
    if site.places[flow.from].kind is :well | :tanker { flow.water.liters } else { 0 }
  })

  claim result.wells == sent_by(site, surveyed.flows, :well)
  claim result.tankers == sent_by(site, surveyed.flows, :tanker)
  claim result.recycled == sent_by(site, surveyed.flows, :treatment_plant)
  claim result.used == taken_by(site, surveyed.flows, :building)
  claim result.drained == taken_by(site, surveyed.flows, :drain)
  claim result.storage_change == surveyed.stored.sum(tank => tank.water.liters)

  Totals {
    wells: liters_from(site, surveyed.flows, :well),
    tankers: liters_from(site, surveyed.flows, :tanker),
    recycled: liters_from(site, surveyed.flows, :treatment_plant),
    used: liters_to(site, surveyed.flows, :building),
    drained: liters_to(site, surveyed.flows, :drain),
    storage_change: surveyed.stored.sum(tank => tank.water.liters),
  }
}

pub spec fn is_kind(site: Campus, place: Int, kind: Kind) -> Bool {
  0 <= place < site.places.size and site.places[place].kind == kind
}

pub spec fn sent_by(site: Campus, flows: [Flow], kind: Kind) -> Int {
  flows.sum(flow => if is_kind(site, flow.from, kind) { flow.water.liters } else { 0 })
}

pub spec fn taken_by(site: Campus, flows: [Flow], kind: Kind) -> Int {
  flows.sum(flow => if is_kind(site, flow.to, kind) { flow.water.liters } else { 0 })
}

pub fn Totals.new_supply(self) -> Int { @wells + @tankers }

pub fn Totals.inflow(self) -> Int { @new_supply() + @recycled }

pub fn Totals.unexplained(self) -> Int {
  claim @wells + @tankers + @recycled == @used + @drained + @storage_change + result

  @inflow() - @used - @drained - @storage_change
}

// A failed meter leaves its water out of the campus's figures, unless it's between two zones of one
// kind.
pub fn are_totals_incomplete(site: Campus, surveyed: Survey) -> Bool {
  surveyed.gaps.any(gap => site.kind(gap.from) != site.kind(gap.to))
}

fn liters_from(site: Campus, flows: [Flow], kind: Kind) -> Int {
  flows.sum(flow => if site.kind(flow.from) == kind { flow.water.liters } else { 0 })
}

fn liters_to(site: Campus, flows: [Flow], kind: Kind) -> Int {
  flows.sum(flow => if site.kind(flow.to) == kind { flow.water.liters } else { 0 })
}

// An amount of water, by where it came from. The `unknown` part may be of either sort.
pub data Blend { fresh: Int = 0, recycled: Int = 0, unknown: Int = 0 }

pub fn Blend.total(self) -> Int { @fresh + @recycled + @unknown }

// The water that entered the recycled zones, which are taken to share one blend.
pub data Intake { fresh: Int = 0, recycled: Int = 0 }

// Returns none if the blend depends on the water of a failed meter.
pub fn recycled_network_intake(site: Campus, surveyed: Survey) -> Intake? {
  // Only a treatment plant's water comes in recycled. A top-up is fresh wherever it comes from.
  claim if result is some(intake) {
    intake.recycled == treated_in(site, surveyed.flows)
      and intake.fresh == topped_up(site, surveyed.flows)
  }

  claim (result is none) == is_blend_hidden(site, surveyed)

  var intake = Intake {}
  for flow in surveyed.flows {
    if site.kind(flow.to) != :recycled_zone { continue }
    from = site.kind(flow.from)
    if from == :treatment_plant { intake.recycled += flow.water.liters }
    if not from.is_recycled { intake.fresh += flow.water.liters }
  }

  for gap in surveyed.gaps {
    if site.kind(gap.to) != :recycled_zone { continue }
    from = site.kind(gap.from)
    if not from.is_recycled { return none }

    // With no top-up it's all recycled, however much the plant sent.
    if from == :treatment_plant and intake.fresh != 0 { return none }
  }

  intake
}

spec fn treated_in(site: Campus, flows: [Flow]) -> Int {
  flows.sum(flow => {
    if is_kind(site, flow.to, :recycled_zone) and is_kind(site, flow.from, :treatment_plant) {
      flow.water.liters
    } else {
      0
    }
  })
}

spec fn topped_up(site: Campus, flows: [Flow]) -> Int {
  flows.sum(flow => {
    if is_kind(site, flow.to, :recycled_zone) and not may_be_recycled(site, flow) {
      flow.water.liters
    } else {
      0
    }
  })
}

// A top-up's meter failed, or a plant's did and there was a top-up.
spec fn is_blend_hidden(site: Campus, surveyed: Survey) -> Bool {
  any gap in surveyed.gaps {
    feeds_network(site, gap)
      and (not is_kind(site, gap.from, :treatment_plant) or topped_up(site, surveyed.flows) != 0)
  }
}

spec fn may_be_recycled(site: Campus, flow: Flow) -> Bool {
  is_kind(site, flow.from, :treatment_plant) or is_kind(site, flow.from, :recycled_zone)
}

// Splits `liters` that came out of a place of this kind. Fresh water that topped up the recycled
// zones is still fresh when it leaves them.
pub fn blend_from(kind: Kind, liters: Int, intake: Intake?) -> Blend {
  claim result.fresh + result.recycled + result.unknown == liters
  claim result.unknown == if kind == :recycled_zone and intake is none { liters } else { 0 }
  claim if kind == :recycled_zone and (intake is none or intake?.fresh == 0) { result.fresh == 0 }
  claim if kind is :well | :tanker | :zone { result.recycled == 0 }
  claim if kind == :treatment_plant { result.fresh == 0 }
  claim if liters >= 0 and (intake?.fresh else 0) >= 0 and (intake?.recycled else 0) >= 0 {
    result.fresh >= 0 and result.recycled >= 0
  }

  // A recycled zone's water is blended as its intake was, to within half a liter.
  claim if kind == :recycled_zone and intake is some(known) {
    whole = known.fresh + known.recycled
    whole <= 0 or -whole <= 2 * (result.recycled * whole - liters * known.recycled) <= whole
  }

  if not kind.is_recycled { return Blend { fresh: liters } }
  if kind == :treatment_plant { return Blend { recycled: liters } }
  entered = intake else return Blend { unknown: liters }
  if entered.fresh == 0 { return Blend { recycled: liters } }
  recycled = liters.mul_div(entered.recycled, entered.fresh + entered.recycled, :half_even)
    else panic("it's a share")
  Blend { fresh: liters - recycled, recycled }
}

// Returns the water that was measured going into each place, in the order of `site.places`.
pub fn received(site: Campus, surveyed: Survey) -> List<Blend> {
  claim result.size == site.places.size
  claim every place, water in result {
    water.fresh + water.recycled + water.unknown == measured_into(place, surveyed.flows)
  }

  claim if survey.are_routed(surveyed.flows, site) {
    every place, water in result { is_blend_into(water, place, site, surveyed.flows) }
  }

  claim if surveyed.gaps.any(gap => feeds_network(site, gap)) {
    every place, water in result { water.fresh == fresh_into(place, site, surveyed.flows) }
  }

  claim is_blend_hidden(site, surveyed) or every water in result { water.unknown == 0 }

  flows = surveyed.flows
  intake = recycled_network_intake(site, surveyed)
  var blends = List.filled(site.places.size, Blend {})
  for at, flow in flows {
    invariant if survey.are_routed(flows, site) {
      every place, water in blends { is_blend_into(water, place, site, flows[..at]) }
    }

    invariant if intake is none or intake?.fresh == 0 {
      every place, water in blends { water.fresh == fresh_into(place, site, flows[..at]) }
    }

    blend = blend_from(site.kind(flow.from), flow.water.liters, intake)
    blends[flow.to].fresh += blend.fresh
    blends[flow.to].recycled += blend.recycled
    blends[flow.to].unknown += blend.unknown
  }

  blends
}

pub spec fn measured_into(place: Int, flows: [Flow]) -> Int {
  flows.sum(flow => if flow.to == place { flow.water.liters } else { 0 })
}

spec fn fresh_into(place: Int, site: Campus, flows: [Flow]) -> Int {
  flows.sum(flow => if flow.to == place and not may_be_recycled(site, flow) {
    flow.water.liters
  } else {
    0
  })
}

spec fn feeds_network(site: Campus, gap: Gap) -> Bool {
  is_kind(site, gap.to, :recycled_zone) and not is_kind(site, gap.from, :recycled_zone)
}

// No part is negative. What came straight from a plant is recycled, and only what came from a plant
// or a recycled zone is recycled or unknown.
spec fn is_blend_into(water: Blend, place: Int, site: Campus, flows: [Flow]) -> Bool {
  water.fresh >= 0
    and water.unknown >= 0
    and water.recycled >= 0
    and water.recycled >= flows.sum(flow => {
      if flow.to == place and is_kind(site, flow.from, :treatment_plant) {
        flow.water.liters
      } else {
        0
      }
    })
    and water.recycled + water.unknown <= flows.sum(flow => {
      if flow.to == place and may_be_recycled(site, flow) { flow.water.liters } else { 0 }
    })
}

// `has_gap` means that a meter into the building failed, so it may have used more.
pub data Building { place: PlaceId, water: Blend, has_gap: Bool }

pub fn buildings(site: Campus, surveyed: Survey) -> List<Building> {
  // Each building is listed once, with the water that was measured going into it.
  claim result.map(each => Int(each.place))
    == range_list(0, site.places.size).filter(place => is_kind(site, place, :building))
  claim every each in result {
    each.water.fresh + each.water.recycled + each.water.unknown
        == measured_into(each.place, surveyed.flows)
      and each.has_gap == surveyed.gaps.any(gap => gap.to == each.place)
  }

  claim if surveyed.fits(site) {
    every each in result { is_blend_into(each.water, each.place, site, surveyed.flows) }
  }

  // A failed meter never turns recycled water into fresh. With one on a pipe into the recycled
  // zones, only what came from wells, tankers and fresh zones is counted as fresh.
  claim if surveyed.fits(site) and surveyed.gaps.any(gap => feeds_network(site, gap)) {
    every each in result {
      each.water.fresh == fresh_into(each.place, site, surveyed.flows)
    }
  }

  // Only such a meter leaves any water's sort unknown.
  claim is_blend_hidden(site, surveyed) or every each in result { each.water.unknown == 0 }

  behind_gaps = Set.of(surveyed.gaps.map(gap => gap.to))
  var found = List<Building>()
  for place, water in received(site, surveyed) {
    if site.kind(place) == :building {
      found.push(Building { place, water, has_gap: behind_gaps.has(place) })
    }
  }

  found
}

pub type Percent = Decimal(1)

// Returns none if no water was used, or if any was of an unknown sort.
pub fn Blend.reuse_share(self) -> Percent? {
  if @unknown != 0 { return none }
  Percent(100).mul_div(@recycled, @total(), :half_even)
}

pub fn total_use(all: [Building]) -> Blend {
  Blend {
    fresh: all.sum(each => each.water.fresh),
    recycled: all.sum(each => each.water.recycled),
    unknown: all.sum(each => each.water.unknown),
  }
}
