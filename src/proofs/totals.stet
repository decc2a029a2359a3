// Shows that the ranked areas add up to the campus's totals.
part of balance

// Every liter is accounted for. What the areas can't explain adds up to what the campus can't.
pub proof fn areas_add_up_to_campus(
  site: Campus,
  period: Period,
  surveyed: Survey,
  area_of: List<PlaceId>,
  areas: List<Area>,
  totals: Totals,
) {
  require surveyed == Survey.new(site, period), area_of == join_zones(site, surveyed.gaps)
  require areas == ranked_areas(site, surveyed, area_of), totals == Totals.new(site, surveyed)
  claim areas.sum(area => area.balance.storage_change) == totals.storage_change
  claim areas.sum(area => area.balance.inflow - area.balance.outflow)
    == totals.wells + totals.tankers + totals.recycled - totals.used - totals.drained

  prove is_partition(areas, site, area_of) by {
    areas_are_a_partition(areas, site, surveyed, area_of)
  }

  flows_add_up(areas, site, area_of, surveyed.flows)
  tanks_add_up(areas, site, area_of, surveyed.stored)
}

// Each zone is in one of the areas, and no other place is in any.
spec fn is_partition(areas: [Area], site: Campus, area_of: [PlaceId]) -> Bool {
  every place in 0..site.places.size {
    areas.count(area => is_in(place, area_of, area.number)) == Int(is_zone_at(site, place))
  }
}

proof fn areas_are_a_partition(areas: [Area], site: Campus, surveyed: Survey, area_of: [PlaceId]) {
  require is_grouping(site, area_of), are_areas_of(areas, site, surveyed, area_of)
  claim is_partition(areas, site, area_of)

  prove every area in areas { is_zone_at(site, area.number) }
}

proof fn counts_once(areas: [Area], area_of: [PlaceId], place: Int, liters: Int) {
  claim areas.sum(area => if is_in(place, area_of, area.number) { liters } else { 0 })
    == liters * areas.count(area => is_in(place, area_of, area.number))
}

proof fn flows_add_up(areas: [Area], site: Campus, area_of: [PlaceId], flows: [Flow]) {
  require is_partition(areas, site, area_of)
  require every flow in flows { campus.is_route(site.places, flow.from, flow.to) }
  claim areas.sum(area => net_inflow(flows, area_of, area.number)) == net_supply(site, flows)

  prove every flow in flows {
    areas.sum(area => gain(flow.from, flow.to, flow.water.liters, area_of, area.number))
      == supply_in(site, flow)
  } by {
    counts_once(areas, area_of, flow.from, flow.water.liters)
    counts_once(areas, area_of, flow.to, flow.water.liters)
  }

  sum_by_rows_or_columns(
    areas,
    flows,
    (area, flow) => gain(flow.from, flow.to, flow.water.liters, area_of, area.number),
    area => net_inflow(flows, area_of, area.number),
    flow => supply_in(site, flow),
  )
}

proof fn tanks_add_up(areas: [Area], site: Campus, area_of: [PlaceId], tanks: [Stored]) {
  require is_partition(areas, site, area_of), every tank in tanks { is_zone_at(site, tank.zone) }
  claim areas.sum(area => stored_in(tanks, area_of, area.number))
    == tanks.sum(tank => tank.water.liters)

  // Each tank is in exactly one area, so the two sums can be swapped.
  prove every tank in tanks {
    areas.sum(area => if is_in(tank.zone, area_of, area.number) { tank.water.liters } else { 0 })
      == tank.water.liters
  } by {
    // Its water counts once for each area that has its zone.
    counts_once(areas, area_of, tank.zone, tank.water.liters)
  }

  sum_by_rows_or_columns(
    areas,
    tanks,
    (area, tank) => if is_in(tank.zone, area_of, area.number) { tank.water.liters } else { 0 },
    area => stored_in(tanks, area_of, area.number),
    tank => tank.water.liters,
  )
}

// What an area gains when water goes from one place to another.
spec fn gain(from: Int, to: Int, liters: Int, area_of: [PlaceId], area: Int) -> Int {
  (if is_in(to, area_of, area) { liters } else { 0 })
    - (if is_in(from, area_of, area) { liters } else { 0 })
}

spec fn net_inflow(flows: [Flow], area_of: [PlaceId], area: Int) -> Int {
  claim result == inflow_of(flows, area_of, area) - outflow_of(flows, area_of, area)

  flows.sum(flow => gain(flow.from, flow.to, flow.water.liters, area_of, area))
}

// What all the zones together gain by a flow.
spec fn supply_in(site: Campus, flow: Flow) -> Int {
  (if is_zone_at(site, flow.to) { flow.water.liters } else { 0 })
    - (if is_zone_at(site, flow.from) { flow.water.liters } else { 0 })
}

spec fn net_supply(site: Campus, flows: [Flow]) -> Int {
  claim if flows.all(flow => campus.is_route(site.places, flow.from, flow.to)) {
    result
      == usage.sent_by(site, flows, :well)
        + usage.sent_by(site, flows, :tanker)
        + usage.sent_by(site, flows, :treatment_plant)
        - usage.taken_by(site, flows, :building)
        - usage.taken_by(site, flows, :drain)
  }

  flows.sum(flow => supply_in(site, flow))
}
