// Compares the ranked areas with what really happened, from the campus's records onward.
part of balance

// Nobody digs up a sound pipe. Suppose that every instrument is as accurate as it's said to be.
// Then an area's real loss is within its tolerance of the loss that's found, unless it's unchecked.
// So a flagged area has really lost at least its excess, and a sound one is never flagged.
// - `passed_by` is the water that had really gone through a meter by some time.
// - `unloaded` is what really came with the slip at a position in `site.deliveries`.
// - `held` is what a tank really held at some time.
pub proof fn sound_area_is_never_flagged(
  site: Campus,
  period: Period,
  surveyed: Survey,
  area_of: List<PlaceId>,
  area: Area,
  passed_by: fn(Meter, LocalTime) -> Int,
  unloaded: fn(Int) -> Int,
  held: fn(Tank, LocalTime) -> Int,
) {
  require surveyed == Survey.new(site, period), area_of == join_zones(site, surveyed.gaps)
  require ranked_areas(site, surveyed, area_of).has(area)
  require are_accurate(site.meters, passed_by), are_honest(site.deliveries, unloaded)
  require are_gauged(site.tanks, period, held)

  spec sums = area.balance
  spec loss = piped_in(site.meters, period, area.zones, passed_by)
    + carted_in(site.deliveries, period, area.zones, unloaded)
    - kept_in(site.tanks, period, area.zones, held)
  claim sums.has_gap
    or is_near(sums.inflow - sums.outflow - sums.storage_change, loss, sums.tolerance)
  claim if is_flagged(sums) { loss >= excess_of(sums) > 0 }

  spec count = survey.working(site.meters, period).size
  spec metered = surveyed.flows[..count]
  spec slips = surveyed.flows[count..]
  zones_are_the_area(area, site, surveyed, area_of)
  only_a_failed_meter_leaves_an_area_unchecked(site, period, surveyed, area_of, area)
  if not sums.has_gap {
    meter_errors_are_covered(metered, site.meters, period, area_of, area, passed_by)
    slip_errors_are_covered(slips, site.deliveries, period, area_of, area, unloaded)
    tank_errors_are_covered(surveyed.stored, site.tanks, period, area_of, area, held)
  }
}

// An area is unchecked exactly when a meter on its boundary failed. The other end of that meter is
// never a zone, since the two would have been joined.
pub proof fn only_a_failed_meter_leaves_an_area_unchecked(
  site: Campus,
  period: Period,
  surveyed: Survey,
  area_of: List<PlaceId>,
  area: Area,
) {
  require surveyed == Survey.new(site, period), area_of == join_zones(site, surveyed.gaps)
  require ranked_areas(site, surveyed, area_of).has(area)
  claim area.balance.has_gap == any pipe in site.meters {
    not survey.works(pipe, period) and area.zones.has(pipe.from) != area.zones.has(pipe.to)
  }

  claim every pipe in site.meters {
    if not survey.works(pipe, period)
        and is_zone_at(site, pipe.from)
        and is_zone_at(site, pipe.to) {
      area.zones.has(pipe.from) == area.zones.has(pipe.to)
    }
  }

  zones_are_the_area(area, site, surveyed, area_of)
  survey.gaps_are_the_failed_meters(surveyed, site, period)
}

spec fn is_near(found: Int, truth: Int, tolerance: Int) -> Bool {
  -tolerance <= found - truth <= tolerance
}

spec fn are_accurate(meters: [Meter], passed_by: fn(Meter, LocalTime) -> Int) -> Bool {
  every pipe in meters {
    meter.is_accurate(
      pipe.history.rows,
      pipe.history.limit,
      pipe.accuracy,
      time => passed_by(pipe, time),
    )
  }
}

spec fn are_honest(slips: [Delivery], unloaded: fn(Int) -> Int) -> Bool {
  every at, slip in slips {
    is_near(slip.liters * 10_000, unloaded(at) * 10_000, slip.liters * slip.accuracy.units)
  }
}

spec fn are_gauged(tanks: [Tank], period: Period, held: fn(Tank, LocalTime) -> Int) -> Bool {
  every tank in tanks {
    tank.gauge.may_have_held(held(tank, period.start), period.start)
      and tank.gauge.may_have_held(held(tank, period.end), period.end)
  }
}

spec fn gain_of(zones: [PlaceId], from: PlaceId, to: PlaceId, liters: Int) -> Int {
  (if zones.has(to) { liters } else { 0 }) - (if zones.has(from) { liters } else { 0 })
}

// What really came in by pipe, less what left. This counts the pipes whose meters failed too.
spec fn piped_in(
  meters: [Meter],
  period: Period,
  zones: [PlaceId],
  passed_by: fn(Meter, LocalTime) -> Int,
) -> Int {
  meters.sum(pipe => {
    gain_of(zones, pipe.from, pipe.to, passed_by(pipe, period.end) - passed_by(pipe, period.start))
  })
}

spec fn carted_in(
  slips: [Delivery],
  period: Period,
  zones: [PlaceId],
  unloaded: fn(Int) -> Int,
) -> Int {
  slip = slips.last() else return 0
  liters = if period.start <= slip.time < period.end { unloaded(slips.size - 1) } else { 0 }
  carted_in(slips[..slips.size - 1], period, zones, unloaded)
    + gain_of(zones, slip.from, slip.to, liters)
}

spec fn kept_in(
  tanks: [Tank],
  period: Period,
  zones: [PlaceId],
  held: fn(Tank, LocalTime) -> Int,
) -> Int {
  tanks.sum(tank => if zones.has(tank.zone) {
    held(tank, period.end) - held(tank, period.start)
  } else {
    0
  })
}

spec fn lists_its_places(area: Area, area_of: [PlaceId]) -> Bool {
  every place: PlaceId { area.zones.has(place) == is_in(place, area_of, area.number) }
}

proof fn zones_are_the_area(area: Area, site: Campus, surveyed: Survey, area_of: [PlaceId]) {
  require is_grouping(site, area_of), is_area_of(area, site, surveyed, area_of)
  claim lists_its_places(area, area_of)
}

proof fn meter_errors_are_covered(
  flows: [Flow],
  meters: [Meter],
  period: Period,
  area_of: [PlaceId],
  area: Area,
  passed_by: fn(Meter, LocalTime) -> Int,
) {
  require survey.are_meter_flows(flows, survey.working(meters, period), period)
  require lists_its_places(area, area_of), are_accurate(meters, passed_by)
  require every pipe in meters {
    survey.works(pipe, period) or area.zones.has(pipe.from) == area.zones.has(pipe.to)
  }

  decreases meters.size
  claim is_near(
    net_inflow(flows, area_of, area.number),
    piped_in(meters, period, area.zones, passed_by),
    flow_tolerance(flows, area_of, area.number),
  )

  if meters.last() is some(pipe) {
    earlier = meters[..meters.size - 1]
    count = survey.working(earlier, period).size
    meter_errors_are_covered(flows[..count], earlier, period, area_of, area, passed_by)
    if survey.works(pipe, period) {
      meter.measurement_covers_truth(
        flows[count].water,
        pipe.history,
        period,
        pipe.accuracy,
        time => passed_by(pipe, time),
      )
    }
  }
}

proof fn slip_errors_are_covered(
  flows: [Flow],
  slips: [Delivery],
  period: Period,
  area_of: [PlaceId],
  area: Area,
  unloaded: fn(Int) -> Int,
) {
  require survey.are_slip_flows(flows, survey.delivered(slips, period))
  require lists_its_places(area, area_of), are_honest(slips, unloaded)
  decreases slips.size
  claim is_near(
    net_inflow(flows, area_of, area.number),
    carted_in(slips, period, area.zones, unloaded),
    flow_tolerance(flows, area_of, area.number),
  )

  if slips.last() is some(slip) {
    earlier = slips[..slips.size - 1]
    count = survey.delivered(earlier, period).size
    slip_errors_are_covered(flows[..count], earlier, period, area_of, area, unloaded)
  }
}

proof fn tank_errors_are_covered(
  changes: [Stored],
  tanks: [Tank],
  period: Period,
  area_of: [PlaceId],
  area: Area,
  held: fn(Tank, LocalTime) -> Int,
) {
  require survey.are_changes(changes, tanks, period)
  require lists_its_places(area, area_of), are_gauged(tanks, period, held)
  decreases tanks.size
  claim is_near(
    stored_in(changes, area_of, area.number),
    kept_in(tanks, period, area.zones, held),
    tank_tolerance(changes, area_of, area.number),
  )

  if tanks.last() is some(tank) {
    count = tanks.size - 1
    tank_errors_are_covered(changes[..count], tanks[..count], period, area_of, area, held)
    prove changes[count].water.covers(held(tank, period.end) - held(tank, period.start))
  }
}
