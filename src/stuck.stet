// Finds the meters to check before anyone digs or pays. A stuck meter's water shows as a loss in
// the area that it leaves, or is missing from the bills, and readings can't tell stuck from idle.
import ./campus { Campus, Meter, PlaceId }
import ./local_time { Period, day_in_seconds }
import ./meter { counts_for }

// `meter` is a position in `Campus.meters`.
pub data Standstill { meter: Size, still: Period }

// Lists the area's outgoing meters that stood still for a day or more, in the order of the meters.
// Only the standstills that overlap `run`, the time of the loss, count.
pub fn outgoing_standstills(
  site: Campus,
  period: Period,
  run: Period,
  zones: [PlaceId],
) -> List<Standstill> {
  claim every each in result { is_due(each, site, period, run, zones) }
  claim every at in 1..result.size { result[at - 1].meter < result[at].meter }
  claim every at, pipe in site.meters {
    if leaves(pipe, zones) and stood_still_for_a_day(pipe, period, run) {
      result.any(each => each.meter == at)
    }
  }

  var found = List<Standstill>()
  for meter, pipe in site.meters {
    if not zones.has(pipe.from) or zones.has(pipe.to) { continue }
    if long_standstill(pipe, period, run) is some(still) { found.push(Standstill { meter, still }) }
  }

  found
}

// Returns the longest standstill of a well's or a plant's meter, if it lasts a day or more.
pub fn well_or_plant_standstill(site: Campus, pipe: Meter, period: Period) -> Period? {
  claim (result is not none)
    == (site.kind(pipe.from) is :well | :treatment_plant
      and stood_still_for_a_day(pipe, period, run: none))
  claim if result is some(still) { pipe.history.is_longest_standstill(still, period, run: none) }

  if site.kind(pipe.from) is not :well | :treatment_plant { return none }
  long_standstill(pipe, period, run: none)
}

fn long_standstill(pipe: Meter, period: Period, run: Period?) -> Period? {
  still = try pipe.history.longest_standstill(period, run)
  if still.seconds() >= day_in_seconds { still } else { none }
}

spec fn is_due(
  each: Standstill,
  site: Campus,
  period: Period,
  run: Period,
  zones: [PlaceId],
) -> Bool {
  each.meter < site.meters.size
    and leaves(site.meters[each.meter], zones)
    and site.meters[each.meter].history.is_longest_standstill(each.still, period, run)
    and lasts_a_day(each.still)
}

spec fn leaves(pipe: Meter, zones: [PlaceId]) -> Bool {
  zones.has(pipe.from) and not zones.has(pipe.to)
}

spec fn stood_still_for_a_day(pipe: Meter, period: Period, run: Period?) -> Bool {
  any still: Period {
    pipe.history.stood_still(still.start, still.end, period)
      and counts_for(still, run)
      and lasts_a_day(still)
  }
}

spec fn lasts_a_day(still: Period) -> Bool { Int(still.end) - Int(still.start) >= 86_400 }
