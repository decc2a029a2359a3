// Shows that the water that's priced for a part is just what was measured on its days.
part of charges

// A meter that worked throughout is measured once for the part, and one that failed day by day.
proof fn days_add_up_to_part(
  audits: [Audit],
  period: Period,
  surveyed: Survey,
  site: Campus,
  place: Int,
) {
  require days.are_surveyed(audits, site), days.make_up(audits, period)
  require surveyed.is_of(site, period)
  claim measured_on(audits, place)
    == measured_into(place, surveyed.flows) + behind_gaps(place, surveyed.gaps, site, audits)

  flows_are_meters_and_slips(surveyed, site, period, place)
  days_are_meters_and_slips(audits, site, period, place)
  survey.gaps_add_up(surveyed, site, period, pipe => if pipe.to == place {
    metered_on(audits, pipe)
  } else {
    0
  })

  prove every pipe in site.meters {
    if survey.works(pipe, period) { metered_on(audits, pipe) == survey.passed(pipe, period) }
  } by {
    working_meter_adds_up(audits, site, period, pipe)
  }
}

spec fn metered(pipe: Meter, period: Period) -> Int {
  if survey.works(pipe, period) { survey.passed(pipe, period) } else { 0 }
}

spec fn metered_on(audits: [Audit], pipe: Meter) -> Int {
  audits.sum(day => metered(pipe, day.period))
}

// What the failed meters into a place measured on the days when they worked.
spec fn behind_gaps(place: Int, gaps: [Gap], site: Campus, audits: [Audit]) -> Int {
  gaps.sum(gap => {
    if gap.to == place and gap.meter < site.meters.size {
      metered_on(audits, site.meters[gap.meter])
    } else {
      0
    }
  })
}

spec fn piped_into(place: Int, meters: [Meter], period: Period) -> Int {
  meters.sum(pipe => if pipe.to == place { metered(pipe, period) } else { 0 })
}

spec fn carted_into(place: Int, slips: [Delivery], period: Period) -> Int {
  slips.sum(slip => {
    if slip.to == place and period.start <= slip.time < period.end { slip.liters } else { 0 }
  })
}

proof fn flows_are_meters_and_slips(surveyed: Survey, site: Campus, period: Period, place: Int) {
  require surveyed.is_of(site, period)
  claim measured_into(place, surveyed.flows)
    == piped_into(place, site.meters, period) + carted_into(place, site.deliveries, period)

  pipes = survey.working(site.meters, period)
  slips = survey.delivered(site.deliveries, period)
  prove measured_into(place, surveyed.flows[..pipes.size])
    == pipes.sum(pipe => if pipe.to == place { survey.passed(pipe, period) } else { 0 })
  prove measured_into(place, surveyed.flows[pipes.size..])
    == slips.sum(slip => if slip.to == place { slip.liters } else { 0 })
}

proof fn days_are_meters_and_slips(audits: [Audit], site: Campus, period: Period, place: Int) {
  require days.are_surveyed(audits, site), days.make_up(audits, period)
  claim measured_on(audits, place)
    == site.meters.sum(pipe => if pipe.to == place { metered_on(audits, pipe) } else { 0 })
      + carted_into(place, site.deliveries, period)

  last = audits.size - 1
  flows_are_meters_and_slips(audits[last].surveyed, site, audits[last].period, place)
  if last > 0 {
    days_are_in_order(audits[..last], site)
    earlier = Period { start: period.start, end: audits[last].period.start }
    days_are_meters_and_slips(audits[..last], site, earlier, place)
  }
}

proof fn working_meter_adds_up(audits: [Audit], site: Campus, period: Period, pipe: Meter) {
  require days.are_surveyed(audits, site), days.make_up(audits, period), survey.works(pipe, period)
  claim metered_on(audits, pipe) == survey.passed(pipe, period)

  last = audits.size - 1
  if last > 0 {
    earlier = Period { start: period.start, end: audits[last].period.start }
    working_meter_adds_up(audits[..last], site, earlier, pipe)
  }
}

proof fn days_are_in_order(audits: [Audit], site: Campus) {
  require days.are_surveyed(audits, site), audits.size > 0
  claim audits[0].period.start < audits[audits.size - 1].period.end

  if audits.size > 1 { days_are_in_order(audits[..audits.size - 1], site) }
}

proof fn parts_are_surveyed(parts: [[Audit]], audits: [Audit], site: Campus) {
  require identical(parts.flat_map(each => each), audits), days.are_surveyed(audits, site)
  claim every each in parts { days.are_surveyed(each, site) }
  claim every place: Int {
    parts.sum(each => measured_on(each, place)) == measured_on(audits, place)
  }

  if parts.size > 0 {
    earlier = parts[..parts.size - 1]
    parts_are_surveyed(earlier, earlier.flat_map(each => each), site)
  }
}
