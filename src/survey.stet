// Gathers what every meter, slip and tank says about one period.
import ./campus { Campus, Delivery, Meter, PlaceId, Tank }
import ./local_time { Period }
import ./meter { Fault }
import ./units { Measured, Rupees }

// Water that a meter or a slip measured.
pub data Flow { from: PlaceId, to: PlaceId, water: Measured, slip_cost: Rupees? = none }

// A pipe whose flow is unknown. `meter` is a position in `Campus.meters`.
pub data Gap { from: PlaceId, to: PlaceId, meter: Size, fault: Fault }

// How much more one tank held at the end of the period.
pub data Stored { zone: PlaceId, water: Measured }

pub data Survey { flows: List<Flow> = [], gaps: List<Gap> = [], stored: List<Stored> = [] }

pub fn Survey.new(site: Campus, period: Period) -> Survey {
  claim result.is_of(site, period)
  claim result.fits(site)

  var survey = Survey {}
  for at, pipe in site.meters {
    invariant are_meter_flows(survey.flows, working(site.meters[..at], period), period)

    (from, to) = (pipe.from, pipe.to)
    water = pipe.history.measure(period, pipe.accuracy) catch fault {
      survey.gaps.push(Gap { from, to, meter: at, fault })
      continue
    }

    survey.flows.push(Flow { from, to, water })
  }

  spec metered = survey.flows
  slips = deliveries_in(site, period)
  for at, slip in slips {
    invariant survey.flows.size == metered.size + at and survey.flows[..metered.size] == metered

    water = Measured { liters: slip.liters, tolerance: units.error_of(slip.liters, slip.accuracy) }
    survey.flows.push(Flow { from: slip.from, to: slip.to, water, slip_cost: slip.cost })
  }

  survey.stored =
    site.tanks.map(tank => Stored { zone: tank.zone, water: tank.gauge.change(period) })
  survey
}

// Each meter is handed on once, as a flow if it can be measured and otherwise as a gap. So is each
// slip of the period, and each tank. Each has its own places and accuracy, and there's nothing
// else.
pub spec fn Survey.is_of(self, site: Campus, period: Period) -> Bool {
  pipes = working(site.meters, period)
  pipes.size <= @flows.size
    and are_meter_flows(@flows[..pipes.size], pipes, period)
    and are_slip_flows(@flows[pipes.size..], delivered(site.deliveries, period))
    and are_gaps(@gaps, site.meters, failed(site.meters, period, site.meters.size))
    and are_changes(@stored, site.tanks, period)
}

pub spec fn Survey.fits(self, site: Campus) -> Bool {
  are_routed(@flows, site)
    and @stored.all(tank => tank.zone < site.places.size and site.is_zone(tank.zone))
}

// The water takes only the routes that are allowed, and none of it runs backward.
pub spec fn are_routed(flows: [Flow], site: Campus) -> Bool {
  flows.all(flow => campus.is_route(site.places, flow.from, flow.to) and flow.water.liters >= 0)
}

pub spec fn works(pipe: Meter, period: Period) -> Bool {
  meter.can_measure(pipe.history.rows, pipe.history.limit, period)
}

pub spec fn working(meters: [Meter], period: Period) -> [Meter] {
  meters.filter(pipe => works(pipe, period))
}

// The positions of those of the first `count` meters that can't be measured.
spec fn failed(meters: [Meter], period: Period, count: Int) -> [Int] {
  range_list(0, count).filter(at => at < meters.size and at >= 0 and not works(meters[at], period))
}

pub spec fn delivered(slips: [Delivery], period: Period) -> [Delivery] {
  slips.filter(slip => period.start <= slip.time < period.end)
}

pub spec fn are_meter_flows(flows: [Flow], pipes: [Meter], period: Period) -> Bool {
  flows.size == pipes.size and every at, flow in flows {
    flow.from == pipes[at].from
      and flow.to == pipes[at].to
      and flow.slip_cost is none
      and meter.is_measure_of(flow.water, pipes[at].history.rows, period, pipes[at].accuracy)
      and flow.water.liters == passed(pipes[at], period)
  }
}

pub spec fn passed(pipe: Meter, period: Period) -> Int {
  pipe.history.total_by(period.end) - pipe.history.total_by(period.start)
}

pub spec fn are_slip_flows(flows: [Flow], slips: [Delivery]) -> Bool {
  flows.size == slips.size and every at, flow in flows {
    flow.from == slips[at].from
      and flow.to == slips[at].to
      and flow.slip_cost == slips[at].cost
      and flow.water.liters == slips[at].liters
      and (flow.water.tolerance - 1) * 10_000
        < slips[at].liters * slips[at].accuracy.units
        <= flow.water.tolerance * 10_000
  }
}

spec fn are_gaps(gaps: [Gap], meters: [Meter], positions: [Int]) -> Bool {
  gaps.size == positions.size and every at, gap in gaps {
    gap.meter == positions[at]
      and gap.meter < meters.size
      and gap.from == meters[gap.meter].from
      and gap.to == meters[gap.meter].to
  }
}

pub spec fn are_changes(changes: [Stored], tanks: [Tank], period: Period) -> Bool {
  changes.size == tanks.size and every at, change in changes {
    change.zone == tanks[at].zone and tanks[at].gauge.is_change(change.water, period)
  }
}

pub fn deliveries_in(site: Campus, period: Period) -> [Delivery] {
  claim result == delivered(site.deliveries, period)

  later = site.deliveries[site.deliveries.partition_point(slip => slip.time < period.start)..]
  during = later[..later.partition_point(slip => slip.time < period.end)]
  spec skipped = site.deliveries.size - later.size
  prove every j in 0..site.deliveries.size {
    every i in 0..j { site.deliveries[i].time <= site.deliveries[j].time }
  }

  proof are_consecutive(site.deliveries, period, skipped, skipped + during.size)
  during
}

// The places that got a slip in the period that's timed at midnight. Such a slip may have a date
// alone, and its load may have come at any hour of that day.
pub fn places_with_midnight_slips(site: Campus, period: Period) -> Set<PlaceId> {
  var places = Set<PlaceId>()
  for slip in deliveries_in(site, period) {
    if slip.time.is_midnight() { places.add(slip.to) }
  }

  places
}

proof fn are_consecutive(slips: [Delivery], period: Period, from: Int, to: Int) {
  require 0 <= from <= to <= slips.size
  require every at, slip in slips {
    (period.start <= slip.time < period.end) == (from <= at < to)
  }

  claim delivered(slips, period) == slips[from..to]

  if slips.size > 0 {
    last = slips.size - 1
    are_consecutive(slips[..last], period, min(from, last), min(to, last))
  }
}

pub proof fn gaps_are_the_failed_meters(surveyed: Survey, site: Campus, period: Period) {
  require surveyed.is_of(site, period)
  claim every pipe in site.meters {
    works(pipe, period) or any gap in surveyed.gaps { gap.from == pipe.from and gap.to == pipe.to }
  }

  claim every gap in surveyed.gaps {
    any pipe in site.meters {
      not works(pipe, period) and gap.from == pipe.from and gap.to == pipe.to
    }
  }
}

pub proof fn gaps_add_up(surveyed: Survey, site: Campus, period: Period, liters: fn(Meter) -> Int) {
  require surveyed.is_of(site, period)
  claim surveyed.gaps.sum(gap => if gap.meter < site.meters.size {
    liters(site.meters[gap.meter])
  } else {
    0
  }) == site.meters.sum(pipe => if works(pipe, period) { 0 } else { liters(pipe) })

  failed_add_up(site.meters, period, site.meters.size, liters)
}

proof fn failed_add_up(meters: [Meter], period: Period, count: Int, liters: fn(Meter) -> Int) {
  require 0 <= count <= meters.size
  claim failed(meters, period, count)
      .sum(at => if 0 <= at < meters.size { liters(meters[at]) } else { 0 })
    == meters[..count].sum(pipe => if works(pipe, period) { 0 } else { liters(pipe) })

  if count > 0 { failed_add_up(meters, period, count - 1, liters) }
}
