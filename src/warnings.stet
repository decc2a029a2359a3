// Decides which meters and tanks a report warns of, and in what order.
import ./audit { Audit }
import ./campus { Campus }
import ./days
import ./local_time { Period }
import ./stuck { Standstill }
import ./survey { Gap, Survey }
import ./usage { Intake }

// A meter or a tank is a position in the campus's list of them.
pub type Warning =
  | failed(Gap)
  | failed_during(Period, Gap)  // A stretch of failed days, in the report by day.
  | blend_unknown
  | never_moved(meter: Size)
  | stood_still(Standstill)
  | meter_estimated(meter: Size)
  | tank_estimated(tank: Size)

pub fn find(site: Campus, whole: Audit, intake: Intake?) -> List<Warning> {
  whole.surveyed.gaps.map(gap => Warning.failed(gap)) + besides_failures(site, whole.period, intake)
}

// Only the failures go by the days. The rest are about the whole period, as `surveyed` is.
pub fn find_by_day(
  site: Campus,
  period: Period,
  surveyed: Survey,
  audits: [Audit],
) -> List<Warning> {
  failures = surveyed.gaps.flat_map(gap => {
    days.outages(site.meters[gap.meter], audits).map(outage => {
      Warning.failed_during(outage.period, Gap { ..gap, fault: outage.fault })
    })
  })

  failures + besides_failures(site, period, usage.recycled_network_intake(site, surveyed))
}

fn besides_failures(site: Campus, period: Period, intake: Intake?) -> List<Warning> {
  var found = List<Warning>()
  if intake is none { found.push(:blend_unknown) }

  for meter, pipe in site.meters {
    // A meter that failed gets no other warning.
    water = pipe.history.measure(period, pipe.accuracy) catch _ { continue }
    if water.liters == 0 {
      found.push(:never_moved(meter))
    } else if stuck.well_or_plant_standstill(site, pipe, period) is some(still) {
      found.push(:stood_still(Standstill { meter, still }))
    }

    if not (pipe.history.was_read_at(period.start) and pipe.history.was_read_at(period.end)) {
      found.push(:meter_estimated(meter))
    }
  }

  for at, tank in site.tanks {
    if not (tank.gauge.was_read_at(period.start) and tank.gauge.was_read_at(period.end)) {
      found.push(:tank_estimated(at))
    }
  }

  found
}
