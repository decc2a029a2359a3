// Finds an area's flagged runs of days. A year has 67,161 runs for each area, which is too many to
// survey one by one, so each instrument is looked up once at the ends of the days.
import ./audit { Audit }
import ./campus { Campus, PlaceId }
import ./local_time { LocalTime, Period }
import ./meter { Mark }
import ./survey
import ./units { Measured }

// Each of the campus's meters and tanks, at the start of each day and at the end of the last.
pub data Marks { meters: List<List<Mark>>, tanks: List<List<Measured?>> }

pub fn Marks.new(site: Campus, days: [Audit]) -> Marks {
  times = [days[0].period.start] + days.map(day => day.period.end)
  Marks {
    meters: site.meters.map(pipe => pipe.history.marks(times)),
    tanks: site.tanks.map(tank => times.map(time => tank.gauge.mark(time))),
  }
}

// Lists the zones of each area that's checked on some day.
pub fn checked_areas(days: [Audit]) -> List<List<PlaceId>> {
  var found = Set<List<PlaceId>>()
  for day in days {
    for area in day.areas {
      if not area.balance.has_gap { found.add(area.zones) }
    }
  }

  found.keys()
}

fn is_checked(day: Audit, zones: [PlaceId]) -> Bool {
  day.areas.any(area => area.zones == zones and not area.balance.has_gap)
}

// `excess` is the run's "Lost at least".
pub data Run { period: Period, excess: Int }

pub fn flagged(site: Campus, days: [Audit], marks: Marks, zones: [PlaceId]) -> List<Run> {
  claim every run in result { is_run(run.period, days, zones) and run.excess > 0 }

  boundary = Boundary.new(site, days, zones)
  checked = days.map(day => is_checked(day, zones))
  var found = List<Run>()
  for first in 0..days.size {
    for last in first..days.size {
      if not checked[last] { break }
      excess = boundary.excess(site, marks, first, last + 1)
      if excess > 0 {
        period = Period { start: days[first].period.start, end: days[last].period.end }
        found.push(Run { period, excess })
      }
    }
  }

  found
}

// The period is some consecutive days, on each of which just these zones make up a checked area.
spec fn is_run(period: Period, days: [Audit], zones: [PlaceId]) -> Bool {
  any first in 0..days.size {
    any last in first..days.size {
      period.start == days[first].period.start
        and period.end == days[last].period.end
        and every at in first..last + 1 {
          days[at].areas.any(area => area.zones == zones and not area.balance.has_gap)
        }
    }
  }
}

// What an area's balance depends on. The meters and tanks are positions in the campus's lists.
data Boundary {
  inlets: List<Size>,
  outlets: List<Size>,
  tanks: List<Size>,
  carted: List<Int>,  // The least that slips had brought by each mark.
}

fn Boundary.new(site: Campus, days: [Audit], zones: [PlaceId]) -> Boundary {
  var boundary = Boundary { inlets: [], outlets: [], tanks: [], carted: [0] }
  for at, pipe in site.meters {
    (starts_inside, ends_inside) = (zones.has(pipe.from), zones.has(pipe.to))
    if ends_inside and not starts_inside { boundary.inlets.push(at) }
    if starts_inside and not ends_inside { boundary.outlets.push(at) }
  }

  for at, tank in site.tanks {
    if zones.has(tank.zone) { boundary.tanks.push(at) }
  }

  for at, day in days {
    least = survey.deliveries_in(site, day.period).sum(slip => {
      if zones.has(slip.to) { slip.liters - units.error_of(slip.liters, slip.accuracy) } else { 0 }
    })

    boundary.carted.push(boundary.carted[at] + least)
  }

  boundary
}

// The loss beyond the tolerance between two marks is the least that came in, less the most that
// left or was stored.
fn Boundary.excess(self, site: Campus, marks: Marks, start: Size, end: Size) -> Int {
  var excess = @carted[end] - @carted[start]
  for at in @inlets {
    water = marks.meters[at][end].since(marks.meters[at][start], site.meters[at].accuracy)
    excess += water.liters - water.tolerance
  }

  for at in @outlets {
    water = marks.meters[at][end].since(marks.meters[at][start], site.meters[at].accuracy)
    excess -= water.liters + water.tolerance
  }

  for at in @tanks {
    water = site.tanks[at].gauge.change_between(marks.tanks[at][start], marks.tanks[at][end])
    excess -= water.liters + water.tolerance
  }

  excess
}
