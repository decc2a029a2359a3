// Gathers what every meter, slip and tank says about one period.
import ./campus { Campus, Delivery, Meter, PlaceId, Tank }
import ./local_time { Period }
import ./meter { Fault }
import ./units { Measured, Rupees }

// Water that a meter or a slip measured.
pub data Flow { from: PlaceId, to: PlaceId, water: Measured, slip_cost: Rupees? = none }

// A pipe whose flow is unknown. `meter` is a position in `Campus.meters`.
pub data Gap { from: PlaceId, to: PlaceId, meter: Size, fault: Fault }

// How much more one tank held at the end of the period.
pub data Stored { zone: PlaceId, water: Measured }

pub data Survey { flows: List<Flow> = [], gaps: List<Gap> = [], stored: List<Stored> = [] }

pub fn Survey.new(site: Campus, period: Period) -> Survey {
  var survey = Survey {}
  for at, pipe in site.meters {
    (from, to) = (pipe.from, pipe.to)
    water = pipe.history.measure(period, pipe.accuracy) catch fault {
      survey.gaps.push(Gap { from, to, meter: at, fault })
      continue
    }

    survey.flows.push(Flow { from, to, water })
  }

  for slip in deliveries_in(site, period) {
    water = Measured { liters: slip.liters, tolerance: units.error_of(slip.liters, slip.accuracy) }
    survey.flows.push(Flow { from: slip.from, to: slip.to, water, slip_cost: slip.cost })
  }

  survey.stored =
    site.tanks.map(tank => Stored { zone: tank.zone, water: tank.gauge.change(period) })
  survey
}

fn deliveries_in(site: Campus, period: Period) -> [Delivery] {
  later = site.deliveries[site.deliveries.partition_point(slip => slip.time < period.start)..]
  later[..later.partition_point(slip => slip.time < period.end)]
}
