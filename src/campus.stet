// The pipe network, with all that has been recorded about it.
import ./local_time { LocalTime }
import ./meter
import ./tank
import ./units { Accuracy, Liters, Price }

pub type Role = source | zone | outlet

// A recycled zone is part of the network for recycled water, which fresh water may top up.
pub table Kind    | role: Role | is_recycled: Bool {
  well            | :source    | false
  tanker          | :source    | false
  treatment_plant | :source    | true
  zone            | :zone      | false
  recycled_zone   | :zone      | true
  building        | :outlet    | false
  drain           | :outlet    | false
}

// A position in `Campus.places`.
pub type PlaceId = Size

// `price` is for a kiloliter that's metered out of a well or a treatment plant.
pub data Place { name: Text, kind: Kind, price: Price = 0 }

pub data Meter {
  name: Text,
  from: PlaceId,
  to: PlaceId,
  accuracy: Accuracy,
  history: meter.History,
}

pub data Tank { name: Text, zone: PlaceId, gauge: tank.Gauge }

pub data Delivery {
  time: LocalTime,
  from: PlaceId,
  to: PlaceId,
  liters: Liters,
  accuracy: Accuracy,
  cost: Price,
}

pub data Campus {
  places: List<Place>,
  meters: List<Meter>,
  tanks: List<Tank>,
  deliveries: List<Delivery>,
}
  where every at in 1..deliveries.size { deliveries[at - 1].time <= deliveries[at].time }
    and every slip in deliveries { is_route(places, slip.from, slip.to) }
    and every pipe in meters { is_route(places, pipe.from, pipe.to) }
    and every each in tanks {
      each.zone < places.size and places[each.zone].kind.role == :zone
    }

pub fn is_route(places: [Place], from: PlaceId, to: PlaceId) -> Bool {
  from < places.size
    and to < places.size
    and route_problem(places[from].kind, places[to].kind) is none
}

pub fn Campus.kind(self, place: PlaceId) -> Kind { @places[place].kind }

pub fn Campus.is_zone(self, place: PlaceId) -> Bool { @kind(place).role == :zone }

// Says why water can't go from one kind of place to another, or returns none if it can.
pub fn route_problem(from: Kind, to: Kind) -> Str? {
  claim (result is none)
    == (from is not :building | :drain
      and to is not :well | :tanker | :treatment_plant
      and not (from is :treatment_plant | :recycled_zone and to == :zone))

  if from.role == :outlet { return "water can't come from a building or a drain" }
  if to.role == :source {
    return "water can't go to a well, a tanker or a treatment plant"
  }

  if from.is_recycled and to == :zone { return "recycled water can't go to a fresh zone" }
  none
}

test "recycled water stays out of fresh zones, but fresh water may top up recycled ones" {
  expect route_problem(each(Kind.treatment_plant, Kind.recycled_zone), :zone) is not none
  expect route_problem(each(Kind.well, Kind.tanker, Kind.zone), :recycled_zone) is none
}
