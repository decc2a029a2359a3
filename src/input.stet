// Builds a Campus from the operator's six files, and refuses what can't be right.
import csv
import ./campus { Campus, Delivery, Kind, Meter, Place, PlaceId, Tank }
import ./local_time { LocalTime }
import ./meter
import ./sheet { BadRow, Mistake, OptionalColumn, each_row }
import ./tank
import ./units { Accuracy, Limit, Liters, Price }

// The text of each file.
pub data Files {
  places: Text,
  meters: Text,
  readings: Text,
  tanks: Text,
  levels: Text,
  deliveries: Text,
}

data PlaceRow { place: Text, kind: Kind, rupees_per_kl: Price?, slip_accuracy_percent: Accuracy? }

data MeterRow {
  meter: Text,
  from: Text,
  to: Text,
  accuracy_percent: Accuracy,
  max_liters_per_hour: Limit?,
}

data ReadingRow { meter: Text, time: LocalTime, liters: Liters?, event: Event? }
data TankRow { tank: Text, zone: Text, capacity_liters: Liters, accuracy_liters: Liters }
data LevelRow { tank: Text, time: LocalTime, liters: Liters }
data SlipRow { slip: Text, time: LocalTime, from: Text, to: Text, liters: Liters, rupees: Price }
type Event = replaced | failed

PlaceRow is csv.Csv
MeterRow is csv.Csv
ReadingRow is csv.Csv
TankRow is csv.Csv
LevelRow is csv.Csv
SlipRow is csv.Csv

pub fn load(files: Files) -> Campus {
  places = read_places(files.places)
  site = Campus {
    places: places.rows.map(row => Place {
      name: row.place,
      kind: row.kind,
      price: row.rupees_per_kl else 0,
    }),
    meters: read_meters(places, files.meters, files.readings),
    tanks: read_tanks(places, files.tanks, files.levels),
    deliveries: read_deliveries(places, files.deliveries),
  }

  check_total(site)
  site
}

// The rows of a file that gives each of them a name, by which other files refer to it.
type Named<T> { file: Text, rows: List<T> = [], positions: Map<Text, Size> = Map() }

fn Named.add(edit self, name: Str, take row: T) {
  if name.is_empty() { refuse("the name is blank") }
  if @positions.has(name) { refuse("\"{name}\" is listed twice") }
  @positions[name] = @rows.size
  @rows.push(row)
}

fn Named.find(self, name: Str) -> Size {
  @positions.get(name) else fail BadRow { message: "\"{name}\" isn't in {@file}" }
}

fn refuse(message: Str) { fail BadRow { message } }

fn read_places(text: Str) -> Named<PlaceRow> {
  var places = Named<PlaceRow> { file: "places.csv" }
  each_row<PlaceRow>("places.csv", text, row => {
    has_price = row.kind is :well | :treatment_plant
    if has_price and row.rupees_per_kl is none {
      refuse("a {row.kind.name} needs rupees_per_kl, which may be 0")
    }

    if not has_price and row.rupees_per_kl is not none {
      refuse("only a well or a treatment_plant has rupees_per_kl")
    }

    places.add(row.place, row)
  })

  if not places.rows.any(row => row.kind.role == :zone) {
    fail Mistake { file: "places.csv", message: "there are no zones to balance" }
  }

  places
}

fn find_route(places: Named<PlaceRow>, from_name: Str, to_name: Str) -> (PlaceId, PlaceId) {
  (from, to) = (places.find(from_name), places.find(to_name))
  if from == to { refuse("from and to are the same place") }
  if campus.route_problem(places.rows[from].kind, places.rows[to].kind) is some(problem) {
    refuse(problem)
  }

  (from, to)
}

data Pipe { row: MeterRow, from: PlaceId, to: PlaceId, log: List<meter.Row> = [] }

fn read_meters(places: Named<PlaceRow>, meters: Str, readings: Str) -> List<Meter> {
  var pipes = Named<Pipe> { file: "meters.csv" }
  limits = OptionalColumn { name: "max_liters_per_hour", prefix: "max" }
  each_row<MeterRow>("meters.csv", meters, optional: [limits], row => {
    (from, to) = find_route(places, row.from, row.to)
    if places.rows[from].kind == :tanker {
      refuse("a tanker's water is counted by its slips, so a meter would count it twice")
    }

    pipes.add(row.meter, Pipe { row, from, to })
  })

  each_row<ReadingRow>("readings.csv", readings, row => {
    at = pipes.find(row.meter)
    pipes.rows[at].log.push(meter.Row { time: row.time, entry: entry_of(row) })
  })

  var found = List<Meter>()
  for pipe in take pipes.rows {
    name = pipe.row.meter
    history = meter.History.new(take pipe.log, pipe.row.max_liters_per_hour) catch conflict {
      fail Mistake {
        file: "readings.csv",
        message: "\"{name}\" has two different readings at {conflict.time}",
      }
    }

    accuracy = pipe.row.accuracy_percent
    found.push(Meter { name, from: pipe.from, to: pipe.to, accuracy, history })
  }

  found
}

fn entry_of(row: ReadingRow) -> meter.Entry {
  match (row.event, row.liters) {
    (some(:failed), _) => :failed
    (some(:replaced), some(liters)) => :replaced(liters)
    (none, some(liters)) => :reading(liters)
    (_, none) => fail BadRow { message: "liters can only be blank if the event is failed" }
  }
}

data TankLog { row: TankRow, zone: PlaceId, levels: List<tank.Level> = [] }

fn read_tanks(places: Named<PlaceRow>, tanks: Str, levels: Str) -> List<Tank> {
  var logs = Named<TankLog> { file: "tanks.csv" }
  each_row<TankRow>("tanks.csv", tanks, row => {
    zone = places.find(row.zone)
    if places.rows[zone].kind.role != :zone { refuse("\"{row.zone}\" isn't a zone") }
    logs.add(row.tank, TankLog { row, zone })
  })

  each_row<LevelRow>("levels.csv", levels, row => {
    at = logs.find(row.tank)
    capacity = logs.rows[at].row.capacity_liters
    if row.liters > capacity { refuse("\"{row.tank}\" holds only {capacity} liters") }
    logs.rows[at].levels.push(tank.Level { time: row.time, liters: row.liters })
  })

  logs.rows.map(log => {
    row = log.row
    gauge = tank.Gauge.new(row.capacity_liters, row.accuracy_liters, log.levels) catch conflict {
      fail Mistake {
        file: "levels.csv",
        message: "\"{row.tank}\" has two different levels at {conflict.time}",
      }
    }

    Tank { name: row.tank, zone: log.zone, gauge }
  })
}

fn read_deliveries(places: Named<PlaceRow>, text: Str) -> List<Delivery> {
  var deliveries = List<Delivery>(), slips = Set<(PlaceId, Text)>()
  each_row<SlipRow>("deliveries.csv", text, row => {
    (from, to) = find_route(places, row.from, row.to)
    supplier = places.rows[from]
    if supplier.kind.role != :source { refuse("a delivery can't come from a zone") }
    accuracy = supplier.slip_accuracy_percent
      else fail BadRow { message: "\"{row.from}\" has no slip_accuracy_percent in places.csv" }
    if row.slip.is_empty() { refuse("the slip's number is blank") }
    if not slips.add((from, row.slip)) {
      refuse("slip \"{row.slip}\" from \"{row.from}\" is listed twice")
    }

    deliveries.push(Delivery {
      time: row.time,
      from,
      to,
      liters: row.liters,
      accuracy,
      cost: row.rupees,
    })
  })

  deliveries.sort_by(delivery => delivery.time)
  deliveries
}

// Every sum of liters is within a small multiple of this, and so fits in an Int.
const max_total_liters = 1000 * units.max_liters

fn check_total(site: Campus) {
  total = site.meters.sum(pipe => pipe.history.total())
    + site.deliveries.sum(delivery => i128(delivery.liters))
    + site.tanks.sum(each => i128(each.gauge.capacity) + each.gauge.accuracy)
  if total > max_total_liters {
    fail Mistake {
      file: "all the files",
      message: "they add up to more than {max_total_liters.with_commas()} liters",
    }
  }
}
