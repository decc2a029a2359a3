import ./campus { Campus, Delivery, Kind, Meter, Place, PlaceId, Tank }
import ./day_report
import ./input { Files }
import ./local_time { LocalTime, Period }
import ./meter
import ./night
import ./report
import ./rounds
import ./tank
import ./units { Accuracy, Liters, Price }

// Counts from midnight on 1970-01-01.
pub fn hour(count: Int) -> LocalTime { LocalTime(count * 3600) }

pub fn hours(start: Int, end: Int) -> Period { Period { start: hour(start), end: hour(end) } }

// The meters and tanks that are added to this campus are read at the two ends of `hours(0, 24)`.
pub fn campus_of(kinds: [Kind]) -> Campus {
  places = List.filled_by(kinds.size, at => Place { name: "place {at}", kind: kinds[at] })
  Campus { places, meters: [], tanks: [], deliveries: [] }
}

// The meter fails if `liters` is none.
pub fn add_meter(
  edit site: Campus,
  from: PlaceId,
  to: PlaceId,
  liters: Liters?,
  accuracy: Accuracy = 2,
) {
  history = meter.History.new([
    meter.Row { time: hour(0), entry: :reading(0) },
    meter.Row { time: hour(24), entry: if liters is some(n) { :reading(n) } else { :failed } },
  ])
  site.meters.push(Meter { name: "meter {site.meters.size}", from, to, accuracy, history })
}

pub fn add_tank(edit site: Campus, zone: PlaceId, start: Liters, end: Liters) {
  gauge = tank.Gauge.new(100_000, 50, [
    tank.Level { time: hour(0), liters: start },
    tank.Level { time: hour(24), liters: end },
  ])
  site.tanks.push(Tank { name: "tank {site.tanks.size}", zone, gauge })
}

pub fn add_delivery(
  edit site: Campus,
  from: PlaceId,
  to: PlaceId,
  liters: Liters,
  at: Int = 12,
  cost: Price = 0,
) {
  site.deliveries.push(Delivery { time: hour(at), from, to, liters, accuracy: 5, cost })
}

// The six files, with no rows.
pub const headings = Files {
  places: "place,kind,rupees_per_kl,slip_accuracy_percent\n",
  meters: "meter,from,to,accuracy_percent\n",
  readings: "meter,time,liters,event\n",
  tanks: "tank,zone,capacity_liters,accuracy_liters\n",
  levels: "tank,time,liters\n",
  deliveries: "slip,time,from,to,liters,rupees\n",
}

pub const headings_with_limits = Files {
  ..headings,
  meters: "meter,from,to,accuracy_percent,max_liters_per_hour\n",
}

// Each list has one file's rows.
pub fn load_rows(
  places: [Text],
  meters: [Text],
  readings: [Text],
  slips: [Text] = [],
  tanks: [Text] = [],
  levels: [Text] = [],
  has_limits: Bool = false,
) -> Campus {
  empty = if has_limits { headings_with_limits } else { headings }
  input.load(Files {
    places: empty.places + places.join("\n"),
    meters: empty.meters + meters.join("\n"),
    readings: empty.readings + readings.join("\n"),
    tanks: empty.tanks + tanks.join("\n"),
    levels: empty.levels + levels.join("\n"),
    deliveries: empty.deliveries + slips.join("\n"),
  })
}

pub const first_round = LocalTime.read("2026-12-01 08:00") else panic("that's a time")

// Days are those of December 2026.
pub fn december(day: Int, clock: Str = "00:00") -> LocalTime {
  LocalTime.read("2026-12-{day.zero_pad(2)} {clock}") else panic("that's a time")
}

pub fn daily(name: Str, dials: [Int?]) -> Text { log(name, 24h, dials) }

// Writes a meter's rows from `start` on. A dial that's none is a `failed` row.
pub fn log(name: Str, interval: Duration, dials: [Int?], start: LocalTime = first_round) -> Text {
  rows = List.filled_by(dials.size, at => {
    "{name},{start.plus(interval * at)}," + (dials[at].map(liters => "{liters},") else ",failed")
  })

  rows.join("\n")
}

// A meter that's read daily from zero, and rises by the same amount each day.
pub fn steady(name: Str, liters: Int, day_count: Int) -> Text {
  daily(name, List.filled_by(day_count + 1, day => some(liters * day)))
}

// The failure for a campus that has no period to report on.
pub data NoPeriod {}

// Writes the ordinary report, as the command would with these options.
pub fn report_on(
  site: Campus,
  from: LocalTime? = none,
  to: LocalTime? = none,
  quiet: night.Hours = night.usual_hours,
  with_suppliers: Bool = false,
) -> Text {
  period = rounds.choose_period(site, from, to) else fail NoPeriod {}
  report.write(site, period, quiet, with_suppliers)
}

// Writes the report by day, in the same way.
pub fn day_report_on(
  site: Campus,
  from: LocalTime? = none,
  to: LocalTime? = none,
  with_suppliers: Bool = false,
) -> Text {
  period = rounds.choose_period(site, from, to) else fail NoPeriod {}
  day_report.write(site, period, with_suppliers)
}

// Returns the lines under one of a report's headings, with single spaces between their words.
pub fn section(report: Str, heading: Str) -> List<Text> {
  found = report.split_text("\n\n").first_where(part => part.starts_with(heading)) else return []
  found.lines()[1..].map(line => line.words().list().join(" "))
}
