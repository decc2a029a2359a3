// Finds the baseline flow: what each zone and building takes in the small hours, when little but
// leaks should be running.
import time
import ./balance
import ./campus { Campus, PlaceId }
import ./local_time { LocalTime, Period }
import ./survey { Survey }
import ./units { Measured }

// The quiet part of each night, which may run past midnight.
pub data Hours { start: time.TimeOfDay, end: time.TimeOfDay } where start != end

pub const usual_hours = Hours.read("02:00-04:00") else panic("those are hours")

pub Hours is Shown, FromText {
  misfit = "must be two different times such as 02:00-04:00"

  fn text(self) -> Text { "{clock_text(@start)}-{clock_text(@end)}" }

  fn read(text: Str) -> Hours? {
    (first, some(second)) = text.cut('-') else return none
    if first.size != "HH:MM".size or second.size != "HH:MM".size { return none }
    (start, end) = (try time.TimeOfDay.parse(first), try time.TimeOfDay.parse(second))
    if start == end { none } else { Hours { start, end } }
  }
}

fn clock_text(clock: time.TimeOfDay) -> Text {
  "{clock.hour.zero_pad(2)}:{clock.minute.zero_pad(2)}"
}

fn Hours.minutes(self) -> Int {
  (60 * (Int(@end.hour) - @start.hour) + @end.minute - @start.minute).floor_mod(24 * 60)
}

// Lists the nights that are wholly inside the period.
fn Hours.nights_in(self, period: Period) -> List<Period> {
  date = period.start.date()
  var start = LocalTime.at(date, @start), end = LocalTime.at(date, @end)
  if end < start { end = end.plus(24h) }
  var nights = List<Period>()
  while end <= period.end {
    if start >= period.start { nights.push(Period { start, end }) }
    start = start.plus(24h)
    end = end.plus(24h)
  }

  nights
}

// The flow on the median night, in liters an hour, and how many nights could be measured.
pub data Baseline { hourly: Measured, nights: Size }

// Returns the baselines by area number, which for a building is its own place. The median leaves
// out the odd night on which a tank was filled or a garden watered.
pub fn baselines(
  site: Campus,
  period: Period,
  hours: Hours,
  area_of: [PlaceId],
) -> List<Baseline?> {
  var samples = List.filled(area_of.size, List<Measured>())
  for night in hours.nights_in(period) {
    for area, water in taken_during(site, night, area_of) {
      if water is some(known) { samples[area].push(known) }
    }
  }

  samples.map(nights => {
    Baseline { hourly: per_hour(try median_night(nights), hours.minutes()), nights: nights.size }
  })
}

// Error may have changed the nights' order, so the tolerance covers the median with every night at
// its lowest, and with every night at its highest.
fn median_night(nights: [Measured]) -> Measured? {
  liters = try median(nights.map(night => night.liters))
  least = try median(nights.map(night => night.liters - night.tolerance))
  most = try median(nights.map(night => night.liters + night.tolerance))
  Measured { liters, tolerance: max(liters - least, most - liters) }
}

fn median(values: [Int]) -> Int? { values.sorted().get((values.size - 1) / 2) }

fn per_hour(water: Measured, minutes: Int) -> Measured {
  // Whatever the true amount was, its rate is within the tolerance of the rounded one.
  claim if minutes > 0 {
    every truth: Int {
      if water.covers(truth) {
        (result.liters - result.tolerance) * minutes
          <= truth * 60
          <= (result.liters + result.tolerance) * minutes
      }
    }
  }

  liters = water.liters.mul_div(60, minutes, :half_even) else panic("the input's total is limited")
  rounding = (liters * minutes - water.liters * 60).abs()
  Measured { liters, tolerance: (water.tolerance * 60 + rounding).ceil_div(minutes) }
}

// Returns what each area took, or none for one that wasn't measured reliably that night. A zone's
// share includes its buildings', so that it doesn't depend on their meters being logged.
fn taken_during(site: Campus, night: Period, area_of: [PlaceId]) -> List<Measured?> {
  var surveyed = Survey.new(site, night)
  with_buildings = balance.balances(surveyed, area_of)
  surveyed.flows.retain(flow => site.kind(flow.to) != :building)
  surveyed.gaps.retain(gap => site.kind(gap.to) != :building)
  without_buildings = balance.balances(surveyed, area_of)

  is_unreliable = unreliable_areas(site, night, area_of)
  List.filled_by(area_of.size, area => {
    sums = if site.kind(area) == :building { with_buildings[area] } else { without_buildings[area] }
    if sums.has_gap or is_unreliable[area] { return none }
    Measured { liters: sums.unexplained(), tolerance: sums.tolerance }
  })
}

// An estimate from readings that are further apart than this would mix in the daytime's flow.
const max_interval = 1h

// Says which areas depend on a meter or a tank that wasn't read often enough that night, or on a
// slip that may have only a date.
fn unreliable_areas(site: Campus, night: Period, area_of: [PlaceId]) -> List<Bool> {
  ends = [night.start, night.end]
  var is_unreliable = List.filled(area_of.size, false)
  for pipe in site.meters {
    (from, to) = (area_of[pipe.from], area_of[pipe.to])
    if from == to or ends.all(end => pipe.history.was_read_around(end, max_interval)) { continue }
    is_unreliable[to] = true
    if site.kind(pipe.to) != :building { is_unreliable[from] = true }
  }

  for tank in site.tanks {
    if not ends.all(end => tank.gauge.was_read_around(end, max_interval)) {
      is_unreliable[area_of[tank.zone]] = true
    }
  }

  for place in survey.places_with_midnight_slips(site, night) {
    is_unreliable[area_of[place]] = true
  }

  is_unreliable
}
