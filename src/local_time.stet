// Times as the campus's clocks show them. India has no clock changes, so there are no time zones
// here, and every day has 24 hours.
import time

pub const day_in_seconds = 24 * 3600

// Seconds since the start of 1970.
pub type LocalTime = distinct Int

pub LocalTime is Shown, FromText {
  misfit = "must be a time such as 2026-12-01 06:30"

  fn text(self) -> Text {
    clock = time.time_of_day(@moment())
    seconds = if clock.second == 0 { "" } else { ":{clock.second.zero_pad(2)}" }
    "{@date()} {clock.hour.zero_pad(2)}:{clock.minute.zero_pad(2)}{seconds}"
  }

  // A date by itself means the midnight at which it starts.
  fn read(text: Str) -> LocalTime? {
    (day, rest) = text.cut(if text.has('T') { 'T' } else { ' ' })
    date = try time.Date.parse(day)
    clock = try time.TimeOfDay.parse(rest else "00:00")
    LocalTime.at(date, clock)
  }
}

pub fn LocalTime.at(date: time.Date, clock: time.TimeOfDay) -> LocalTime {
  LocalTime(date.at(clock).seconds())
}

pub fn LocalTime.date(self) -> time.Date { time.date(@moment()) }

pub fn LocalTime.is_midnight(self) -> Bool { Int(self) % day_in_seconds == 0 }

pub fn LocalTime.since(self, earlier: LocalTime) -> Duration { @moment() - earlier.moment() }

pub fn LocalTime.plus(self, length: Duration) -> LocalTime { self + LocalTime(length.seconds()) }

fn LocalTime.moment(self) -> Moment { Moment.from_seconds(Int(self)) }

// A period includes its start and not its end, so that two in a row share nothing.
pub data Period { start: LocalTime, end: LocalTime } where start < end

pub fn Period.seconds(self) -> Int { Int(@end - @start) }

// Says whether they share more than an instant.
pub fn Period.overlaps(self, other: Period) -> Bool {
  claim result == (max(@start, other.start) < min(@end, other.end))

  @start < other.end and other.start < @end
}

// The failure for a log that says two different things about one moment.
pub data Conflict { time: LocalTime }
