// Cuts a period into days, and balances each of them by itself.
import ./audit { Audit }
import ./campus { Campus }
import ./local_time { LocalTime, Period, day_in_seconds }

pub const max_days = 366

// The failure for a period of more than `max_days`.
pub data TooManyDays {}

// Days are cut every 24 hours from the period's start, so the last may be shorter.
pub fn cut(period: Period) -> List<Period> {
  if period.seconds() > max_days * day_in_seconds { fail TooManyDays {} }

  var days = List<Period>(), start = period.start
  while start < period.end {
    end = min(start + LocalTime(day_in_seconds), period.end)
    days.push(Period { start, end })
    start = end
  }

  days
}

pub fn audit_each(site: Campus, period: Period) -> List<Audit> {
  cut(period).map(day => Audit.new(site, day))
}
