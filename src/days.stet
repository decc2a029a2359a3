// Cuts a period into days, and balances each of them by itself.
import ./audit { Audit }
import ./campus { Campus, Meter }
import ./local_time { LocalTime, Period, day_in_seconds }
import ./meter { Fault }

pub const max_days = 366

// The failure for a period of more than `max_days`.
pub data TooManyDays {}

// Days are cut every 24 hours from the period's start, so the last may be shorter.
pub fn cut(period: Period) -> List<Period> {
  claim fails == (Int(period.end) - Int(period.start) > 366 * 86_400)
  claim if succeeds { are_days_of(result, period) }

  if period.seconds() > max_days * day_in_seconds { fail TooManyDays {} }

  var days = List<Period>(), start = period.start
  while start < period.end {
    end = min(start + LocalTime(day_in_seconds), period.end)
    days.push(Period { start, end })
    start = end
  }

  days
}

spec fn are_days_of(days: [Period], period: Period) -> Bool {
  days.last()?.end == period.end and every at, day in days {
    Int(day.start) == Int(period.start) + 86_400 * at
      and Int(day.end) == min(Int(day.start) + 86_400, Int(period.end))
  }
}

pub fn audit_each(site: Campus, period: Period) -> List<Audit> {
  claim if succeeds { are_surveyed(result, site) and make_up(result, period) }

  cut(period).map(day => Audit.new(site, day))
}

// Each day starts as the one before it ends, and has its own survey.
pub spec fn are_surveyed(days: [Audit], site: Campus) -> Bool {
  days.all(day => day.surveyed.is_of(site, day.period))
    and every at in 1..days.size { days[at - 1].period.end == days[at].period.start }
}

pub spec fn make_up(days: [Audit], period: Period) -> Bool {
  days.size > 0
    and days[0].period.start == period.start
    and days[days.size - 1].period.end == period.end
}

// The period that some consecutive days make up.
pub fn span_of(days: [Audit]) -> Period {
  Period { start: days[0].period.start, end: days[days.size - 1].period.end }
}

// An unbroken stretch of a meter's failed days, and the fault that it has for that stretch alone.
pub data Outage { period: Period, fault: Fault }

pub fn outages(pipe: Meter, days: [Audit]) -> List<Outage> {
  days.chunks_by(day => fault_in(pipe, day.period) is none).filter_map(stretch => {
    period = span_of(stretch)
    Outage { period, fault: try fault_in(pipe, period) }
  })
}

fn fault_in(pipe: Meter, period: Period) -> Fault? {
  _ = pipe.history.measure(period, pipe.accuracy) catch fault { return fault }
  none
}
