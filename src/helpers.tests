import ./local_time { LocalTime, Period }

// Counts from midnight on 1970-01-01.
pub fn hour(count: Int) -> LocalTime { LocalTime(count * 3600) }

pub fn hours(start: Int, end: Int) -> Period { Period { start: hour(start), end: hour(end) } }
