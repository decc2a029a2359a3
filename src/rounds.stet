// Chooses the period to balance when the operator doesn't give one.
import ./campus { Campus }
import ./local_time { LocalTime, Period }
import ./meter { Row }

// How long it may take to walk around the campus and read every meter.
const round_length = 3h

// The period runs from the end of the first round of readings to the start of the last, so that
// those rounds cover it. Going by the middle meter keeps one that's new or dead from shortening it.
// Returns none if that leaves no time.
pub fn choose_period(site: Campus, from: LocalTime?, to: LocalTime?) -> Period? {
  firsts = round_times(site.meters.filter_map(pipe => pipe.history.first))
  lasts = round_times(site.meters.filter_map(pipe => pipe.history.last))
  start = from else try end_of_first_round(firsts)
  end = to else try start_of_last_round(lasts)
  if start < end { Period { start, end } } else { none }
}

// A failure may be recorded when nothing else is read, and ending the period there would make every
// other meter an estimate. So failures count only if there's nothing else to go by.
fn round_times(rows: [Row]) -> List<LocalTime> {
  times = rows.filter(row => row.entry != :failed).map(row => row.time)
  if times.is_empty() { rows.map(row => row.time) } else { times }
}

fn end_of_first_round(firsts: [LocalTime]) -> LocalTime? {
  middle = try firsts.sorted().get((firsts.size - 1) / 2)
  firsts.filter(time => time.since(middle) <= round_length).max()
}

fn start_of_last_round(lasts: [LocalTime]) -> LocalTime? {
  middle = try lasts.sorted().get(lasts.size / 2)
  lasts.filter(time => middle.since(time) <= round_length).min()
}
