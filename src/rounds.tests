import ./campus { Meter }
import ./helpers { campus_of, hour, hours }
import ./meter

// Each pair has the hours of one meter's first and last readings.
fn read_at(times: [(Int, Int)]) -> Campus {
  var site = campus_of([:well, :zone])
  for (first, last) in times {
    add_log(edit site, [(first, :reading(0)), (last, :reading(0))])
  }

  site
}

fn add_log(edit site: Campus, rows: [(Int, meter.Entry)]) {
  history = meter.History.new(rows.map(((at, entry)) => meter.Row { time: hour(at), entry }))
  site.meters.push(Meter { name: "", from: 0, to: 1, accuracy: 2, history })
}

test "the period lies between the first round and the last" {
  expect choose_period(read_at([(8, 82), (9, 81), (10, 80)]), none, none) == hours(10, 80)
}

test "a meter that's new, dead or read long before the others doesn't move the period" {
  odd_one = each((50, 80), (8, 30), (-900, 900))
  expect choose_period(read_at([(8, 80), odd_one, (8, 80)]), none, none) == hours(8, 80)
}

test "a round takes in the readings within three hours of the middle one" {
  expect choose_period(read_at([(8, 80), (8, 80), (11, 77)]), none, none) == hours(11, 77)
  expect choose_period(read_at([(8, 80), (8, 80), (12, 76)]), none, none) == hours(8, 80)
}

test "of two meters, the one with the longer log sets the period" {
  expect choose_period(read_at([(8, 80), (30, 50)]), none, none) == hours(8, 80)
}

type Offset = Int where -8 <= it <= 8

test "a failure at an end of a meter's log doesn't move that end of the period" (
  working: List<(Offset, Offset)>,
  failures: List<Offset>,
) {
  sound = read_at([(0, 80)] + working.map(((first, last)) => (Int(first), 80 + last)))
  var failed_late = copy sound, failed_early = copy sound
  for at in failures {
    add_log(edit failed_late, [(0, :reading(0)), (79 + at, :reading(0)), (80 + at, :failed)])
    add_log(edit failed_early, [(at, :failed), (at + 1, :replaced(0)), (80, :reading(0))])
  }

  expect choose_period(failed_late, hour(40), none) == choose_period(sound, hour(40), none)
  expect choose_period(failed_early, none, hour(40)) == choose_period(sound, none, hour(40))
}

test "there's still a period when every meter has failed" {
  var site = read_at([])
  add_log(edit site, [(8, each(meter.Entry.reading(0), meter.Entry.failed)), (80, :failed)])
  expect choose_period(site, none, none) == hours(8, 80)
}

test "the operator may choose either end" {
  expect choose_period(read_at([(8, 80)]), hour(0), none) == hours(0, 80)
  expect choose_period(read_at([(8, 80)]), none, hour(9)) == hours(8, 9)
  expect choose_period(read_at([]), hour(1), hour(2)) == hours(1, 2)
}

test "there's no period without two rounds" {
  expect choose_period(read_at([]), none, none) is none
  expect choose_period(read_at([(8, 8)]), none, none) is none
  expect choose_period(read_at([(8, 80)]), hour(80), none) is none
}
