import ./campus { Meter }
import ./helpers { campus_of, hour, hours }
import ./meter

// Each pair has the hours of one meter's first and last readings.
fn read_at(times: [(Int, Int)]) -> Campus {
  var site = campus_of([:well, :zone])
  for (first, last) in times {
    rows = [first, last].map(at => meter.Row { time: hour(at), entry: :reading(0) })
    site.meters.push(Meter {
      name: "",
      from: 0,
      to: 1,
      accuracy: 2,
      history: meter.History.new(rows),
    })
  }

  site
}

test "the period lies between the first round and the last" {
  expect choose_period(read_at([(8, 82), (9, 81), (10, 80)]), none, none) == hours(10, 80)
}

test "a meter that's new, dead or read long before the others doesn't move the period" {
  odd_one = each((50, 80), (8, 30), (-900, 900))
  expect choose_period(read_at([(8, 80), odd_one, (8, 80)]), none, none) == hours(8, 80)
}

test "a round takes in the readings within three hours of the middle one" {
  expect choose_period(read_at([(8, 80), (8, 80), (11, 77)]), none, none) == hours(11, 77)
  expect choose_period(read_at([(8, 80), (8, 80), (12, 76)]), none, none) == hours(8, 80)
}

test "of two meters, the one with the longer log sets the period" {
  expect choose_period(read_at([(8, 80), (30, 50)]), none, none) == hours(8, 80)
}

test "the operator may choose either end" {
  expect choose_period(read_at([(8, 80)]), hour(0), none) == hours(0, 80)
  expect choose_period(read_at([(8, 80)]), none, hour(9)) == hours(8, 9)
  expect choose_period(read_at([]), hour(1), hour(2)) == hours(1, 2)
}

test "there's no period without two rounds" {
  expect choose_period(read_at([]), none, none) is none
  expect choose_period(read_at([(8, 8)]), none, none) is none
  expect choose_period(read_at([(8, 80)]), hour(80), none) is none
}
