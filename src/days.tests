import ./helpers { hour, hours }

test cut {
  hours(8, 9)  => [hours(8, 9)]
  hours(8, 56) => [hours(8, 32), hours(32, 56)]
  hours(8, 57) => [hours(8, 32), hours(32, 56), hours(56, 57)]
}

test "366 days are allowed, and not a second more" {
  expect cut(hours(0, 366 * 24)).size == 366
  expect cut(Period { start: hour(0), end: hour(366 * 24).plus(1s) }) fails TooManyDays {}
}
