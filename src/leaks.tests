import ./helpers { hours }

fn run(start: Int, end: Int, excess: Int) -> Run { Run { period: hours(start, end), excess } }

test "a tie goes to the shorter run, counting a short last day as short, and then to the earlier" {
  expect choose([run(0, 48, 5), run(24, 48, 5), run(24, 72, 4)]) == [run(24, 48, 5)]
  expect choose([run(0, 48, 5), run(24, 60, 5)]) == [run(24, 60, 5)]
  expect choose([run(24, 72, 5), run(0, 48, 5)]) == [run(0, 48, 5)]
}

test "a run that only touches a leak can be the next one" {
  expect choose([run(0, 24, 1), run(0, 48, 8), run(24, 48, 9), run(48, 72, 2)])
    == [run(24, 48, 9), run(48, 72, 2), run(0, 24, 1)]
}
