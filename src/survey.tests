import ./helpers { add_delivery, add_meter, add_tank, campus_of, hour, hours }

test "each meter is a flow or a gap, and each tank is a change in storage" {
  var site = campus_of([:well, :zone, :building])
  add_meter(edit site, 0, 1, 1000)
  add_meter(edit site, 1, 2, none)
  add_tank(edit site, 1, 500, 200)
  expect Survey.new(site, hours(0, 24)) == Survey {
    flows: [Flow { from: 0, to: 1, water: Measured { liters: 1000, tolerance: 20 } }],
    gaps: [Gap { from: 1, to: 2, meter: 1, fault: :reported_failed(hour(24)) }],
    stored: [Stored { zone: 1, water: Measured { liters: -300, tolerance: 100 } }],
  }
}

test "a delivery at the start of a period is in it, and one at its end is in the next" {
  var site = campus_of([:tanker, :zone])
  for at, time in [-1, 0, 23, 24] { add_delivery(edit site, 0, 1, 1000 * (at + 1), at: time) }
  expect Survey.new(site, hours(0, 24)).flows.map(flow => flow.water)
    == [Measured { liters: 2000, tolerance: 100 }, Measured { liters: 3000, tolerance: 150 }]
  expect Survey.new(site, hours(24, 48)).flows.map(flow => flow.water.liters) == [4000]
}
