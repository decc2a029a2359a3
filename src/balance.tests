import ./helpers { add_delivery, add_meter, add_tank, campus_of, hours }
import ./units { Liters }

fn areas_of(site: Campus) -> List<Area> {
  surveyed = Survey.new(site, hours(0, 24))
  ranked_areas(site, surveyed, join_zones(site, surveyed.gaps))
}

fn verdicts(site: Campus) -> List<(List<PlaceId>, Verdict)> {
  areas_of(site).map(area => (area.zones, area.balance.verdict()))
}

// A well feeds three zones in a row, and the last feeds a building.
fn chain(flows: [Liters?]) -> Campus {
  var site = campus_of([:well, :zone, :zone, :zone, :building])
  for at, liters in flows { add_meter(edit site, at, at + 1, liters) }
  site
}

test "a zone's tolerance is that of its meters, its slips and its tanks" {
  var site = campus_of([:well, :tanker, :zone, :building])
  add_meter(edit site, 0, 2, 10_000)
  add_delivery(edit site, 1, 2, 6000)
  add_meter(edit site, 2, 3, 12_000)
  add_tank(edit site, 2, 5000, 6500)
  [area] = areas_of(site) else panic("there's one zone")
  expect area.balance
    == Balance { inflow: 16_000, outflow: 12_000, storage_change: 1500, tolerance: 840 }
  expect area.balance.unexplained() == 2500 and area.balance.excess() == 1660
}

test "a loss equal to the tolerance isn't flagged, and one more liter is" {
  expect Balance { inflow: 100, outflow: 90, tolerance: 10 }.verdict() == :within_tolerance
  expect Balance { inflow: 101, outflow: 90, tolerance: 10 }.verdict() == :flagged
  expect Balance { inflow: 80, outflow: 90, tolerance: 10 }.verdict() == :within_tolerance
  expect Balance { inflow: 79, outflow: 90, tolerance: 10 }.verdict() == :surplus
}

test "losses are ranked by how far they exceed their tolerance" {
  // The first zone loses 5,000 L of which 3,900 may be error, and the last 4,900 of which 3,702.
  expect verdicts(chain([100_000, 95_000, 95_000, 90_100]))
    == [([3], :flagged), ([1], :flagged), ([2], :within_tolerance)]
}

test "zones are joined when the meter between them fails" {
  expect verdicts(chain([1000, none, 1000, 500])) == [([3], :flagged), ([1, 2], :within_tolerance)]
  expect areas_of(chain([1000, none, none, 500])) == [
    Area {
      number: 1,
      zones: [1, 2, 3],
      balance: Balance { inflow: 1000, outflow: 500, tolerance: 30 },
    },
  ]
}

test "a working meter inside an area doesn't count" {
  var site = chain([1000, none, none, 1000])
  add_meter(edit site, 3, 1, 70_000)
  expect areas_of(site).map(area => area.balance)
    == [Balance { inflow: 1000, outflow: 1000, tolerance: 40 }]
}

test "a zone isn't flagged for the water of a failed well or building meter" {
  expect verdicts(chain([none, 1000, 1000, none]))
    == [([1], :unchecked), ([3], :unchecked), ([2], :within_tolerance)]
}

test "two zones aren't joined through a building or a well that they share" {
  var site = campus_of([:well, :zone, :zone, :building])
  for zone in 1..=2 {
    add_meter(edit site, 0, zone, none)
    add_meter(edit site, zone, 3, none)
  }

  expect verdicts(site) == [([1], :unchecked), ([2], :unchecked)]
}
