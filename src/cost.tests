import ./helpers { add_delivery, add_meter, campus_of, hours }
import ./survey { Survey }

fn bills_of(site: Campus) -> Bills { Bills.new(site, Survey.new(site, hours(0, 24))) }

const bills = Bills {
  fresh: Bill { liters: 10_000, rupees: 650 },
  recycled: Bill { liters: 3000, rupees: 100 },
}

test "metered water costs its source's price, and a delivery costs what its slip says" {
  var site = campus_of([:well, :tanker, :treatment_plant, :zone, :recycled_zone])
  site.places[0].price = 12.5
  site.places[2].price = 20
  add_meter(edit site, 0, 3, 4000)
  add_delivery(edit site, 1, 3, 6000, cost: 600)
  add_meter(edit site, 2, 4, 2000)
  add_delivery(edit site, 2, 4, 1000, cost: 60)
  add_meter(edit site, 3, 4, 500)
  expect bills_of(site) == bills
  expect bills.total() == 750
}

test "a building pays the average price for each sort of water, to the nearest paisa" {
  expect bills.cost_of(Blend { fresh: 2000, recycled: 2000 }) == 196.67
  expect bills.charged([Blend { fresh: 1000 }, Blend { recycled: 1000 }]) == 98.33
}

test "water has no price if none of its sort came in" {
  only_fresh = Bills { fresh: bills.fresh }
  expect only_fresh.cost_of(Blend { fresh: 1000, recycled: 1 }) is none
  expect only_fresh.cost_of(Blend { fresh: 1000 }) == 65
}

test "a bill that's too large is refused" {
  var site = campus_of([:well, :zone])
  site.places[0].price = 1_000_000_000
  add_meter(edit site, 0, 1, units.max_liters)
  expect bills_of(site) fails TooCostly {}
}
