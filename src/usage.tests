import ./helpers { add_delivery, add_meter, add_tank, campus_of, hours }

const well = 0
const tanker = 1
const plant = 2
const mains = 3
const flush = 4
const office = 5
const garden = 6
const drain = 7

fn empty_campus() -> Campus {
  campus_of([:well, :tanker, :treatment_plant, :zone, :recycled_zone, :building, :building, :drain])
}

fn use_by_building(site: Campus) -> List<Building> {
  buildings(site, Survey.new(site, hours(0, 24)))
}

test "recycled water isn't new supply, whether it comes by pipe or by road" {
  var site = empty_campus()
  add_meter(edit site, well, mains, 5000)
  add_delivery(edit site, tanker, mains, 6000)
  add_meter(edit site, plant, flush, 3000)
  add_delivery(edit site, plant, flush, 400)
  add_meter(edit site, mains, flush, 100)
  add_meter(edit site, mains, office, 9000)
  add_meter(edit site, flush, drain, 2000)
  add_tank(edit site, mains, 0, 700)
  totals = Totals.new(site, Survey.new(site, hours(0, 24)))
  expect totals == Totals {
    wells: 5000,
    tankers: 6000,
    recycled: 3400,
    used: 9000,
    drained: 2000,
    storage_change: 700,
  }

  expect totals.new_supply() == 11_000 and totals.unexplained() == 2700
}

test "neither a fresh top-up nor drained water counts as reuse" {
  var site = empty_campus()
  add_meter(edit site, plant, flush, 3000)
  add_meter(edit site, mains, flush, 1000)
  add_meter(edit site, flush, office, 2000)
  add_meter(edit site, flush, drain, 2000)
  add_meter(edit site, mains, office, 4000)
  add_meter(edit site, plant, garden, 500)
  all = use_by_building(site)
  expect all.map(each => each.water)
    == [Blend { fresh: 4500, recycled: 1500 }, Blend { recycled: 500 }]
  expect all[0].water.reuse_share() == 25
  expect total_use(all).reuse_share() == 30.8
}

test "a top-up is fresh, whether it comes from a zone, a well or a tanker" {
  var site = empty_campus()
  add_meter(edit site, plant, flush, 3000)
  source = each(mains, well, tanker)
  if source == tanker {
    add_delivery(edit site, source, flush, 1000)
  } else {
    add_meter(edit site, source, flush, 1000)
  }

  add_meter(edit site, flush, office, 2000)
  expect use_by_building(site)[0].water == Blend { fresh: 500, recycled: 1500 }
}

test "water from the recycled tanks is recycled, though none came in during the period" {
  var site = empty_campus()
  add_meter(edit site, flush, office, 800)
  expect use_by_building(site)[0].water == Blend { recycled: 800 }
}

test "a building whose meter failed is marked, and one that used nothing has no share" {
  var site = empty_campus()
  add_meter(edit site, mains, office, none)
  all = use_by_building(site)
  expect all.map(each => each.has_gap) == [true, false]
  expect all[1].water.reuse_share() is none
}
