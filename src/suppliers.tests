import ./helpers { add_delivery, add_meter, campus_of, hours }

const day = hours(0, 24)

test "a slip counts under its sender, from the period's start up to but not at its end" {
  var site = campus_of([:tanker, :tanker, :tanker, :zone, :drain])
  add_delivery(edit site, 0, 3, 9000, at: 0, cost: 900)
  add_delivery(edit site, 1, 3, 6000, at: 1, cost: 700.25)
  add_delivery(edit site, 1, 4, 0, at: 2, cost: 50)
  add_delivery(edit site, 2, 3, 9000, at: 24, cost: 900)
  sent = Tally { loads: 2, liters: 6000, new_liters: 6000, rupees: 750.25 }
  expect Statement.new(site, hours(1, 24))
    == Statement { rows: [Supplier { place: 1, sent }], total: sent }
}

test "the most liters come first, and a tie goes by the places and not by the slips" {
  var site = campus_of([:tanker, :tanker, :well, :tanker, :zone])
  for (from, liters) in [(3, 6000), (2, 6001), (1, 6000), (0, 0)] {
    add_delivery(edit site, from, 4, liters)
  }

  expect Statement.new(site, day).rows.map(row => row.place) == [2, 1, 3, 0]
}

test "a treatment plant's slips count in everything but the share of new supply" {
  var site = campus_of([:tanker, :treatment_plant, :recycled_zone])
  add_delivery(edit site, 0, 2, 6000, cost: 900)
  add_delivery(edit site, 1, 2, 18_000, cost: 300)
  Statement { rows, total } = Statement.new(site, day)
  new_supply = known_new_supply(site, Survey.new(site, day))
  expect rows.map(row => row.sent.share_of(new_supply)) == [some(0), some(100)]
  expect total == Tally { loads: 2, liters: 24_000, new_liters: 6000, rupees: 1200 }
  expect total.share_of(new_supply) == 100
}

test "a well's failed meter hides the new supply, wherever it leads, and no other does" {
  var site = campus_of([:well, :treatment_plant, :zone, :recycled_zone, :drain])
  add_meter(edit site, 0, 2, 5000)
  add_meter(edit site, 1, 3, none)
  add_meter(edit site, 2, 3, none)
  expect known_new_supply(site, Survey.new(site, day)) == 5000
  add_meter(edit site, 0, each(2, 3, 4), none)
  expect known_new_supply(site, Survey.new(site, day)) is none
}

test "a half is rounded to the even digit" {
  expect Tally { liters: 2000, rupees: 0.01 }.price_per_kl() == 0
  expect Tally { liters: 2000, rupees: 0.03 }.price_per_kl() == 0.02
  expect Tally { new_liters: 1 }.share_of(2000) == 0
  expect Tally { new_liters: 3 }.share_of(2000) == 0.2
}

expect Tally { loads: 1, rupees: 300 }.price_per_kl() is none
expect Tally { loads: 1 }.share_of(0) is none
expect Tally { new_liters: 6000 }.share_of(none) is none
