import random
import ./helpers { hours }
import ./survey { Survey }

const small = Files {
  places: "place,kind,rupees_per_kl,slip_accuracy_percent\n"
    + "Well,well,12.50,\nLorry,tanker,,5\nPlant,treatment_plant,0,\nMain,zone,,\nHall,building,,\n",
  meters: "meter,from,to,accuracy_percent\nW,Well,Main,2\nH,Main,Hall,1.5\n",
  readings: "meter,time,liters,event\n"
    + "W,1970-01-01,100,\nW,1970-01-01 12:00,0,replaced\nW,1970-01-01 12:00,600,\n"
    + "W,1970-01-02,500,\nH,1970-01-01,0,\nH,1970-01-02,,failed\n",
  tanks: "tank,zone,capacity_liters,accuracy_liters\nSump,Main,9000,10\n",
  levels: "tank,time,liters\nSump,1970-01-01,3000\nSump,1970-01-02,9000\n",
  deliveries: "slip,time,from,to,liters,rupees\n"
    + "8,1970-01-03,Lorry,Main,1,1\n7,1970-01-01 09:00,Lorry,Main,6000,850.50\n",
}

fn mistake_in(files: Files) -> Text {
  _ = load(files) catch mistake { return "{mistake}" }
  "none"
}

test "the six files make a campus" {
  site = load(small)
  expect site.places[0] == Place { name: "Well", kind: :well, price: 12.5 }
  expect site.deliveries.map(slip => "{slip.cost}") == ["850.50", "1.00"]
  found = Survey.new(site, hours(0, 24))
  expect found.flows.map(flow => (flow.from, flow.to, flow.water.liters, flow.water.tolerance))
    == [(0, 3, 1000, 20), (1, 3, 6000, 300)]
  expect found.gaps.map(gap => gap.meter) == [1]
  expect found.stored.map(each => (each.zone, each.water.liters)) == [(3, 6000)]
}

test "a failed row is a failure, even if it has a reading" {
  readings = small.readings.replace("H,1970-01-02,,failed", "H,1970-01-02,700,failed")
  found = Survey.new(load(Files { ..small, readings }), hours(0, 24))
  expect found.gaps.map(gap => gap.meter) == [1]
}

test "two suppliers may use the same slip number" {
  site = load(Files {
    ..small,
    places: small.places + "Truck,tanker,,5",
    deliveries: small.deliveries + "7,1970-01-04,Truck,Main,1,1",
  })

  expect site.deliveries.size == 3
}

test "a campus needs a zone" {
  expect mistake_in(Files { ..small, places: small.places.replace("Main,zone", "Main,drain") })
    == "places.csv: there are no zones to balance"
}

test "mistakes in places.csv" {
  (row, message) = each(
    ("Main,zone,,", `"Main" is listed twice`),
    ("Deep,well,,", "a well needs rupees_per_kl, which may be 0"),
    ("Truck,tanker,90,5", "only a well or a treatment_plant has rupees_per_kl"),
    (",zone,,", "the name is blank"),
    ("Deep,well,-1,", "rupees_per_kl: must be at least 0"),
  )
  expect mistake_in(Files { ..small, places: small.places + row })
    == "places.csv, line 7: {message}"
}

test "mistakes in meters.csv" {
  (row, message) = each(
    ("X,Well,Mian,2", `"Mian" isn't in places.csv`),
    ("X,Main,Main,2", "from and to are the same place"),
    ("X,Hall,Main,2", "water can't come from a building or a drain"),
    ("X,Main,Well,2", "water can't go to a well, a tanker or a treatment plant"),
    ("X,Plant,Main,2", "recycled water can't go to a fresh zone"),
    ("X,Lorry,Main,2", "a tanker's water is counted by its slips, so a meter would count it twice"),
    ("X,Well,Main,101", "accuracy_percent: must be 0 to 100"),
  )
  expect mistake_in(Files { ..small, meters: small.meters + row })
    == "meters.csv, line 4: {message}"
}

fn with_limit(limit: Str) -> Files {
  header = "meter,from,to,accuracy_percent,max_liters_per_hour"
  Files { ..small, meters: "{header}\nW,Well,Main,2,{limit}\nH,Main,Hall,1.5,\n" }
}

test "a limit is blank, or a whole number from 1 to 10^12" {
  expect mistake_in(with_limit(each("", " ", "1", " 50 ", "1000000000000"))) == "none"
  bad = each("0", "-1", "1000000000001", "99999999999999999999", "1.5", "1e3", "none", `"1,000"`)
  expect mistake_in(with_limit(bad)).starts_with("meters.csv, line 2: max_liters_per_hour: must be")
}

// Meter W rises 500 liters in 12 hours, so it fails if its limit of 1 is read. Each of the headings
// has that number under it.
fn with_headings(headings: [Text]) -> Files {
  header = "meter,from,to,accuracy_percent,{headings.join(",")}"
  (ones, blanks) = (",1".repeat(headings.size), ",".repeat(headings.size))
  Files { ..small, meters: "{header}\nW,Well,Main,2{ones}\nH,Main,Hall,1.5{blanks}\n" }
}

fn is_limit_used(files: Files) -> Bool {
  Survey.new(load(files), hours(0, 24)).gaps.any(gap => gap.meter == 0)
}

test "limits under a heading that begins with max are used or refused, and never dropped" (
  seed: u64,
) {
  var rng = random.new(seed), ending = "_liters_per_hour"
  for _ in 0..rng.below(3) {
    at = rng.below(ending.size)
    ending = "{ending[..at]}{["", " ", "e", "S", "/"][rng.below(5)]}{ending[at + 1..]}"
  }

  if rng.chance(0.2) { ending.truncate(rng.below(ending.size)) }
  spaces = ["", " ", "\t ", "\u{a0}"]
  start = spaces[rng.below(4)] + ["max", "Max", "MAX"][rng.below(3)]
  heading = start + ending + spaces[rng.below(4)]
  files = with_headings([heading])
  if heading.trim().lower_ascii() == "max_liters_per_hour" {
    expect is_limit_used(files)
  } else {
    expect mistake_in(files)
      == "meters.csv: the heading \"{heading.trim()}\" may be a misspelling of max_liters_per_hour"
  }
}

test "other unknown columns are ignored, even one that begins with max if the limits have theirs" {
  expect is_limit_used(with_headings(["max_pressure_bar", "max_liters_per_hour"]))
  expect is_limit_used(with_headings([" Max_Liters_Per_Hour ", "max_pressure_bar"]))
  expect not is_limit_used(with_headings([each("ma", "make", "pressure_max")]))

  tanks = "tank,zone,capacity_liters,accuracy_liters,max_depth\nSump,Main,9000,10,3\n"
  expect mistake_in(Files { ..small, tanks }) == "none"
}

test "mistakes in readings.csv" {
  (row, message) = each(
    ("X,1970-01-03,5,", `, line 8: "X" isn't in meters.csv`),
    ("W,1970-01-03,,replaced", ", line 8: liters can only be blank if the event is failed"),
    ("W,1970-01-03,-5,", ", line 8: liters: must be 0 to 1000000000000"),
    ("W,3/1/1970,5,", ", line 8: time: must be a time such as 2026-12-01 06:30"),
    ("W,1970-01-02,501,", `: "W" has two different readings at 1970-01-02 00:00`),
  )
  expect mistake_in(Files { ..small, readings: small.readings + row }) == "readings.csv{message}"
}

test "mistakes about tanks" {
  expect mistake_in(Files { ..small, tanks: small.tanks + "Roof,Hall,5,0" })
    == `tanks.csv, line 3: "Hall" isn't a zone`
  expect mistake_in(Files { ..small, levels: small.levels + "Sump,1970-01-03,9001" })
    == `levels.csv, line 4: "Sump" holds only 9000 liters`
  expect mistake_in(Files { ..small, levels: small.levels + "Sump,1970-01-02,1" })
    == `levels.csv: "Sump" has two different levels at 1970-01-02 00:00`
}

test "mistakes in deliveries.csv" {
  (row, message) = each(
    ("7,1970-01-04,Lorry,Main,1,1", `slip "7" from "Lorry" is listed twice`),
    (",1970-01-04,Lorry,Main,1,1", "the slip's number is blank"),
    ("9,1970-01-04,Main,Hall,1,1", "a delivery can't come from a zone"),
    ("9,1970-01-04,Plant,Hall,1,1", `"Plant" has no slip_accuracy_percent in places.csv`),
  )
  expect mistake_in(Files { ..small, deliveries: small.deliveries + row })
    == "deliveries.csv, line 4: {message}"
}

test "more water than can be added up is refused" {
  var deliveries = small.deliveries
  for slip in 0..1000 {
    deliveries.add("x{slip},1970-01-01,Lorry,Main,{units.max_liters},0\n")
  }

  expect mistake_in(Files { ..small, deliveries })
    == "all the files: they add up to more than 1,000,000,000,000,000 liters"
}

test "meters, and tanks' sizes and errors, count toward that limit too" {
  var files = small
  part = each(0..3)
  for at in 0..1000 {
    if part == 0 {
      files.meters.add("x{at},Well,Main,2\n")
      files.readings.add("x{at},1970-01-01,0,\nx{at},1970-01-02,{units.max_liters},\n")
    } else {
      (capacity, error) = if part == 1 { (units.max_liters, 0) } else { (0, units.max_liters) }
      files.tanks.add("x{at},Main,{capacity},{error}\n")
    }
  }

  expect mistake_in(files) == "all the files: they add up to more than 1,000,000,000,000,000 liters"
}
