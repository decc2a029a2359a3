// Checks what the report says about small campuses with faulty meters, from their files onward.
import ./helpers { section }
import ./input { Files }
import ./local_time { LocalTime }
import ./night
import ./report
import ./rounds

// Each list has one file's rows.
fn report_on(places: [Text], meters: [Text], readings: [Text], slips: [Text] = []) -> Text {
  site = input.load(Files {
    places: "place,kind,rupees_per_kl,slip_accuracy_percent\n" + places.join("\n"),
    meters: "meter,from,to,accuracy_percent\n" + meters.join("\n"),
    readings: "meter,time,liters,event\n" + readings.join("\n"),
    tanks: "tank,zone,capacity_liters,accuracy_liters\n",
    levels: "tank,time,liters\n",
    deliveries: "slip,time,from,to,liters,rupees\n" + slips.join("\n"),
  })

  period = rounds.choose_period(site, none, none) else panic("there are two rounds")
  report.write(site, period, night.usual_hours)
}

const first_round = LocalTime.read("2026-12-01 08:00") else panic("that's a time")

// Writes a meter's rows from the first round on. A dial that's none is a `failed` row.
fn daily(name: Str, dials: [Int?]) -> Text {
  rows = List.filled_by(dials.size, at => {
    "{name},{first_round.plus(24h * at)}," + (dials[at].map(liters => "{liters},") else ",failed")
  })

  rows.join("\n")
}

const unpriced = "That last figure includes the water of each building that shows no cost."

test "fresh water has no price when a well's meter failed and a tanker came" {
  text = report_on(
    [
      "Borewell,well,14.00,",
      "Varthur,tanker,,3",
      "STP,treatment_plant,22.00,",
      "Sump,zone,,\nNorth,zone,,\nTower,building,,\nGarden,building,,",
    ],
    ["well,Borewell,Sump,2", "north,Sump,North,2", "tower,North,Tower,2", "garden,STP,Garden,2"],
    [
      daily("well", [1000, none]),
      daily("north", [0, 50_000]),
      daily("tower", [0, 40_000]),
      daily("garden", [0, 5000]),
    ],
    ["1,2026-12-01 12:00,Varthur,Sump,12000,1500.00"],
  )
  expect section(text, "LOSSES")[1..]
    == ["1 North 10,000 1,800 8,200 -", "1 zone couldn't be checked. See the warnings."]
  expect section(text, "BUILDINGS")[1..]
    == ["Tower 40,000 40,000 0 0.0% -", "Garden 5,000 0 5,000 100.0% 110.00"]
  expect section(text, "COST") == [
    "Fresh water 1,500.00 price unknown",
    "Recycled water 110.00 22.00 per kL",
    "Total 1,610.00",
    "charged to buildings 110.00",
    "lost, drained, stored or unmetered 1,500.00",
    unpriced,
  ]
}

// Two wells and a plant. The open well's meter has the given log, and one of the plant's fails.
fn two_wells(open_price: Str, open_dials: [Int?], slips: [Text]) -> Text {
  report_on(
    [
      "Borewell,well,14.00,",
      "Open well,well,{open_price},",
      "STP,treatment_plant,22.00,3",
      "Sump,zone,,\nTower,building,,\nGarden,building,,\nLawn,building,,",
    ],
    [
      "well,Borewell,Sump,2",
      "open,Open well,Sump,2",
      "tower,Sump,Tower,2",
      "garden,STP,Garden,2",
      "lawn,STP,Lawn,2",
    ],
    [
      daily("well", [0, 30_000]),
      daily("open", open_dials),
      daily("tower", [0, 40_000]),
      daily("garden", [0, 5000]),
      daily("lawn", [0, none]),
    ],
    slips,
  )
}

test "wells of one price keep it when a meter fails, but a plant that sent a slip doesn't" {
  text = two_wells("14.00", [0, none], ["1,2026-12-01 12:00,STP,Garden,6000,600.00"])
  expect section(text, "BUILDINGS")[1..] == [
    "Tower 40,000 40,000 0 0.0% 560.00",
    "Garden 11,000 0 11,000 100.0% -",
    "Lawn (incomplete) 0 0 0 - 0.00",
  ]
  expect section(text, "COST") == [
    "Fresh water 420.00 14.00 per kL",
    "Recycled water 710.00 price unknown",
    "Total 1,130.00",
    "charged to buildings 560.00",
    "lost, drained, stored or unmetered 570.00",
    unpriced,
  ]
}

test "a well of another price hides the average, even if its meter was never read" {
  text = two_wells("9.00", [], [])
  expect section(text, "BUILDINGS")[1..] == [
    "Tower 40,000 40,000 0 0.0% -",
    "Garden 5,000 0 5,000 100.0% 110.00",
    "Lawn (incomplete) 0 0 0 - 0.00",
  ]
  expect section(text, "COST") == [
    "Fresh water 420.00 price unknown",
    "Recycled water 110.00 22.00 per kL",
    "Total 530.00",
    "charged to buildings 110.00",
    "lost, drained, stored or unmetered 420.00",
    unpriced,
  ]
}
