// Checks which water keeps its price in either report when a well's or a plant's meter fails.
import ./campus { Campus }
import ./helpers { daily, day_report_on, load_rows, report_on, section, steady }

const unpriced = "That last figure includes the water of each building that shows no cost."

test "fresh water has no price when a well's meter failed and a tanker came" {
  site = load_rows(
    [
      "Borewell,well,14.00,",
      "Varthur,tanker,,3",
      "STP,treatment_plant,22.00,",
      "Sump,zone,,\nNorth,zone,,\nTower,building,,\nGarden,building,,",
    ],
    ["well,Borewell,Sump,2", "north,Sump,North,2", "tower,North,Tower,2", "garden,STP,Garden,2"],
    [
      daily("well", [1000, none]),
      daily("north", [0, 50_000]),
      daily("tower", [0, 40_000]),
      daily("garden", [0, 5000]),
    ],
    ["1,2026-12-01 12:00,Varthur,Sump,12000,1500.00"],
  )
  text = report_on(site)
  expect section(text, "LOSSES")[1..]
    == ["1 North 10,000 1,800 8,200 -", "1 zone couldn't be checked. See the warnings."]
  expect section(text, "BUILDINGS")[1..]
    == ["Tower 40,000 40,000 0 0.0% -", "Garden 5,000 0 5,000 100.0% 110.00"]
  expect section(text, "COST") == [
    "Fresh water 1,500.00 price unknown",
    "Recycled water 110.00 22.00 per kL",
    "Total 1,610.00",
    "charged to buildings 110.00",
    "lost, drained, stored or unmetered 1,500.00",
    unpriced,
  ]
}

// Two wells and a plant. The open well's meter has the given log, and one of the plant's fails.
fn two_wells(open_price: Str, open_dials: [Int?], slips: [Text]) -> Campus {
  load_rows(
    [
      "Borewell,well,14.00,",
      "Open well,well,{open_price},",
      "STP,treatment_plant,22.00,3",
      "Sump,zone,,\nTower,building,,\nGarden,building,,\nLawn,building,,",
    ],
    [
      "well,Borewell,Sump,2",
      "open,Open well,Sump,2",
      "tower,Sump,Tower,2",
      "garden,STP,Garden,2",
      "lawn,STP,Lawn,2",
    ],
    [
      daily("well", [0, 30_000]),
      daily("open", open_dials),
      daily("tower", [0, 40_000]),
      daily("garden", [0, 5000]),
      daily("lawn", [0, none]),
    ],
    slips,
  )
}

test "wells of one price keep it when a meter fails, but a plant that sent a slip doesn't" {
  text = report_on(two_wells("14.00", [0, none], ["1,2026-12-01 12:00,STP,Garden,6000,600.00"]))
  expect section(text, "BUILDINGS")[1..] == [
    "Tower 40,000 40,000 0 0.0% 560.00",
    "Garden 11,000 0 11,000 100.0% -",
    "Lawn (incomplete) 0 0 0 - 0.00",
  ]
  expect section(text, "COST") == [
    "Fresh water 420.00 14.00 per kL",
    "Recycled water 710.00 price unknown",
    "Total 1,130.00",
    "charged to buildings 560.00",
    "lost, drained, stored or unmetered 570.00",
    unpriced,
  ]
}

test "a well of another price hides the average, even if its meter was never read" {
  text = report_on(two_wells("9.00", [], []))
  expect section(text, "BUILDINGS")[1..] == [
    "Tower 40,000 40,000 0 0.0% -",
    "Garden 5,000 0 5,000 100.0% 110.00",
    "Lawn (incomplete) 0 0 0 - 0.00",
  ]
  expect section(text, "COST") == [
    "Fresh water 420.00 price unknown",
    "Recycled water 110.00 22.00 per kL",
    "Total 530.00",
    "charged to buildings 110.00",
    "lost, drained, stored or unmetered 420.00",
    unpriced,
  ]
}

test "a well's failed meter leaves only its own part of the period unpriced" {
  site = load_rows(
    ["Borewell,well,14.00,", "Varthur,tanker,,3", "Sump,zone,,\nA,building,,\nB,building,,"],
    ["well,Borewell,Sump,2", "a,Sump,A,2", "b,Sump,B,2"],
    [
      daily("well", [0, 18_000, 36_000, none, 18_000, 36_000, 54_000]),
      "well,2026-12-04 08:00,0,replaced",
      steady("a", 20_000, 6),
      steady("b", 10_000, 6),
    ],
    [1, 2, 3, 4, 5, 6].map(day => {
      "{day},2026-12-0{day} 12:00,Varthur,Sump,12000,{if day <= 3 { 1500 } else { 1800 }}.00"
    }),
  )
  expect day_report_on(site) == """
    Water balance by day from 2026-12-01 08:00 to 2026-12-07 08:00

    LEAKS (liters)
    None found.

    DAYS TO LOOK AT (liters)
    Day from          Zone  Unexplained  Tolerance  Result
    2026-12-03 08:00  Sump      -18,000        960  unchecked

    BUILDINGS (liters)
    Building     Used  Days missing  Unpriced  Cost (Rs)
    A         120,000             0    20,000   6,440.00
    B          60,000             0    10,000   3,220.00

    WARNINGS
    From 2026-12-03 08:00 to 2026-12-04 08:00: Meter well was reported failed at 2026-12-04 08:00. The water from Borewell to Sump isn't counted.

    """
}
