// Checks what the report says about small campuses with faulty meters, from their files onward.
import ./campus { Campus }
import ./helpers { daily, first_round, load_rows, log, report_on, section }

const unpriced = "That last figure includes the water of each building that shows no cost."

test "fresh water has no price when a well's meter failed and a tanker came" {
  site = load_rows(
    [
      "Borewell,well,14.00,",
      "Varthur,tanker,,3",
      "STP,treatment_plant,22.00,",
      "Sump,zone,,\nNorth,zone,,\nTower,building,,\nGarden,building,,",
    ],
    ["well,Borewell,Sump,2", "north,Sump,North,2", "tower,North,Tower,2", "garden,STP,Garden,2"],
    [
      daily("well", [1000, none]),
      daily("north", [0, 50_000]),
      daily("tower", [0, 40_000]),
      daily("garden", [0, 5000]),
    ],
    ["1,2026-12-01 12:00,Varthur,Sump,12000,1500.00"],
  )
  text = report_on(site)
  expect section(text, "LOSSES")[1..]
    == ["1 North 10,000 1,800 8,200 -", "1 zone couldn't be checked. See the warnings."]
  expect section(text, "BUILDINGS")[1..]
    == ["Tower 40,000 40,000 0 0.0% -", "Garden 5,000 0 5,000 100.0% 110.00"]
  expect section(text, "COST") == [
    "Fresh water 1,500.00 price unknown",
    "Recycled water 110.00 22.00 per kL",
    "Total 1,610.00",
    "charged to buildings 110.00",
    "lost, drained, stored or unmetered 1,500.00",
    unpriced,
  ]
}

// Two wells and a plant. The open well's meter has the given log, and one of the plant's fails.
fn two_wells(open_price: Str, open_dials: [Int?], slips: [Text]) -> Campus {
  load_rows(
    [
      "Borewell,well,14.00,",
      "Open well,well,{open_price},",
      "STP,treatment_plant,22.00,3",
      "Sump,zone,,\nTower,building,,\nGarden,building,,\nLawn,building,,",
    ],
    [
      "well,Borewell,Sump,2",
      "open,Open well,Sump,2",
      "tower,Sump,Tower,2",
      "garden,STP,Garden,2",
      "lawn,STP,Lawn,2",
    ],
    [
      daily("well", [0, 30_000]),
      daily("open", open_dials),
      daily("tower", [0, 40_000]),
      daily("garden", [0, 5000]),
      daily("lawn", [0, none]),
    ],
    slips,
  )
}

test "wells of one price keep it when a meter fails, but a plant that sent a slip doesn't" {
  text = report_on(two_wells("14.00", [0, none], ["1,2026-12-01 12:00,STP,Garden,6000,600.00"]))
  expect section(text, "BUILDINGS")[1..] == [
    "Tower 40,000 40,000 0 0.0% 560.00",
    "Garden 11,000 0 11,000 100.0% -",
    "Lawn (incomplete) 0 0 0 - 0.00",
  ]
  expect section(text, "COST") == [
    "Fresh water 420.00 14.00 per kL",
    "Recycled water 710.00 price unknown",
    "Total 1,130.00",
    "charged to buildings 560.00",
    "lost, drained, stored or unmetered 570.00",
    unpriced,
  ]
}

test "a well of another price hides the average, even if its meter was never read" {
  text = report_on(two_wells("9.00", [], []))
  expect section(text, "BUILDINGS")[1..] == [
    "Tower 40,000 40,000 0 0.0% -",
    "Garden 5,000 0 5,000 100.0% 110.00",
    "Lawn (incomplete) 0 0 0 - 0.00",
  ]
  expect section(text, "COST") == [
    "Fresh water 420.00 price unknown",
    "Recycled water 110.00 22.00 per kL",
    "Total 530.00",
    "charged to buildings 110.00",
    "lost, drained, stored or unmetered 420.00",
    unpriced,
  ]
}

test "a dial may rise by exactly its limit, and not by a liter more" {
  site = load_rows(
    ["Borewell,well,14.00,", "North,zone,,", "A,building,,", "B,building,,"],
    ["well,Borewell,North,2,1000", "a,North,A,2,1000", "b,North,B,2,"],
    [
      daily("well", [0, 24_000, 48_000]),
      daily("a", [10_000, 22_000, 46_001]),
      daily("b", [0, 12_000, 24_000]),
    ],
    has_limits: true,
  )
  text = report_on(site)
  expect section(text, "ZONES")[1..] == ["North 48,000 24,000 0 24,000 1,440 unchecked"]
  expect section(text, "BUILDINGS")[1..]
    == ["A (incomplete) 0 0 0 - 0.00", "B 24,000 24,000 0 0.0% 336.00"]
  expect section(text, "WARNINGS")
    == ["Meter a rose too fast at 2026-12-03 08:00. The water from North to A isn't counted."]
}

test "a logger's jump back from zero isn't water, and nor is the step before a jump" {
  steady: List<Int?> = [0, 1000, 2000, 3000, 4000, 5000]
  site = load_rows(
    ["Borewell,well,14.00,", "Sump,zone,,\nNorth,zone,,\nSouth,zone,,\nA,building,,\nB,building,,"],
    [
      "well,Borewell,Sump,2,5000",
      "north,Sump,North,2,5000",
      "south,Sump,South,2,5000",
      "a,North,A,2,5000",
      "b,South,B,2,5000",
    ],
    [
      log("well", 1h, [0, 2000, 4000, 6000, 8000, 10_000]),
      log("north", 1h, [5_000_000, 0, 0, 5_003_000, 5_004_000, 5_005_000]),
      log("south", 1h, [0, 1000, 2000, 3000, 4000, 50_000]),
      log("a", 1h, steady),
      log("b", 1h, steady),
    ],
    has_limits: true,
  )
  text = report_on(site, from: first_round.plus(2h), to: first_round.plus(4h))
  expect section(text, "LOSSES") == ["None found."]
  expect section(text, "ZONES")[1..]
    == ["Sump + North + South 4,000 4,000 0 0 160 within tolerance"]
  expect section(text, "WARNINGS") == [
    "Meter north rose too fast at 2026-12-01 11:00. Sump and North are balanced as one.",
    "Meter south rose too fast at 2026-12-01 13:00. Sump and South are balanced as one.",
  ]
}

test "a flagged zone gets a caution for each outgoing meter's longest standstill, or its first" {
  site = load_rows(
    ["Borewell,well,14.00,", "Sump,zone,,\nSouth,zone,,\nA,building,,\nB,building,,\nC,building,,"],
    ["well,Borewell,Sump,2", "south,Sump,South,2", "a,Sump,A,2", "b,South,B,2", "c,South,C,2"],
    [
      daily("well", [0, 21_000, 41_000, 61_000, 82_000, 103_000]),
      daily("south", [0, 20_000, 40_000, 60_000, 80_000, 100_000]),
      daily("a", [0, 1000, 1000, 1000, 2000, 3000]),
      daily("b", [0, 10_000, 10_000, 20_000, 20_000, 30_000]),
      daily("c", [0, 0, 10_000, 20_000, 20_000, 20_000]),
    ],
  )
  text = report_on(site)
  expect section(text, "LOSSES")[1..] == [
    "1 South 50,000 3,000 47,000 700.00",
    "Before digging in South, check meter b."
      + " It didn't move from 2026-12-02 08:00 to 2026-12-03 08:00.",
    "Before digging in South, check meter c."
      + " It didn't move from 2026-12-04 08:00 to 2026-12-06 08:00.",
  ]
  expect section(text, "WARNINGS") == []
}

test "a joined area gets its cautions too, but only for a whole day inside the period" {
  site = load_rows(
    [
      "Borewell,well,14.00,",
      "Sump,zone,,\nSouth,zone,,\nA,building,,\nB,building,,\nDrain,drain,,",
    ],
    [
      "well,Borewell,Sump,2", "south,Sump,South,2", "a,Sump,A,2", "b,South,B,2",
      "overflow,South,Drain,5",
    ],
    [
      daily("well", [0, 20_000, 40_000, 60_000]),
      daily("a", [500, 500]),
      "a,2026-12-03 07:59,500,\na,2026-12-04 08:00,8500,",
      daily("b", [0, 9000, 18_000, 27_000]),
      daily("overflow", [70, 70, 70, 70]),
    ],
  )
  text = report_on(site, from: first_round.plus(24h))
  expect section(text, "LOSSES")[1..] == [
    "1 Sump + South 14,000 1,320 12,680 196.00",
    "Before digging in Sump + South, check meter overflow."
      + " It didn't move from 2026-12-02 08:00 to 2026-12-04 08:00.",
  ]
  expect section(text, "WARNINGS") == [
    "Meter south has no readings. Sump and South are balanced as one.",
    "Meter overflow didn't move. If it's stuck, record that it failed.",
  ]
}

test "a meter that sticks on day 20 of 30 doesn't get its zone flagged without a word" {
  site = load_rows(
    ["Borewell,well,14.00,", "South,zone,,", "C,building,,"],
    ["well,Borewell,South,2", "c,South,C,2"],
    [
      daily("well", List.filled_by(31, day => some(40_000 * day))),
      daily("c", List.filled_by(31, day => some(40_000 * min(day, 20)))),
    ],
  )
  text = report_on(site)
  expect section(text, "LOSSES")[1..] == [
    "1 South 400,000 40,000 360,000 5,600.00",
    "Before digging in South, check meter c."
      + " It didn't move from 2026-12-21 08:00 to 2026-12-31 08:00.",
  ]
}

test "a name in a caution can't send control codes to the terminal" {
  site = load_rows(
    ["Borewell,well,14.00,", "South\u{1b},zone,,", "C,building,,"],
    ["well,Borewell,South\u{1b},2", "c\u{1b},South\u{1b},C,2"],
    [daily("well", [0, 1000]), daily("c\u{1b}", [0, 0])],
  )
  text = report_on(site)
  expect text.contains("in South\u{fffd}, check meter c\u{fffd}.") and not text.contains("\u{1b}")
}
