// Checks that both reports name the meters that may be stuck.
import ./helpers { daily, day_report_on, december, first_round, load_rows, log, report_on, section }

test "a well's meter that sticks is named, and the figures stay" {
  site = load_rows(
    [
      "Borewell,well,14.00,\nNorth,zone,,\nHall,building,,\nTankers,tanker,,1",
      "Old well,well,14.00,\nSTP,treatment_plant,22.00,\nGarden,building,,",
    ],
    ["well,Borewell,North,2", "hall,North,Hall,2", "old,Old well,North,2", "stp,STP,Garden,2"],
    [
      log("well", 24h, [0, 12_000, 12_000, 12_000], december(1)),
      log("hall", 24h, [0, 24_000, 48_000, 72_000], december(1)),
      log("old", 24h, [700, 700, 700, 700], december(1)),
      log("stp", 24h, [0, 3000], december(1)),
      "stp,2026-12-02 23:00,3000,\nstp,2026-12-04 00:00,6000,",
    ],
    [1, 2, 3].map(day => "{day},2026-12-0{day} 09:00,Tankers,North,12000,1500.00"),
  )
  expect report_on(site) == """
    Water balance from 2026-12-01 00:00 to 2026-12-04 00:00

    LOSSES BEYOND METER ERROR (liters)
    None found.

    ZONES (liters)
    Zone   Inflow  Outflow  Storage change  Unexplained  Tolerance  Result
    North  48,000   72,000               0      -24,000      2,040  surplus: check meters and slips

    OVERNIGHT BASELINE, 02:00-04:00 (liters an hour)
    Zone or building  Flow  Tolerance  Nights
    North                -          -       0
    Hall                 -          -       0
    Garden               -          -       0

    CAMPUS (liters)
    New supply            48,000
      from wells          12,000
      from tankers        36,000
    Recycled               6,000
    Inflow                54,000
      used by buildings   78,000
      drained                  0
      storage change           0
      unexplained        -24,000
    Reuse share             7.7%

    BUILDINGS (liters)
    Building    Used   Fresh  Recycled  Reuse share  Cost (Rs)
    Hall      72,000  72,000         0         0.0%   7,002.00
    Garden     6,000       0     6,000       100.0%     132.00

    COST (Rs)
    Fresh water                            4,668.00  97.25 per kL
    Recycled water                           132.00  22.00 per kL
    Total                                  4,800.00
      charged to buildings                 7,134.00
      lost, drained, stored or unmetered  -2,334.00

    WARNINGS
    Meter well didn't move from 2026-12-02 00:00 to 2026-12-04 00:00. If it's stuck, record that it failed.
    Meter old didn't move. If it's stuck, record that it failed.

    """
}

// The warnings of either report, for December 1 to 6, about a plant's meter that's read daily.
fn plant_warnings(dials: [Int?], from: Str = "00:00") -> List<Text> {
  site = load_rows(
    ["STP,treatment_plant,22.00,", "Ring,recycled_zone,,"],
    ["stp,STP,Ring,2"],
    [log("stp", 24h, dials, december(1))],
  )
  (start, end) = (december(1, from), december(6))
  text = each(report_on(site, start, end), day_report_on(site, start, end))
  section(text, "WARNINGS")
}

fn stood_still(first_day: Int, last_day: Int) -> Text {
  "Meter stp didn't move from {december(first_day)} to {december(last_day)}."
    + " If it's stuck, record that it failed."
}

test "a plant's meter is named for its longest standstill, or the earliest on a tie" {
  expect plant_warnings([0, 0, 5, 5, 5, 9]) == [stood_still(3, 5)]
  expect plant_warnings([0, 5, 5, 7, 7, 9]) == [stood_still(2, 3)]
}

test "only the part of a standstill that was read in the period counts" {
  expect plant_warnings([0, 0, 0, 5, 7, 9], from: "06:00") == [
    stood_still(2, 3),
    "Meter stp wasn't read at both ends of the period, so it's estimated, with a wider tolerance.",
  ]
}

test "a plant's meter that failed, or never moved, gets no second warning" {
  expect plant_warnings([5, 5, 5, 5, 5, 5])
    == ["Meter stp didn't move. If it's stuck, record that it failed."]
  expect plant_warnings([0, 5, 5, 5, 9, none]).map(line => line.contains("reported failed"))
    == [true]
}

test "a flagged zone gets a caution for each outgoing meter's longest standstill, or its first" {
  site = load_rows(
    ["Borewell,well,14.00,", "Sump,zone,,\nSouth,zone,,\nA,building,,\nB,building,,\nC,building,,"],
    ["well,Borewell,Sump,2", "south,Sump,South,2", "a,Sump,A,2", "b,South,B,2", "c,South,C,2"],
    [
      daily("well", [0, 21_000, 41_000, 61_000, 82_000, 103_000]),
      daily("south", [0, 20_000, 40_000, 60_000, 80_000, 100_000]),
      daily("a", [0, 1000, 1000, 1000, 2000, 3000]),
      daily("b", [0, 10_000, 10_000, 20_000, 20_000, 30_000]),
      daily("c", [0, 0, 10_000, 20_000, 20_000, 20_000]),
    ],
  )
  text = report_on(site)
  expect section(text, "LOSSES")[1..] == [
    "1 South 50,000 3,000 47,000 700.00",
    "Before digging in South, check meter b."
      + " It didn't move from 2026-12-02 08:00 to 2026-12-03 08:00.",
    "Before digging in South, check meter c."
      + " It didn't move from 2026-12-04 08:00 to 2026-12-06 08:00.",
  ]
  expect section(text, "WARNINGS") == []
}

test "a joined area gets its cautions too, but only for a whole day inside the period" {
  site = load_rows(
    [
      "Borewell,well,14.00,",
      "Sump,zone,,\nSouth,zone,,\nA,building,,\nB,building,,\nDrain,drain,,",
    ],
    [
      "well,Borewell,Sump,2", "south,Sump,South,2", "a,Sump,A,2", "b,South,B,2",
      "overflow,South,Drain,5",
    ],
    [
      daily("well", [0, 20_000, 40_000, 60_000]),
      daily("a", [500, 500]),
      "a,2026-12-03 07:59,500,\na,2026-12-04 08:00,8500,",
      daily("b", [0, 9000, 18_000, 27_000]),
      daily("overflow", [70, 70, 70, 70]),
    ],
  )
  text = report_on(site, from: first_round.plus(24h))
  expect section(text, "LOSSES")[1..] == [
    "1 Sump + South 14,000 1,320 12,680 196.00",
    "Before digging in Sump + South, check meter overflow."
      + " It didn't move from 2026-12-02 08:00 to 2026-12-04 08:00.",
  ]
  expect section(text, "WARNINGS") == [
    "Meter south has no readings. Sump and South are balanced as one.",
    "Meter overflow didn't move. If it's stuck, record that it failed.",
  ]
}

test "a meter that sticks on day 20 of 30 doesn't get its zone flagged without a word" {
  site = load_rows(
    ["Borewell,well,14.00,", "South,zone,,", "C,building,,"],
    ["well,Borewell,South,2", "c,South,C,2"],
    [
      daily("well", List.filled_by(31, day => some(40_000 * day))),
      daily("c", List.filled_by(31, day => some(40_000 * min(day, 20)))),
    ],
  )
  text = report_on(site)
  expect section(text, "LOSSES")[1..] == [
    "1 South 400,000 40,000 360,000 5,600.00",
    "Before digging in South, check meter c."
      + " It didn't move from 2026-12-21 08:00 to 2026-12-31 08:00.",
  ]
}

test "a leak keeps its caution when the meter then catches up too fast, or is recorded failed" {
  site = load_rows(
    ["Borewell,well,14.00,", "North,zone,,\nHall,building,,\nSouth,zone,,\nLab,building,,"],
    [
      "well,Borewell,North,2,", "hall,North,Hall,2,2000", "feed,Borewell,South,2,",
      "lab,South,Lab,2,",
    ],
    [
      log("well", 12h, List.filled_by(11, at => some(12_000 * at)), december(1)),
      log("hall", 12h, [0, 12_000, 24_000, 36_000, 36_000, 36_000], december(1)),
      log("hall", 12h, [72_000, 84_000, 96_000, 108_000, 120_000], december(4)),
      log("feed", 12h, List.filled_by(11, at => some(6000 * at)), december(1)),
      log("lab", 12h, [0, 6000, 12_000, 18_000, 18_000, 18_000], december(1)),
      "lab,2026-12-03 09:00,,failed\nlab,2026-12-04 00:00,0,replaced",
      log("lab", 12h, [6000, 12_000, 18_000, 24_000], december(4, "12:00")),
    ],
    has_limits: true,
  )
  expect day_report_on(site) == """
    Water balance by day from 2026-12-01 00:00 to 2026-12-06 00:00

    LEAKS (liters)
    Rank  Zone   From              To                  Loss  Tolerance  Lost at least  Cost of loss (Rs)
       1  North  2026-12-02 00:00  2026-12-03 00:00  12,000        720         11,280             168.00
       2  South  2026-12-02 00:00  2026-12-03 00:00   6,000        360          5,640              84.00
    Before digging in North, check meter hall. It didn't move from 2026-12-02 12:00 to 2026-12-03 12:00.
    Before digging in South, check meter lab. It didn't move from 2026-12-02 12:00 to 2026-12-03 12:00.

    DAYS TO LOOK AT (liters)
    Day from          Zone   Unexplained  Tolerance  Result
    2026-12-02 00:00  North       12,000        720  FLAGGED
    2026-12-02 00:00  South        6,000        360  FLAGGED
    2026-12-03 00:00  North       24,000        480  unchecked
    2026-12-03 00:00  South       12,000        240  unchecked
    2026-12-04 00:00  North       24,000        480  unchecked

    BUILDINGS (liters)
    Building    Used  Days missing  Unpriced  Cost (Rs)
    Hall      60,000             2         0     840.00
    Lab       42,000             1         0     588.00

    WARNINGS
    From 2026-12-03 00:00 to 2026-12-05 00:00: Meter hall rose too fast at 2026-12-04 00:00. The water from North to Hall isn't counted.
    From 2026-12-03 00:00 to 2026-12-04 00:00: Meter lab was reported failed at 2026-12-03 09:00. The water from South to Lab isn't counted.

    """
}

test "the liters on a failed row don't count toward a standstill, unless they have their own row" {
  site = load_rows(
    ["Borewell,well,14.00,", "North,zone,,\nHall,building,,\nSouth,zone,,\nLab,building,,"],
    ["north,Borewell,North,2", "hall,North,Hall,2", "south,Borewell,South,2", "lab,South,Lab,2"],
    [
      log("north", 12h, [0, 12_000, 24_000, 36_000, 48_000], december(1)),
      log("south", 12h, [0, 6000, 12_000, 18_000, 24_000], december(1)),
      log("hall", 12h, [0, 12_000, 12_000], december(1)),
      "hall,2026-12-02 12:00,12000,failed",
      log("lab", 12h, [0, 6000, 6000, 6000], december(1)),
      "lab,2026-12-02 12:00,,failed",
    ],
  )
  expect day_report_on(site) == """
    Water balance by day from 2026-12-01 00:00 to 2026-12-03 00:00

    LEAKS (liters)
    Rank  Zone   From              To                  Loss  Tolerance  Lost at least  Cost of loss (Rs)
       1  North  2026-12-01 00:00  2026-12-02 00:00  12,000        720         11,280             168.00
       2  South  2026-12-01 00:00  2026-12-02 00:00   6,000        360          5,640              84.00
    Before digging in South, check meter lab. It didn't move from 2026-12-01 12:00 to 2026-12-02 12:00.

    DAYS TO LOOK AT (liters)
    Day from          Zone   Unexplained  Tolerance  Result
    2026-12-01 00:00  North       12,000        720  FLAGGED
    2026-12-01 00:00  South        6,000        360  FLAGGED
    2026-12-02 00:00  North       24,000        480  unchecked
    2026-12-02 00:00  South       12,000        240  unchecked

    BUILDINGS (liters)
    Building    Used  Days missing  Unpriced  Cost (Rs)
    Hall      12,000             1         0     168.00
    Lab        6,000             1         0      84.00

    WARNINGS
    From 2026-12-02 00:00 to 2026-12-03 00:00: Meter hall was reported failed at 2026-12-02 12:00. The water from North to Hall isn't counted.
    From 2026-12-02 00:00 to 2026-12-03 00:00: Meter lab was reported failed at 2026-12-02 12:00. The water from South to Lab isn't counted.

    """
}
