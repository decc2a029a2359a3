// Checks that both reports name the meters that may be stuck.
import ./helpers { day_report_on, december, load_rows, log, report_on, section }

test "a well's meter that sticks is named, and the figures stay" {
  site = load_rows(
    [
      "Borewell,well,14.00,\nNorth,zone,,\nHall,building,,\nTankers,tanker,,1",
      "Old well,well,14.00,\nSTP,treatment_plant,22.00,\nGarden,building,,",
    ],
    ["well,Borewell,North,2", "hall,North,Hall,2", "old,Old well,North,2", "stp,STP,Garden,2"],
    [
      log("well", 24h, [0, 12_000, 12_000, 12_000], december(1)),
      log("hall", 24h, [0, 24_000, 48_000, 72_000], december(1)),
      log("old", 24h, [700, 700, 700, 700], december(1)),
      log("stp", 24h, [0, 3000], december(1)),
      "stp,2026-12-02 23:00,3000,\nstp,2026-12-04 00:00,6000,",
    ],
    [1, 2, 3].map(day => "{day},2026-12-0{day} 09:00,Tankers,North,12000,1500.00"),
  )
  expect report_on(site) == """
    Water balance from 2026-12-01 00:00 to 2026-12-04 00:00

    LOSSES BEYOND METER ERROR (liters)
    None found.

    ZONES (liters)
    Zone   Inflow  Outflow  Storage change  Unexplained  Tolerance  Result
    North  48,000   72,000               0      -24,000      2,040  surplus: check meters and slips

    OVERNIGHT BASELINE, 02:00-04:00 (liters an hour)
    Zone or building  Flow  Tolerance  Nights
    North                -          -       0
    Hall                 -          -       0
    Garden               -          -       0

    CAMPUS (liters)
    New supply            48,000
      from wells          12,000
      from tankers        36,000
    Recycled               6,000
    Inflow                54,000
      used by buildings   78,000
      drained                  0
      storage change           0
      unexplained        -24,000
    Reuse share             7.7%

    BUILDINGS (liters)
    Building    Used   Fresh  Recycled  Reuse share  Cost (Rs)
    Hall      72,000  72,000         0         0.0%   7,002.00
    Garden     6,000       0     6,000       100.0%     132.00

    COST (Rs)
    Fresh water                            4,668.00  97.25 per kL
    Recycled water                           132.00  22.00 per kL
    Total                                  4,800.00
      charged to buildings                 7,134.00
      lost, drained, stored or unmetered  -2,334.00

    WARNINGS
    Meter well didn't move from 2026-12-02 00:00 to 2026-12-04 00:00. If it's stuck, record that it failed.
    Meter old didn't move. If it's stuck, record that it failed.

    """
}

// The warnings of either report, for December 1 to 6, about a plant's meter that's read daily.
fn plant_warnings(dials: [Int?], from: Str = "00:00") -> List<Text> {
  site = load_rows(
    ["STP,treatment_plant,22.00,", "Ring,recycled_zone,,"],
    ["stp,STP,Ring,2"],
    [log("stp", 24h, dials, december(1))],
  )
  (start, end) = (december(1, from), december(6))
  text = each(report_on(site, start, end), day_report_on(site, start, end))
  section(text, "WARNINGS")
}

fn stood_still(first_day: Int, last_day: Int) -> Text {
  "Meter stp didn't move from {december(first_day)} to {december(last_day)}."
    + " If it's stuck, record that it failed."
}

test "a plant's meter is named for its longest standstill, or the earliest on a tie" {
  expect plant_warnings([0, 0, 5, 5, 5, 9]) == [stood_still(3, 5)]
  expect plant_warnings([0, 5, 5, 7, 7, 9]) == [stood_still(2, 3)]
}

test "only the part of a standstill that was read in the period counts" {
  expect plant_warnings([0, 0, 0, 5, 7, 9], from: "06:00") == [
    stood_still(2, 3),
    "Meter stp wasn't read at both ends of the period, so it's estimated, with a wider tolerance.",
  ]
}

test "a supply meter that failed, or never moved, gets no second warning" {
  expect plant_warnings([5, 5, 5, 5, 5, 5])
    == ["Meter stp didn't move. If it's stuck, record that it failed."]
  expect plant_warnings([0, 5, 5, 5, 9, none]).map(line => line.contains("reported failed"))
    == [true]
}

test "a leak keeps its caution when the meter then catches up too fast, or is recorded failed" {
  site = load_rows(
    ["Borewell,well,14.00,", "North,zone,,\nHall,building,,\nSouth,zone,,\nLab,building,,"],
    [
      "well,Borewell,North,2,", "hall,North,Hall,2,2000", "feed,Borewell,South,2,",
      "lab,South,Lab,2,",
    ],
    [
      log("well", 12h, List.filled_by(11, at => some(12_000 * at)), december(1)),
      log("hall", 12h, [0, 12_000, 24_000, 36_000, 36_000, 36_000], december(1)),
      log("hall", 12h, [72_000, 84_000, 96_000, 108_000, 120_000], december(4)),
      log("feed", 12h, List.filled_by(11, at => some(6000 * at)), december(1)),
      log("lab", 12h, [0, 6000, 12_000, 18_000, 18_000, 18_000], december(1)),
      "lab,2026-12-03 09:00,,failed\nlab,2026-12-04 00:00,0,replaced",
      log("lab", 12h, [6000, 12_000, 18_000, 24_000], december(4, "12:00")),
    ],
    has_limits: true,
  )
  expect day_report_on(site) == """
    Water balance by day from 2026-12-01 00:00 to 2026-12-06 00:00

    LEAKS (liters)
    Rank  Zone   From              To                  Loss  Tolerance  Lost at least  Cost of loss (Rs)
       1  North  2026-12-02 00:00  2026-12-03 00:00  12,000        720         11,280             168.00
       2  South  2026-12-02 00:00  2026-12-03 00:00   6,000        360          5,640              84.00
    Before digging in North, check meter hall. It didn't move from 2026-12-02 12:00 to 2026-12-03 12:00.
    Before digging in South, check meter lab. It didn't move from 2026-12-02 12:00 to 2026-12-03 12:00.

    DAYS TO LOOK AT (liters)
    Day from          Zone   Unexplained  Tolerance  Result
    2026-12-02 00:00  North       12,000        720  FLAGGED
    2026-12-02 00:00  South        6,000        360  FLAGGED
    2026-12-03 00:00  North       24,000        480  unchecked
    2026-12-03 00:00  South       12,000        240  unchecked
    2026-12-04 00:00  North       24,000        480  unchecked

    BUILDINGS (liters)
    Building    Used  Days missing  Unpriced  Cost (Rs)
    Hall      60,000             2         0     840.00
    Lab       42,000             1         0     588.00

    WARNINGS
    From 2026-12-03 00:00 to 2026-12-05 00:00: Meter hall rose too fast at 2026-12-04 00:00. The water from North to Hall isn't counted.
    From 2026-12-03 00:00 to 2026-12-04 00:00: Meter lab was reported failed at 2026-12-03 09:00. The water from South to Lab isn't counted.

    """
}
