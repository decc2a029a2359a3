// Checks both reports on campuses whose dials jump, or whose loggers drop out and show one false
// number for a while.
import ./campus { Campus }
import ./helpers { daily, day_report_on, december, first_round, load_rows, log, report_on, section }

test "a dial may rise by exactly its limit, and not by a liter more" {
  site = load_rows(
    ["Borewell,well,14.00,", "North,zone,,", "A,building,,", "B,building,,"],
    ["well,Borewell,North,2,1000", "a,North,A,2,1000", "b,North,B,2,"],
    [
      daily("well", [0, 24_000, 48_000]),
      daily("a", [10_000, 22_000, 46_001]),
      daily("b", [0, 12_000, 24_000]),
    ],
    has_limits: true,
  )
  text = report_on(site)
  expect section(text, "ZONES")[1..] == ["North 48,000 24,000 0 24,000 1,440 unchecked"]
  expect section(text, "BUILDINGS")[1..]
    == ["A (incomplete) 0 0 0 - 0.00", "B 24,000 24,000 0 0.0% 336.00"]
  expect section(text, "WARNINGS")
    == ["Meter a rose too fast at 2026-12-03 08:00. The water from North to A isn't counted."]
}

test "a logger's jump back from zero isn't water, and nor is the step before a jump" {
  steady: List<Int?> = [0, 1000, 2000, 3000, 4000, 5000]
  site = load_rows(
    ["Borewell,well,14.00,", "Sump,zone,,\nNorth,zone,,\nSouth,zone,,\nA,building,,\nB,building,,"],
    [
      "well,Borewell,Sump,2,5000",
      "north,Sump,North,2,5000",
      "south,Sump,South,2,5000",
      "a,North,A,2,5000",
      "b,South,B,2,5000",
    ],
    [
      log("well", 1h, [0, 2000, 4000, 6000, 8000, 10_000]),
      log("north", 1h, [5_000_000, 0, 0, 5_003_000, 5_004_000, 5_005_000]),
      log("south", 1h, [0, 1000, 2000, 3000, 4000, 50_000]),
      log("a", 1h, steady),
      log("b", 1h, steady),
    ],
    has_limits: true,
  )
  text = report_on(site, from: first_round.plus(2h), to: first_round.plus(4h))
  expect section(text, "LOSSES") == ["None found."]
  expect section(text, "ZONES")[1..]
    == ["Sump + North + South 4,000 4,000 0 0 160 within tolerance"]
  expect section(text, "WARNINGS") == [
    "Meter north rose too fast at 2026-12-01 11:00. Sump and North are balanced as one.",
    "Meter south rose too fast at 2026-12-01 13:00. Sump and South are balanced as one.",
  ]
}

// The hall's dial shows 0 from 22:00 to 02:00, and has no limit.
fn dropout_over_midnight() -> Campus {
  load_rows(
    ["Borewell,well,14.00,", "North,zone,,", "Hall,building,,"],
    ["well,Borewell,North,2", "hall,North,Hall,2"],
    [
      log("well", 24h, [0, 24_000, 48_000, 72_000, 96_000, 120_000], december(1)),
      log("hall", 24h, [5_000_000, 5_024_000, 5_048_000], december(1)),
      log("hall", 1h, [5_068_000, 5_069_000, 0, 0, 0, 0, 0, 5_075_000], december(3, "20:00")),
      log("hall", 24h, [5_096_000, 5_120_000], december(5)),
    ],
  )
}

test "a dropout over midnight doesn't bill a building for its whole dial" {
  expect day_report_on(dropout_over_midnight()) == """
    Water balance by day from 2026-12-01 00:00 to 2026-12-06 00:00

    LEAKS (liters)
    None found.

    DAYS TO LOOK AT (liters)
    Day from          Zone   Unexplained  Tolerance  Result
    2026-12-03 00:00  North       24,000        480  unchecked
    2026-12-04 00:00  North       24,000        480  unchecked

    BUILDINGS (liters)
    Building    Used  Days missing  Unpriced  Cost (Rs)
    Hall      72,000             2         0   1,008.00

    WARNINGS
    From 2026-12-03 00:00 to 2026-12-05 00:00: Meter hall ran backward at 2026-12-03 22:00. The water from North to Hall isn't counted.

    """
}

test "nor does a period that starts during the dropout" {
  expect report_on(dropout_over_midnight(), from: december(4)) == """
    Water balance from 2026-12-04 00:00 to 2026-12-06 00:00

    LOSSES BEYOND METER ERROR (liters)
    None found.
    1 zone couldn't be checked. See the warnings.

    ZONES (liters)
    Zone   Inflow  Outflow  Storage change  Unexplained  Tolerance  Result
    North  48,000        0               0       48,000        960  unchecked

    OVERNIGHT BASELINE, 02:00-04:00 (liters an hour)
    Zone or building  Flow  Tolerance  Nights
    North                -          -       0
    Hall                 -          -       0

    CAMPUS (liters)
    New supply           48,000
      from wells         48,000
      from tankers            0
    Recycled                  0
    Inflow               48,000
      used by buildings       0
      drained                 0
      storage change          0
      unexplained        48,000
    Reuse share               -
    These figures and those below leave out the water of a failed meter. See the warnings.

    BUILDINGS (liters)
    Building           Used  Fresh  Recycled  Reuse share  Cost (Rs)
    Hall (incomplete)     0      0         0            -       0.00

    COST (Rs)
    Fresh water                           672.00   14.00 per kL
    Recycled water                          0.00  none measured
    Total                                 672.00
      charged to buildings                  0.00
      lost, drained, stored or unmetered  672.00

    WARNINGS
    Meter hall ran backward at 2026-12-03 22:00. The water from North to Hall isn't counted.

    """
}

// The meter is read every 12 hours, and shows `wrong` for four days.
fn with_dropout(name: Str, first: Int, rise: Int, wrong: Int) -> Text {
  dials = List.filled_by(19, at => some(if 5 <= at <= 13 { wrong } else { first + rise * at }))
  log(name, 12h, dials, december(1))
}

test "a long dropout, low or high, doesn't get a sound zone flagged" {
  site = load_rows(
    ["Borewell,well,14.00,", "North,zone,,", "Hall,building,,", "Lab,building,,"],
    ["well,Borewell,North,2,", "hall,North,Hall,2,2000", "lab,North,Lab,2,2000"],
    [
      log("well", 12h, List.filled_by(19, at => some(18_000 * at)), december(1)),
      with_dropout("hall", 5_000_000, 12_000, wrong: 0),
      with_dropout("lab", 0, 6000, wrong: 9_999_999),
    ],
    has_limits: true,
  )
  expect day_report_on(site) == """
    Water balance by day from 2026-12-01 00:00 to 2026-12-10 00:00

    LEAKS (liters)
    None found.

    DAYS TO LOOK AT (liters)
    Day from          Zone   Unexplained  Tolerance  Result
    2026-12-02 00:00  North       36,000        720  unchecked
    2026-12-03 00:00  North       36,000        720  unchecked
    2026-12-04 00:00  North       36,000        720  unchecked
    2026-12-05 00:00  North       36,000        720  unchecked
    2026-12-06 00:00  North       36,000        720  unchecked
    2026-12-07 00:00  North       36,000        720  unchecked
    2026-12-08 00:00  North       36,000        720  unchecked

    BUILDINGS (liters)
    Building    Used  Days missing  Unpriced  Cost (Rs)
    Hall      48,000             7         0     672.00
    Lab       24,000             7         0     336.00

    WARNINGS
    From 2026-12-02 00:00 to 2026-12-09 00:00: Meter hall ran backward at 2026-12-03 12:00. The water from North to Hall isn't counted.
    From 2026-12-02 00:00 to 2026-12-09 00:00: Meter lab rose too fast at 2026-12-03 12:00. The water from North to Lab isn't counted.

    """
}
