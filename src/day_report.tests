import ./helpers { daily, day_report_on, december, first_round, load_rows, log, section }
import ./local_time { LocalTime }

// The sump loses water before and after a day on which it's unchecked, and its meters are read at
// midnight as well as at 08:00.
fn cautions_with_slip(
  time: Str,
  to: Str,
  from: LocalTime? = none,
  until: LocalTime? = none,
) -> List<Text> {
  site = load_rows(
    ["Borewell,well,14.00,", "Varthur,tanker,,3", "Sump\u{1b},zone,,", "A,building,,"],
    ["well,Borewell,Sump\u{1b},2", "a,Sump\u{1b},A,2"],
    [
      log("well", 8h, List.filled_by(13, at => some(2000 * at))),
      log("a", 8h, List.filled_by(13, at => some(1000 * at))),
      "a,2026-12-03 12:00,6500,replaced",
    ],
    ["1,{time},Varthur,{to},6000,900.00"],
  )
  lines = section(day_report_on(site, from, until), "LEAKS")
  expect lines[1].starts_with("1 Sump") and lines[2].starts_with("2 Sump")
  lines[3..]
}

test "an area with two leaks gets one caution for a slip at midnight, even outside them" {
  expect cautions_with_slip(each("2026-12-02", "2026-12-02 00:00", "2026-12-04"), "Sump\u{1b}")
    == ["Before digging in Sump\u{fffd}, check the times of its slips."]
}

test "a slip needs no caution if it's timed or elsewhere" {
  expect cautions_with_slip("2026-12-02 00:01", "Sump\u{1b}") == []
  expect cautions_with_slip(each("2026-12-01", "2026-12-06"), "Sump\u{1b}") == []
  expect cautions_with_slip("2026-12-02", "A") == []
}

test "nor does it if the period both starts and ends at midnight" {
  expect cautions_with_slip("2026-12-03", "Sump\u{1b}", december(2), december(5)) == []
  expect cautions_with_slip("2026-12-03", "Sump\u{1b}", from: december(2)).size == 1
  expect cautions_with_slip("2026-12-03", "Sump\u{1b}", until: december(5)).size == 1
}

// A meter that's read daily from zero, and rises by the same amount each day.
fn steady(name: Str, liters: Int, day_count: Int) -> Text {
  daily(name, List.filled_by(day_count + 1, day => some(liters * day)))
}

test "a burst that the whole period's tolerance would hide is found and dated" {
  site = load_rows(
    ["Borewell,well,14.00,", "South,zone,,", "C,building,,"],
    ["well,Borewell,South,2", "c,South,C,2"],
    [
      daily("well", [100, 150, 200, 250, 300, 350, 400, 457, 514].map(kl => some(1000 * kl))),
      steady("c", 50_000, 8),
    ],
  )
  expect day_report_on(site) == """
    Water balance by day from 2026-12-01 08:00 to 2026-12-09 08:00

    LEAKS (liters)
    Rank  Zone   From              To                  Loss  Tolerance  Lost at least  Cost of loss (Rs)
       1  South  2026-12-07 08:00  2026-12-09 08:00  14,000      4,280          9,720             196.00

    DAYS TO LOOK AT (liters)
    Day from          Zone   Unexplained  Tolerance  Result
    2026-12-07 08:00  South        7,000      2,140  FLAGGED
    2026-12-08 08:00  South        7,000      2,140  FLAGGED

    BUILDINGS (liters)
    Building     Used  Days missing  Unpriced  Cost (Rs)
    C         400,000             0         0   5,600.00

    """
}

test "a building's failed meter costs only its own days" {
  site = load_rows(
    [
      "Borewell,well,14.00,\nSTP,treatment_plant,22.00,",
      "North,zone,,\nRing,recycled_zone,,\nA,building,,\nB,building,,",
    ],
    ["well,Borewell,North,2", "a,North,A,2", "b,North,B,2", "stp,STP,Ring,2", "flush,Ring,A,2"],
    [
      steady("well", 33_000, 8),
      daily("a", [500_000, 510_000, 520_000, none]),
      "a,2026-12-05 08:00,0,replaced\na,2026-12-06 08:00,10000,\na,2026-12-07 08:00,20000,",
      "a,2026-12-08 08:00,30000,\na,2026-12-09 08:00,40000,",
      steady("b", 20_000, 8),
      steady("stp", 4000, 8),
      steady("flush", 4000, 8),
    ],
  )
  expect day_report_on(site) == """
    Water balance by day from 2026-12-01 08:00 to 2026-12-09 08:00

    LEAKS (liters)
    Rank  Zone   From              To                  Loss  Tolerance  Lost at least  Cost of loss (Rs)
       1  North  2026-12-05 08:00  2026-12-09 08:00  12,000      5,040          6,960             168.00
       2  North  2026-12-01 08:00  2026-12-03 08:00   6,000      2,520          3,480              84.00

    DAYS TO LOOK AT (liters)
    Day from          Zone   Unexplained  Tolerance  Result
    2026-12-01 08:00  North        3,000      1,260  FLAGGED
    2026-12-02 08:00  North        3,000      1,260  FLAGGED
    2026-12-03 08:00  North       13,000      1,060  unchecked
    2026-12-04 08:00  North       13,000      1,060  unchecked
    2026-12-05 08:00  North        3,000      1,260  FLAGGED
    2026-12-06 08:00  North        3,000      1,260  FLAGGED
    2026-12-07 08:00  North        3,000      1,260  FLAGGED
    2026-12-08 08:00  North        3,000      1,260  FLAGGED

    BUILDINGS (liters)
    Building     Used  Days missing  Unpriced  Cost (Rs)
    A          92,000             2         0   1,544.00
    B         160,000             0         0   2,240.00

    WARNINGS
    From 2026-12-03 08:00 to 2026-12-05 08:00: Meter a was reported failed at 2026-12-04 08:00. The water from North to A isn't counted.

    """
}

test "a run ends when zones are joined or parted" {
  site = load_rows(
    ["Borewell,well,14.00,", "Main,zone,,\nNorth,zone,,\nA,building,,\nB,building,,"],
    ["well,Borewell,Main,1", "north,Main,North,1", "a,North,A,1", "b,Main,B,1"],
    [
      steady("well", 35_000, 8),
      daily("north", [700_000, 725_000, 750_000, 77_500, 800_000, 825_000, 850_000, 875_000]),
      steady("a", 20_000, 8),
      steady("b", 10_000, 8),
    ],
  )
  expect day_report_on(site) == """
    Water balance by day from 2026-12-01 08:00 to 2026-12-09 08:00

    LEAKS (liters)
    Rank  Zone          From              To                  Loss  Tolerance  Lost at least  Cost of loss (Rs)
       1  North         2026-12-05 08:00  2026-12-08 08:00  15,000      1,350         13,650             210.00
       2  Main + North  2026-12-02 08:00  2026-12-05 08:00  15,000      1,950         13,050             210.00
       3  North         2026-12-01 08:00  2026-12-02 08:00   5,000        450          4,550              70.00
       4  Main + North  2026-12-08 08:00  2026-12-09 08:00   5,000        650          4,350              70.00

    DAYS TO LOOK AT (liters)
    Day from          Zone          Unexplained  Tolerance  Result
    2026-12-01 08:00  North               5,000        450  FLAGGED
    2026-12-02 08:00  Main + North        5,000        650  FLAGGED
    2026-12-03 08:00  Main + North        5,000        650  FLAGGED
    2026-12-04 08:00  Main + North        5,000        650  FLAGGED
    2026-12-05 08:00  North               5,000        450  FLAGGED
    2026-12-06 08:00  North               5,000        450  FLAGGED
    2026-12-07 08:00  North               5,000        450  FLAGGED
    2026-12-08 08:00  Main + North        5,000        650  FLAGGED

    BUILDINGS (liters)
    Building     Used  Days missing  Unpriced  Cost (Rs)
    A         160,000             0         0   2,240.00
    B          80,000             0         0   1,120.00

    WARNINGS
    From 2026-12-02 08:00 to 2026-12-05 08:00: Meter north ran backward at 2026-12-04 08:00. Main and North are balanced as one.
    From 2026-12-08 08:00 to 2026-12-09 08:00: Meter north wasn't read after 2026-12-08 08:00. Main and North are balanced as one.

    """
}

test "a well's failed meter leaves only its own part of the period unpriced" {
  site = load_rows(
    ["Borewell,well,14.00,", "Varthur,tanker,,3", "Sump,zone,,\nA,building,,\nB,building,,"],
    ["well,Borewell,Sump,2", "a,Sump,A,2", "b,Sump,B,2"],
    [
      daily("well", [0, 18_000, 36_000, none, 18_000, 36_000, 54_000]),
      "well,2026-12-04 08:00,0,replaced",
      steady("a", 20_000, 6),
      steady("b", 10_000, 6),
    ],
    [1, 2, 3, 4, 5, 6].map(day => {
      "{day},2026-12-0{day} 12:00,Varthur,Sump,12000,{if day <= 3 { 1500 } else { 1800 }}.00"
    }),
  )
  expect day_report_on(site) == """
    Water balance by day from 2026-12-01 08:00 to 2026-12-07 08:00

    LEAKS (liters)
    None found.

    DAYS TO LOOK AT (liters)
    Day from          Zone  Unexplained  Tolerance  Result
    2026-12-03 08:00  Sump      -18,000        960  unchecked

    BUILDINGS (liters)
    Building     Used  Days missing  Unpriced  Cost (Rs)
    A         120,000             0    20,000   6,440.00
    B          60,000             0    10,000   3,220.00

    WARNINGS
    From 2026-12-03 08:00 to 2026-12-04 08:00: Meter well was reported failed at 2026-12-04 08:00. The water from Borewell to Sump isn't counted.

    """
}

test "a slow leak is found though no day is flagged, as gauges count only at a run's ends" {
  site = load_rows(
    ["Borewell,well,14.00,", "Sump,zone,,", "A,building,,"],
    ["well,Borewell,Sump,1", "a,Sump,A,1"],
    [
      daily("well", [0, 10_900]),
      "well,2026-12-04 08:00,32700,\nwell,2026-12-05 08:00,43600,\nwell,2026-12-05 20:00,49050,",
      daily("a", [0, 10_000, 19_000, 30_000, 40_000]),
      "a,2026-12-05 20:00,45000,",
    ],
    tanks: ["UG,Sump,50000,500"],
    levels: [0h, 24h, 48h, 72h, 96h, 108h].map(after => {
      "UG,{first_round.plus(after)},{if after == 48h { 21_000 } else { 20_000 }}"
    }),
  )
  expect day_report_on(site) == """
    Water balance by day from 2026-12-01 08:00 to 2026-12-05 20:00

    LEAKS (liters)
    Rank  Zone  From              To                 Loss  Tolerance  Lost at least  Cost of loss (Rs)
       1  Sump  2026-12-01 08:00  2026-12-05 20:00  4,050      1,941          2,109              56.70

    BUILDINGS (liters)
    Building    Used  Days missing  Unpriced  Cost (Rs)
    A         45,000             0         0     630.00

    """
}

test "leaks that tie are ranked by their starts, and then in the order of the places" {
  site = load_rows(
    ["Borewell,well,14.00,", "West,zone,,\nEast,zone,,\nA,building,,\nB,building,,"],
    ["e,Borewell,East,0", "w,Borewell,West,0", "a,East,A,0", "b,West,B,0"],
    [
      daily("e", [0, 1000, 2500, 3500, 3900, 5400, 6400, 7400, 8400]),
      steady("a", 1000, 8),
      daily("w", [0, 1000, 1500, 1500, 1900, 4400, 4400, 4400, 4400]),
      daily("b", [0, 1000, 1000, 1000, 2000, 4000, 4000, 4000, 4000]),
    ].map(rows => rows.replace("08:00", "00:00")),
  )
  expect day_report_on(site) == """
    Water balance by day from 2026-12-01 00:00 to 2026-12-09 00:00

    LEAKS (liters)
    Rank  Zone  From              To                Loss  Tolerance  Lost at least  Cost of loss (Rs)
       1  West  2026-12-02 00:00  2026-12-03 00:00   500          0            500               7.00
       2  East  2026-12-02 00:00  2026-12-03 00:00   500          0            500               7.00
       3  West  2026-12-05 00:00  2026-12-06 00:00   500          0            500               7.00
       4  East  2026-12-05 00:00  2026-12-06 00:00   500          0            500               7.00
    Before digging in West, check meter b. It didn't move from 2026-12-02 00:00 to 2026-12-04 00:00.

    DAYS TO LOOK AT (liters)
    Day from          Zone  Unexplained  Tolerance  Result
    2026-12-02 00:00  West          500          0  FLAGGED
    2026-12-02 00:00  East          500          0  FLAGGED
    2026-12-04 00:00  West         -600          0  surplus: check meters and slips
    2026-12-04 00:00  East         -600          0  surplus: check meters and slips
    2026-12-05 00:00  West          500          0  FLAGGED
    2026-12-05 00:00  East          500          0  FLAGGED

    BUILDINGS (liters)
    Building   Used  Days missing  Unpriced  Cost (Rs)
    A         8,000             0         0     112.00
    B         4,000             0         0      56.00

    WARNINGS
    Meter w didn't move from 2026-12-06 00:00 to 2026-12-09 00:00. If it's stuck, record that it failed.

    """
}

test "a slip with only a date shows as a leak, and a hidden blend leaves water unpriced" {
  site = load_rows(
    [
      "Borewell,well,14.00,\nVarthur,tanker,,3\nSTP,treatment_plant,22.00,",
      "Sump,zone,,\nRing,recycled_zone,,\nA,building,,\nB,building,,\nNursery,building,,",
    ],
    [
      "well,Borewell,Sump,1", "top-up,Sump,Ring,1", "stp,STP,Ring,1", "a,Sump,A,1",
      "flush,Ring,A,1", "b,Sump,B,1", "hose,Ring,Nursery,1",
    ],
    [
      daily("well", [0, 21_000, 30_000, 51_000, 72_000]),
      steady("top-up", 1000, 3),
      daily("stp", [0, 3000, 6000, 9000, 12_500]),
      steady("a", 12_000, 4),
      steady("flush", 4000, 4),
      steady("b", 8000, 4),
      daily("hose", [0, 0, 0, 0, 500]),
    ],
    ["1,2026-12-02,Varthur,Sump,12000,1500.00"],
  )
  expect day_report_on(site) == """
    Water balance by day from 2026-12-01 08:00 to 2026-12-05 08:00

    LEAKS (liters)
    Rank  Zone  From              To                  Loss  Tolerance  Lost at least  Cost of loss (Rs)
       1  Sump  2026-12-01 08:00  2026-12-02 08:00  12,000        780         11,220             652.36
    Before digging in Sump, check the times of its slips.

    DAYS TO LOOK AT (liters)
    Day from          Zone  Unexplained  Tolerance  Result
    2026-12-01 08:00  Sump       12,000        780  FLAGGED
    2026-12-02 08:00  Sump      -12,000        300  surplus: check meters and slips

    BUILDINGS (liters)
    Building    Used  Days missing  Unpriced  Cost (Rs)
    A         64,000             0    16,000   1,568.57
    B         32,000             0         0     955.43
    Nursery      500             0       500          -

    WARNINGS
    From 2026-12-04 08:00 to 2026-12-05 08:00: Meter top-up wasn't read after 2026-12-04 08:00. Sump and Ring are balanced as one.
    A meter into the recycled zones failed, so it's unknown how much of their water is fresh.

    """
}
