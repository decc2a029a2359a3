import ./helpers { daily, day_report_on, first_round, load_rows, steady }

test "a burst that the whole period's tolerance would hide is found and dated" {
  site = load_rows(
    ["Borewell,well,14.00,", "South,zone,,", "C,building,,"],
    ["well,Borewell,South,2", "c,South,C,2"],
    [
      daily("well", [100, 150, 200, 250, 300, 350, 400, 457, 514].map(kl => some(1000 * kl))),
      steady("c", 50_000, 8),
    ],
  )
  expect day_report_on(site) == """
    Water balance by day from 2026-12-01 08:00 to 2026-12-09 08:00

    LEAKS (liters)
    Rank  Zone   From              To                  Loss  Tolerance  Lost at least  Cost of loss (Rs)
       1  South  2026-12-07 08:00  2026-12-09 08:00  14,000      4,280          9,720             196.00

    DAYS TO LOOK AT (liters)
    Day from          Zone   Unexplained  Tolerance  Result
    2026-12-07 08:00  South        7,000      2,140  FLAGGED
    2026-12-08 08:00  South        7,000      2,140  FLAGGED

    BUILDINGS (liters)
    Building     Used  Days missing  Unpriced  Cost (Rs)
    C         400,000             0         0   5,600.00

    """
}

test "a building's failed meter costs only its own days" {
  site = load_rows(
    [
      "Borewell,well,14.00,\nSTP,treatment_plant,22.00,",
      "North,zone,,\nRing,recycled_zone,,\nA,building,,\nB,building,,",
    ],
    ["well,Borewell,North,2", "a,North,A,2", "b,North,B,2", "stp,STP,Ring,2", "flush,Ring,A,2"],
    [
      steady("well", 33_000, 8),
      daily("a", [500_000, 510_000, 520_000, none]),
      "a,2026-12-05 08:00,0,replaced\na,2026-12-06 08:00,10000,\na,2026-12-07 08:00,20000,",
      "a,2026-12-08 08:00,30000,\na,2026-12-09 08:00,40000,",
      steady("b", 20_000, 8),
      steady("stp", 4000, 8),
      steady("flush", 4000, 8),
    ],
  )
  expect day_report_on(site) == """
    Water balance by day from 2026-12-01 08:00 to 2026-12-09 08:00

    LEAKS (liters)
    Rank  Zone   From              To                  Loss  Tolerance  Lost at least  Cost of loss (Rs)
       1  North  2026-12-05 08:00  2026-12-09 08:00  12,000      5,040          6,960             168.00
       2  North  2026-12-01 08:00  2026-12-03 08:00   6,000      2,520          3,480              84.00

    DAYS TO LOOK AT (liters)
    Day from          Zone   Unexplained  Tolerance  Result
    2026-12-01 08:00  North        3,000      1,260  FLAGGED
    2026-12-02 08:00  North        3,000      1,260  FLAGGED
    2026-12-03 08:00  North       13,000      1,060  unchecked
    2026-12-04 08:00  North       13,000      1,060  unchecked
    2026-12-05 08:00  North        3,000      1,260  FLAGGED
    2026-12-06 08:00  North        3,000      1,260  FLAGGED
    2026-12-07 08:00  North        3,000      1,260  FLAGGED
    2026-12-08 08:00  North        3,000      1,260  FLAGGED

    BUILDINGS (liters)
    Building     Used  Days missing  Unpriced  Cost (Rs)
    A          92,000             2         0   1,544.00
    B         160,000             0         0   2,240.00

    WARNINGS
    From 2026-12-03 08:00 to 2026-12-05 08:00: Meter a was reported failed at 2026-12-04 08:00. The water from North to A isn't counted.

    """
}

test "a run ends when zones are joined or parted" {
  site = load_rows(
    ["Borewell,well,14.00,", "Main,zone,,\nNorth,zone,,\nA,building,,\nB,building,,"],
    ["well,Borewell,Main,1", "north,Main,North,1", "a,North,A,1", "b,Main,B,1"],
    [
      steady("well", 35_000, 8),
      daily("north", [700_000, 725_000, 750_000, 77_500, 800_000, 825_000, 850_000, 875_000]),
      steady("a", 20_000, 8),
      steady("b", 10_000, 8),
    ],
  )
  expect day_report_on(site) == """
    Water balance by day from 2026-12-01 08:00 to 2026-12-09 08:00

    LEAKS (liters)
    Rank  Zone          From              To                  Loss  Tolerance  Lost at least  Cost of loss (Rs)
       1  North         2026-12-05 08:00  2026-12-08 08:00  15,000      1,350         13,650             210.00
       2  Main + North  2026-12-02 08:00  2026-12-05 08:00  15,000      1,950         13,050             210.00
       3  North         2026-12-01 08:00  2026-12-02 08:00   5,000        450          4,550              70.00
       4  Main + North  2026-12-08 08:00  2026-12-09 08:00   5,000        650          4,350              70.00

    DAYS TO LOOK AT (liters)
    Day from          Zone          Unexplained  Tolerance  Result
    2026-12-01 08:00  North               5,000        450  FLAGGED
    2026-12-02 08:00  Main + North        5,000        650  FLAGGED
    2026-12-03 08:00  Main + North        5,000        650  FLAGGED
    2026-12-04 08:00  Main + North        5,000        650  FLAGGED
    2026-12-05 08:00  North               5,000        450  FLAGGED
    2026-12-06 08:00  North               5,000        450  FLAGGED
    2026-12-07 08:00  North               5,000        450  FLAGGED
    2026-12-08 08:00  Main + North        5,000        650  FLAGGED

    BUILDINGS (liters)
    Building     Used  Days missing  Unpriced  Cost (Rs)
    A         160,000             0         0   2,240.00
    B          80,000             0         0   1,120.00

    WARNINGS
    From 2026-12-02 08:00 to 2026-12-05 08:00: Meter north ran backward at 2026-12-04 08:00. Main and North are balanced as one.
    From 2026-12-08 08:00 to 2026-12-09 08:00: Meter north wasn't read after 2026-12-08 08:00. Main and North are balanced as one.

    """
}

test "a slow leak is found though no day is flagged, as gauges count only at a run's ends" {
  site = load_rows(
    ["Borewell,well,14.00,", "Sump,zone,,", "A,building,,"],
    ["well,Borewell,Sump,1", "a,Sump,A,1"],
    [
      daily("well", [0, 10_900]),
      "well,2026-12-04 08:00,32700,\nwell,2026-12-05 08:00,43600,\nwell,2026-12-05 20:00,49050,",
      daily("a", [0, 10_000, 19_000, 30_000, 40_000]),
      "a,2026-12-05 20:00,45000,",
    ],
    tanks: ["UG,Sump,50000,500"],
    levels: [0h, 24h, 48h, 72h, 96h, 108h].map(after => {
      "UG,{first_round.plus(after)},{if after == 48h { 21_000 } else { 20_000 }}"
    }),
  )
  expect day_report_on(site) == """
    Water balance by day from 2026-12-01 08:00 to 2026-12-05 20:00

    LEAKS (liters)
    Rank  Zone  From              To                 Loss  Tolerance  Lost at least  Cost of loss (Rs)
       1  Sump  2026-12-01 08:00  2026-12-05 20:00  4,050      1,941          2,109              56.70

    BUILDINGS (liters)
    Building    Used  Days missing  Unpriced  Cost (Rs)
    A         45,000             0         0     630.00

    """
}

test "leaks that tie are ranked by their starts, and then in the order of the places" {
  site = load_rows(
    ["Borewell,well,14.00,", "West,zone,,\nEast,zone,,\nA,building,,\nB,building,,"],
    ["e,Borewell,East,0", "w,Borewell,West,0", "a,East,A,0", "b,West,B,0"],
    [
      daily("e", [0, 1000, 2500, 3500, 3900, 5400, 6400, 7400, 8400]),
      steady("a", 1000, 8),
      daily("w", [0, 1000, 1500, 1500, 1900, 4400, 4400, 4400, 4400]),
      daily("b", [0, 1000, 1000, 1000, 2000, 4000, 4000, 4000, 4000]),
    ].map(rows => rows.replace("08:00", "00:00")),
  )
  expect day_report_on(site) == """
    Water balance by day from 2026-12-01 00:00 to 2026-12-09 00:00

    LEAKS (liters)
    Rank  Zone  From              To                Loss  Tolerance  Lost at least  Cost of loss (Rs)
       1  West  2026-12-02 00:00  2026-12-03 00:00   500          0            500               7.00
       2  East  2026-12-02 00:00  2026-12-03 00:00   500          0            500               7.00
       3  West  2026-12-05 00:00  2026-12-06 00:00   500          0            500               7.00
       4  East  2026-12-05 00:00  2026-12-06 00:00   500          0            500               7.00
    Before digging in West, check meter b. It didn't move from 2026-12-02 00:00 to 2026-12-04 00:00.

    DAYS TO LOOK AT (liters)
    Day from          Zone  Unexplained  Tolerance  Result
    2026-12-02 00:00  West          500          0  FLAGGED
    2026-12-02 00:00  East          500          0  FLAGGED
    2026-12-04 00:00  West         -600          0  surplus: check meters and slips
    2026-12-04 00:00  East         -600          0  surplus: check meters and slips
    2026-12-05 00:00  West          500          0  FLAGGED
    2026-12-05 00:00  East          500          0  FLAGGED

    BUILDINGS (liters)
    Building   Used  Days missing  Unpriced  Cost (Rs)
    A         8,000             0         0     112.00
    B         4,000             0         0      56.00

    WARNINGS
    Meter w didn't move from 2026-12-06 00:00 to 2026-12-09 00:00. If it's stuck, record that it failed.

    """
}
