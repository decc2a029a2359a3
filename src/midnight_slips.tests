// Checks both reports on campuses whose slips have a date alone, and so are timed at midnight.
import ./campus { Campus }
import ./helpers { daily, day_report_on, december, load_rows, log, report_on, section, steady }
import ./local_time { LocalTime }
import ./night { Hours }

const small_hours = Hours.read("00:00-04:00") else panic("those are hours")

// The sump is sound, and each date's load comes after 04:00.
fn sump_filled_by_day() -> Campus {
  load_rows(
    ["Tankers,tanker,,1", "Sump,zone,,", "Hall,building,,"],
    ["hall,Sump,Hall,2"],
    [log("hall", 4h, [0, 400], december(1)), log("hall", 4h, [12_000, 12_400], december(2))],
    [1, 2].map(day => "{day},2026-12-0{day},Tankers,Sump,12000,1500.00"),
    tanks: ["UG,Sump,50000,100"],
    levels: [1, 2].map(day => "UG,2026-12-0{day} 00:00,20000\nUG,2026-12-0{day} 04:00,19600"),
  )
}

test "a load that came after the period's end gets a caution, and isn't taken for night flow" {
  expect report_on(sump_filled_by_day(), quiet: small_hours) == """
    Water balance from 2026-12-01 00:00 to 2026-12-02 04:00

    LOSSES BEYOND METER ERROR (liters)
    Rank  Zone    Loss  Tolerance  Lost at least  Cost of loss (Rs)
       1  Sump  12,000        688         11,312           1,500.00
    Before digging in Sump, check the times of its slips.

    ZONES (liters)
    Zone  Inflow  Outflow  Storage change  Unexplained  Tolerance  Result
    Sump  24,000   12,400            -400       12,000        688  FLAGGED

    OVERNIGHT BASELINE, 00:00-04:00 (liters an hour)
    Zone or building  Flow  Tolerance  Nights
    Sump                 -          -       0
    Hall               100          2       2

    CAMPUS (liters)
    New supply           24,000
      from wells              0
      from tankers       24,000
    Recycled                  0
    Inflow               24,000
      used by buildings  12,400
      drained                 0
      storage change       -400
      unexplained        12,000
    Reuse share            0.0%

    BUILDINGS (liters)
    Building    Used   Fresh  Recycled  Reuse share  Cost (Rs)
    Hall      12,400  12,400         0         0.0%   1,550.00

    COST (Rs)
    Fresh water                           3,000.00  125.00 per kL
    Recycled water                            0.00  none measured
    Total                                 3,000.00
      charged to buildings                1,550.00
      lost, drained, stored or unmetered  1,450.00

    """
}

test "it gets that caution by day too, though the days start at midnight" {
  expect day_report_on(sump_filled_by_day()) == """
    Water balance by day from 2026-12-01 00:00 to 2026-12-02 04:00

    LEAKS (liters)
    Rank  Zone  From              To                  Loss  Tolerance  Lost at least  Cost of loss (Rs)
       1  Sump  2026-12-02 00:00  2026-12-02 04:00  12,000        328         11,672           1,500.00
    Before digging in Sump, check the times of its slips.

    DAYS TO LOOK AT (liters)
    Day from          Zone  Unexplained  Tolerance  Result
    2026-12-02 00:00  Sump       12,000        328  FLAGGED

    BUILDINGS (liters)
    Building    Used  Days missing  Unpriced  Cost (Rs)
    Hall      12,400             0         0   1,550.00

    """
}

test "slips' cautions come by rank, after the meters' and before the count of unchecked zones" {
  site = load_rows(
    ["Tankers,tanker,,0", "East,zone,,\nWest,zone,,\nNorth,zone,,\nHall,building,,"],
    ["east,East,Hall,0", "west,West,Hall,0", "north,North,Hall,0"],
    [daily("east", [0, 0]), daily("west", [0, 1000])],
    [("East", 2000), ("West", 9000), ("North", 9000)].map(((zone, liters)) => {
      "{zone},2026-12-02,Tankers,{zone},{liters},0"
    }),
  )
  expect section(report_on(site), "LOSSES")[3..] == [
    "Before digging in East, check meter east."
      + " It didn't move from 2026-12-01 08:00 to 2026-12-02 08:00.",
    "Before digging in West, check the times of its slips.",
    "Before digging in East, check the times of its slips.",
    "1 zone couldn't be checked. See the warnings.",
  ]
}

// The sump loses water before and after a day on which it's unchecked, and its meters are read at
// midnight as well as at 08:00.
fn cautions_with_slip(
  time: Str,
  to: Str,
  from: LocalTime? = none,
  until: LocalTime? = none,
) -> List<Text> {
  site = load_rows(
    ["Borewell,well,14.00,", "Varthur,tanker,,3", "Sump\u{1b},zone,,", "A,building,,"],
    ["well,Borewell,Sump\u{1b},2", "a,Sump\u{1b},A,2"],
    [
      log("well", 8h, List.filled_by(13, at => some(2000 * at))),
      log("a", 8h, List.filled_by(13, at => some(1000 * at))),
      "a,2026-12-03 12:00,6500,replaced",
    ],
    ["1,{time},Varthur,{to},6000,900.00"],
  )
  lines = section(day_report_on(site, from, until), "LEAKS")
  expect lines[1].starts_with("1 Sump") and lines[2].starts_with("2 Sump")
  lines[3..]
}

test "an area with two leaks gets one caution for a slip at midnight, even outside them" {
  expect cautions_with_slip(each("2026-12-02", "2026-12-02 00:00", "2026-12-04"), "Sump\u{1b}")
    == ["Before digging in Sump\u{fffd}, check the times of its slips."]
}

test "a slip needs no caution if it's timed or elsewhere" {
  expect cautions_with_slip("2026-12-02 00:01", "Sump\u{1b}") == []
  expect cautions_with_slip(each("2026-12-01", "2026-12-06"), "Sump\u{1b}") == []
  expect cautions_with_slip("2026-12-02", "A") == []
}

test "nor does it if the period both starts and ends at midnight" {
  expect cautions_with_slip("2026-12-03", "Sump\u{1b}", december(2), december(5)) == []
  expect cautions_with_slip("2026-12-03", "Sump\u{1b}", from: december(2)).size == 1
  expect cautions_with_slip("2026-12-03", "Sump\u{1b}", until: december(5)).size == 1
}

test "a slip with only a date shows as a leak, and a hidden blend leaves water unpriced" {
  site = load_rows(
    [
      "Borewell,well,14.00,\nVarthur,tanker,,3\nSTP,treatment_plant,22.00,",
      "Sump,zone,,\nRing,recycled_zone,,\nA,building,,\nB,building,,\nNursery,building,,",
    ],
    [
      "well,Borewell,Sump,1", "top-up,Sump,Ring,1", "stp,STP,Ring,1", "a,Sump,A,1",
      "flush,Ring,A,1", "b,Sump,B,1", "hose,Ring,Nursery,1",
    ],
    [
      daily("well", [0, 21_000, 30_000, 51_000, 72_000]),
      steady("top-up", 1000, 3),
      daily("stp", [0, 3000, 6000, 9000, 12_500]),
      steady("a", 12_000, 4),
      steady("flush", 4000, 4),
      steady("b", 8000, 4),
      daily("hose", [0, 0, 0, 0, 500]),
    ],
    ["1,2026-12-02,Varthur,Sump,12000,1500.00"],
  )
  expect day_report_on(site) == """
    Water balance by day from 2026-12-01 08:00 to 2026-12-05 08:00

    LEAKS (liters)
    Rank  Zone  From              To                  Loss  Tolerance  Lost at least  Cost of loss (Rs)
       1  Sump  2026-12-01 08:00  2026-12-02 08:00  12,000        780         11,220             652.36
    Before digging in Sump, check the times of its slips.

    DAYS TO LOOK AT (liters)
    Day from          Zone  Unexplained  Tolerance  Result
    2026-12-01 08:00  Sump       12,000        780  FLAGGED
    2026-12-02 08:00  Sump      -12,000        300  surplus: check meters and slips

    BUILDINGS (liters)
    Building    Used  Days missing  Unpriced  Cost (Rs)
    A         64,000             0    16,000   1,568.57
    B         32,000             0         0     955.43
    Nursery      500             0       500          -

    WARNINGS
    From 2026-12-04 08:00 to 2026-12-05 08:00: Meter top-up wasn't read after 2026-12-04 08:00. Sump and Ring are balanced as one.
    A meter into the recycled zones failed, so it's unknown how much of their water is fresh.

    """
}

// Counts the nights of the sump's baseline and of the hall's, out of two.
fn nights_with_slip(time: Str, to: Str, quiet: Str) -> List<Text> {
  dials = List.filled_by(61, at => some(100 * at))
  site = load_rows(
    ["Borewell,well,14.00,", "Tankers,tanker,,1", "Sump,zone,,", "Hall,building,,"],
    ["well,Borewell,Sump,2", "hall,Sump,Hall,2"],
    ["well", "hall"].map(name => log(name, 1h, dials, december(1))),
    ["1,{time},Tankers,{to},6000,900.00"],
  )
  hours = Hours.read(quiet) else panic("those are hours")
  text = report_on(site, december(1, "12:00"), december(3, "12:00"), hours)
  section(text, "OVERNIGHT")[1..].map(row => "{row.cut_last(' ').1 else ""}")
}

test "a slip at midnight costs only the night that it's in, and only the place that it's for" {
  quiet = each("00:00-04:00", "23:00-01:00")
  expect nights_with_slip("2026-12-02", "Sump", quiet) == ["1", "2"]
  expect nights_with_slip("2026-12-02", "Hall", quiet) == ["2", "1"]
  expect nights_with_slip("2026-12-02 00:01", "Sump", quiet) == ["2", "2"]
  expect nights_with_slip("2026-12-02", "Sump", each("22:00-00:00", "02:00-04:00")) == ["2", "2"]
}
