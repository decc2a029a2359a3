import ./helpers {
  add_meter, campus_of, daily, december, hour, load_rows, log, report_on, section, steady,
}
import ./units { Liters }

const well = 0
const plant = 1
const mains = 2
const branch = 3
const flush = 4
const garden = 5
const office = 6
const drain = 7

// Fresh water costs Rs 100 a kiloliter, and recycled water Rs 20.
fn empty_campus() -> Campus {
  var site = campus_of([
    :well,
    :treatment_plant,
    :zone,
    :zone,
    :recycled_zone,
    :recycled_zone,
    :building,
    :drain,
  ])
  site.places[well].price = 100
  site.places[plant].price = 20
  site
}

// Each pipe is its two ends and its liters, which are none if its meter failed.
fn campus_with(pipes: [(Size, Size, Liters?)]) -> Campus {
  var site = empty_campus()
  for (from, to, liters) in pipes { add_meter(edit site, from, to, liters, accuracy: 0) }
  site
}

test "a loss is priced as fresh water if any of its zones is fresh" {
  text = report_on(campus_with([(well, mains, 1000), (plant, flush, 3000), (mains, flush, none)]))
  expect section(text, "LOSSES")[1..] == ["1 place 2 + place 4 4,000 0 4,000 400.00"]
}

test "a loss in recycled zones is priced as their blend" {
  text = report_on(campus_with([(well, flush, 1000), (plant, flush, 3000), (flush, garden, none)]))
  expect section(text, "LOSSES")[1..] == ["1 place 4 + place 5 4,000 0 4,000 160.00"]
}

test "the water of a building that shows no cost isn't passed off as lost" {
  text = report_on(campus_with([(well, mains, 9000), (mains, office, 9000), (flush, office, 1)]))
  expect section(text, "COST")[3..] == [
    "charged to buildings 0.00",
    "lost, drained, stored or unmetered 900.00",
    "That last figure includes the water of each building that shows no cost.",
  ]
}

test "the recycled zones' blend isn't guessed when a meter into them failed" {
  (treated, top_up): (Liters?, Liters?) = each((none, some(1)), (some(1), none))
  text = report_on(campus_with([
    (well, mains, 5000),
    (plant, flush, treated),
    (mains, flush, top_up),
    (flush, office, 3000),
    (flush, garden, 500),
  ]))
  expect section(text, "BUILDINGS")[1..] == ["place 6 3,000 - - - -"]
  expect section(text, "CAMPUS").has("Reuse share -")
  expect section(text, "LOSSES").any(line => line.ends_with("place 5 500 0 500 -"))
  expect section(text, "WARNINGS").has(
    "A meter into the recycled zones failed, so it's unknown how much of their water is fresh."
  )
}

const caution =
  "These figures and those below leave out the water of a failed meter. See the warnings."

test "the campus's figures say so when a failed meter could have changed them" {
  (from, to) = each(
    (well, mains),
    (well, flush),
    (well, office),
    (well, drain),
    (plant, flush),
    (plant, office),
    (plant, drain),
    (mains, flush),
    (mains, office),
    (mains, drain),
    (flush, office),
    (flush, drain),
  )
  expect section(report_on(campus_with([(from, to, none)])), "CAMPUS").has(caution)
  expect not section(report_on(campus_with([(from, to, 1000)])), "CAMPUS").has(caution)
}

test "a meter between zones of one kind doesn't change the campus's figures by failing" {
  (from, to) = each((mains, branch), (flush, garden))
  others: List<(Size, Size, Liters?)> = [
    (well, mains, 5000),
    (plant, flush, 3000),
    (mains, flush, 1000),
    (to, office, 700),
  ]
  heading = each("CAMPUS", "BUILDINGS", "COST")
  expect section(report_on(campus_with(others + [(from, to, none)])), heading)
    == section(report_on(campus_with(others + [(from, to, 900)])), heading)
}

test "only a loss beyond the tolerance is ranked or called flagged" {
  var site = empty_campus()
  for (zone, inflow, outflow) in [(mains, 5100, 4900), (branch, 5000, 6000), (garden, 5101, 4899)] {
    add_meter(edit site, well, zone, Liters(inflow))
    add_meter(edit site, zone, office, Liters(outflow))
  }

  add_meter(edit site, well, flush, 5000)
  add_meter(edit site, flush, office, none)
  text = report_on(site)
  expect section(text, "LOSSES")[1..]
    == ["1 place 5 202 201 1 20.20", "1 zone couldn't be checked. See the warnings."]
  expect section(text, "ZONES")[1..] == [
    "place 5 5,101 4,899 0 202 201 FLAGGED",
    "place 3 5,000 6,000 0 -1,000 220 surplus: check meters and slips",
    "place 4 5,000 0 0 5,000 100 unchecked",
    "place 2 5,100 4,900 0 200 200 within tolerance",
  ]
}

test "each failed or idle meter has a warning, which says what became of its water" {
  text = report_on(campus_with([
    (well, mains, none),
    (mains, branch, none),
    (branch, office, none),
    (plant, flush, 0),
    (flush, office, 1),
  ]))
  failed = "was reported failed at 1970-01-02 00:00"
  expect section(text, "WARNINGS") == [
    "Meter meter 0 {failed}. The water from place 0 to place 2 isn't counted.",
    "Meter meter 1 {failed}. place 2 and place 3 are balanced as one.",
    "Meter meter 2 {failed}. The water from place 3 to place 6 isn't counted.",
    "Meter meter 3 didn't move. If it's stuck, record that it failed.",
  ]
}

test "a meter fails if it's replaced without a final reading of its own, or is first read late" {
  site = load_rows(
    ["Borewell,well,14.00,"]
      + ["North", "South", "East", "West"].map(name => "{name},zone,,")
      + ["A", "B", "C", "D"].map(name => "{name},building,,"),
    [
      "north,Borewell,North,2\nsouth,Borewell,South,2\neast,Borewell,East,2\nwest,Borewell,West,2",
      "a,North,A,2\nb,South,B,2\nc,East,C,2\nd,West,D,2",
    ],
    ["north", "south", "east", "west"].map(name => steady(name, 10_000, 3))
      + ["a", "b", "c"].map(name => "{name},2026-12-02 08:00,900000,replaced")
      + [
        daily("a", [5000, 15_000, 910_000, 920_000]),
        daily("b", [5000]),
        log("b", 24h, [910_000, 920_000], december(3, "08:00")),
        daily("c", [5000, 900_000, 910_000, 920_000]),
        log("d", 24h, [0, 10_000, 20_000], december(2, "08:00")),
      ],
  )
  expect report_on(site) == """
    Water balance from 2026-12-01 08:00 to 2026-12-04 08:00

    LOSSES BEYOND METER ERROR (liters)
    None found.
    3 zones couldn't be checked. See the warnings.

    ZONES (liters)
    Zone   Inflow  Outflow  Storage change  Unexplained  Tolerance  Result
    South  30,000        0               0       30,000        600  unchecked
    East   30,000        0               0       30,000        600  unchecked
    West   30,000        0               0       30,000        600  unchecked
    North  30,000   30,000               0            0      1,200  within tolerance

    OVERNIGHT BASELINE, 02:00-04:00 (liters an hour)
    Zone or building  Flow  Tolerance  Nights
    South                -          -       0
    East                 -          -       0
    West                 -          -       0
    North                -          -       0
    A                    -          -       0
    B                    -          -       0
    C                    -          -       0
    D                    -          -       0

    CAMPUS (liters)
    New supply           120,000
      from wells         120,000
      from tankers             0
    Recycled                   0
    Inflow               120,000
      used by buildings   30,000
      drained                  0
      storage change           0
      unexplained         90,000
    Reuse share             0.0%
    These figures and those below leave out the water of a failed meter. See the warnings.

    BUILDINGS (liters)
    Building          Used   Fresh  Recycled  Reuse share  Cost (Rs)
    A               30,000  30,000         0         0.0%     420.00
    B (incomplete)       0       0         0            -       0.00
    C (incomplete)       0       0         0            -       0.00
    D (incomplete)       0       0         0            -       0.00

    COST (Rs)
    Fresh water                           1,680.00   14.00 per kL
    Recycled water                            0.00  none measured
    Total                                 1,680.00
      charged to buildings                  420.00
      lost, drained, stored or unmetered  1,260.00

    WARNINGS
    Meter b was replaced at 2026-12-02 08:00 without a final reading. The water from South to B isn't counted.
    Meter c was replaced at 2026-12-02 08:00 without a final reading. The water from East to C isn't counted.
    Meter d wasn't read until 2026-12-02 08:00. The water from West to D isn't counted.

    """
}

test "meters that are read an hour apart are estimated, which can hide a large loss" {
  site = load_rows(
    ["Borewell,well,14.00,", "Sump,zone,,", "Hall,building,,"],
    ["well,Borewell,Sump,2", "hall,Sump,Hall,2"],
    [steady("well", 24_000, 2), log("hall", 24h, [0, 12_000, 24_000], december(1, "09:00"))],
    tanks: ["UG,Sump,20000,100"],
    levels: ["UG,2026-12-01 08:00,5000", "UG,2026-12-02 08:00,7400", "UG,2026-12-03 08:00,9800"],
  )
  expect report_on(site) == """
    Water balance from 2026-12-01 09:00 to 2026-12-03 08:00

    LOSSES BEYOND METER ERROR (liters)
    None found.

    ZONES (liters)
    Zone  Inflow  Outflow  Storage change  Unexplained  Tolerance  Result
    Sump  47,000   23,500           4,700       18,800     51,600  within tolerance

    OVERNIGHT BASELINE, 02:00-04:00 (liters an hour)
    Zone or building  Flow  Tolerance  Nights
    Sump                 -          -       0
    Hall                 -          -       0

    CAMPUS (liters)
    New supply           47,000
      from wells         47,000
      from tankers            0
    Recycled                  0
    Inflow               47,000
      used by buildings  23,500
      drained                 0
      storage change      4,700
      unexplained        18,800
    Reuse share            0.0%

    BUILDINGS (liters)
    Building    Used   Fresh  Recycled  Reuse share  Cost (Rs)
    Hall      23,500  23,500         0         0.0%     329.00

    COST (Rs)
    Fresh water                           658.00   14.00 per kL
    Recycled water                          0.00  none measured
    Total                                 658.00
      charged to buildings                329.00
      lost, drained, stored or unmetered  329.00

    WARNINGS
    Meter well wasn't read at both ends of the period, so it's estimated, with a wider tolerance.
    Meter hall wasn't read at both ends of the period, so it's estimated, with a wider tolerance.
    Tank UG wasn't read at both ends of the period, so it's estimated, with a wider tolerance.

    """
}

// A meter that's read at noon, at both ends of the next four nights, and at noon again.
fn read_around_nights(name: Str, dials: [Int]) -> Text {
  nights = [1, 2, 3, 4].flat_map(day => [december(day, "23:00"), december(day + 1, "01:00")])
  times = [december(1, "12:00")] + nights + [december(5, "12:00")]
  List.filled_by(times.size, at => "{name},{times[at]},{dials[at]},").join("\n")
}

test "a baseline is the lower median of nights that run past midnight and are read at their ends" {
  site = load_rows(
    ["Borewell,well,14.00,", "Sump,zone,,", "Hall,building,,", "Storm drain,drain,,"],
    ["well,Borewell,Sump,1", "hall,Sump,Hall,1", "overflow,Sump,Storm drain,5"],
    [
      read_around_nights("well", [
        0, 5100, 6300, 14_400, 15_751, 23_851, 28_851, 36_951, 38_451, 44_051,
      ]),
      read_around_nights("hall", [
        0, 5000, 5200, 14_200, 14_501, 23_501, 27_501, 36_501, 37_001, 42_001,
      ]),
      read_around_nights("overflow", [0, 100, 100, 200, 250, 350, 350, 450, 450, 550]),
    ],
    tanks: ["UG,Sump,20000,10"],
    levels: ["UG,2026-12-01 12:00,8000", "UG,2026-12-05 12:00,9500"]
      + [1, 2, 3, 4].map(day => "UG,2026-12-0{day} 23:00,8000\nUG,2026-12-0{day + 1} 01:00,9000"),
  )
  quiet = night.Hours.read("23:00-01:00") else panic("those are hours")
  expect report_on(site, quiet: quiet) == """
    Water balance from 2026-12-01 12:00 to 2026-12-05 12:00

    LOSSES BEYOND METER ERROR (liters)
    None found.

    ZONES (liters)
    Zone  Inflow  Outflow  Storage change  Unexplained  Tolerance  Result
    Sump  44,051   42,551           1,500            0        910  within tolerance

    OVERNIGHT BASELINE, 23:00-01:00 (liters an hour)
    Zone or building  Flow  Tolerance  Nights
    Sump               150         19       4
    Hall               150          3       4

    CAMPUS (liters)
    New supply           44,051
      from wells         44,051
      from tankers            0
    Recycled                  0
    Inflow               44,051
      used by buildings  42,001
      drained               550
      storage change      1,500
      unexplained             0
    Reuse share            0.0%

    BUILDINGS (liters)
    Building    Used   Fresh  Recycled  Reuse share  Cost (Rs)
    Hall      42,001  42,001         0         0.0%     588.01

    COST (Rs)
    Fresh water                           616.71   14.00 per kL
    Recycled water                          0.00  none measured
    Total                                 616.71
      charged to buildings                588.01
      lost, drained, stored or unmetered   28.70

    """
}
