// Whole reports with the table of suppliers.
import ./campus { Campus }
import ./helpers { daily, day_report_on, first_round, load_rows, report_on, section }

// A well and three tankers may fill a sump, which feeds a tower.
fn sump_campus(well: [Int?], tower: [Int?], slips: [Text]) -> Campus {
  load_rows(
    [
      "Borewell,well,14.00,\nKaveri Tankers,tanker,,3\nVarthur Tankers,tanker,,3",
      "Sump,zone,,\nTower,building,,\nHoodi Water,tanker,,3",
    ],
    ["well,Borewell,Sump,2", "tower,Sump,Tower,2"],
    [daily("well", well), daily("tower", tower)],
    slips,
  )
}

const four_slips: List<Text> = [
  "101,2026-12-01 10:00,Varthur Tankers,Sump,12000,1500.00",
  "7,2026-12-01 14:00,Kaveri Tankers,Sump,6000,950.00",
  "102,2026-12-02 10:00,Varthur Tankers,Sump,12000,1600.00",
  "103,2026-12-02 15:00,Varthur Tankers,Sump,12000,1600.00",
]

test "each supplier has its loads, liters, cost, price and share" {
  site = sump_campus([0, 9000, 18_000], [0, 27_000, 60_000], four_slips)
  expect report_on(site, with_suppliers: true) == """
    Water balance from 2026-12-01 08:00 to 2026-12-03 08:00

    LOSSES BEYOND METER ERROR (liters)
    None found.

    ZONES (liters)
    Zone  Inflow  Outflow  Storage change  Unexplained  Tolerance  Result
    Sump  60,000   60,000               0            0      2,820  within tolerance

    OVERNIGHT BASELINE, 02:00-04:00 (liters an hour)
    Zone or building  Flow  Tolerance  Nights
    Sump                 -          -       0
    Tower                -          -       0

    CAMPUS (liters)
    New supply           60,000
      from wells         18,000
      from tankers       42,000
    Recycled                  0
    Inflow               60,000
      used by buildings  60,000
      drained                 0
      storage change          0
      unexplained             0
    Reuse share            0.0%

    BUILDINGS (liters)
    Building    Used   Fresh  Recycled  Reuse share  Cost (Rs)
    Tower     60,000  60,000         0         0.0%   5,902.00

    COST (Rs)
    Fresh water                           5,902.00   98.37 per kL
    Recycled water                            0.00  none measured
    Total                                 5,902.00
      charged to buildings                5,902.00
      lost, drained, stored or unmetered      0.00

    SUPPLIERS
    Supplier         Loads  Liters  Cost (Rs)  Rs per kL  Share of new supply
    Varthur Tankers      3  36,000   4,700.00     130.56                60.0%
    Kaveri Tankers       1   6,000     950.00     158.33                10.0%
    Total                4  42,000   5,650.00     134.52                70.0%

    """
}

test "only the period's slips count, and a tie is in the order of places.csv" {
  site = sump_campus(
    [0, 9000, 21_000],
    [0, 15_000, 51_000],
    [
      "1,2026-12-02 07:59,Hoodi Water,Sump,6000,900.00",
      "101,2026-12-02 08:00,Varthur Tankers,Sump,12000,1500.00",
      "7,2026-12-02 11:00,Kaveri Tankers,Sump,6000,950.00",
      "8,2026-12-02 16:00,Kaveri Tankers,Sump,6000,950.00",
      "102,2026-12-03 08:00,Varthur Tankers,Sump,12000,1500.00",
    ],
  )
  expect report_on(site, from: first_round.plus(24h), with_suppliers: true) == """
    Water balance from 2026-12-02 08:00 to 2026-12-03 08:00

    LOSSES BEYOND METER ERROR (liters)
    None found.

    ZONES (liters)
    Zone  Inflow  Outflow  Storage change  Unexplained  Tolerance  Result
    Sump  36,000   36,000               0            0      1,680  within tolerance

    OVERNIGHT BASELINE, 02:00-04:00 (liters an hour)
    Zone or building  Flow  Tolerance  Nights
    Sump                 -          -       0
    Tower                -          -       0

    CAMPUS (liters)
    New supply           36,000
      from wells         12,000
      from tankers       24,000
    Recycled                  0
    Inflow               36,000
      used by buildings  36,000
      drained                 0
      storage change          0
      unexplained             0
    Reuse share            0.0%

    BUILDINGS (liters)
    Building    Used   Fresh  Recycled  Reuse share  Cost (Rs)
    Tower     36,000  36,000         0         0.0%   3,568.00

    COST (Rs)
    Fresh water                           3,568.00   99.11 per kL
    Recycled water                            0.00  none measured
    Total                                 3,568.00
      charged to buildings                3,568.00
      lost, drained, stored or unmetered      0.00

    SUPPLIERS
    Supplier         Loads  Liters  Cost (Rs)  Rs per kL  Share of new supply
    Kaveri Tankers       2  12,000   1,900.00     158.33                33.3%
    Varthur Tankers      1  12,000   1,500.00     125.00                33.3%
    Total                3  24,000   3,400.00     141.67                66.7%

    """
}

test "a well's slips count wherever they went, and its metered water doesn't" {
  site = load_rows(
    [
      "Borewell,well,14.00,2\nVarthur Tankers,tanker,,3\nSTP,treatment_plant,22.00,",
      "Sump,zone,,\nFlush ring,recycled_zone,,\nTower,building,,\nAnnex,building,,",
    ],
    ["well,Borewell,Sump,2\ntower,Sump,Tower,2", "stp,STP,Flush ring,3\nflush,Flush ring,Tower,3"],
    [
      daily("well", [0, 10_000, 20_000]),
      daily("tower", [0, 22_000, 32_000]),
      daily("stp", [0, 9000, 18_000]),
      daily("flush", [0, 9000, 24_000]),
    ],
    [
      "101,2026-12-01 10:00,Varthur Tankers,Sump,12000,1500.00",
      "102,2026-12-02 10:00,Varthur Tankers,Flush ring,6000,800.00",
      "B1,2026-12-02 12:00,Borewell,Annex,4000,250.00",
    ],
  )
  expect report_on(site, with_suppliers: true) == """
    Water balance from 2026-12-01 08:00 to 2026-12-03 08:00

    LOSSES BEYOND METER ERROR (liters)
    None found.

    ZONES (liters)
    Zone        Inflow  Outflow  Storage change  Unexplained  Tolerance  Result
    Sump        32,000   32,000               0            0      1,400  within tolerance
    Flush ring  24,000   24,000               0            0      1,440  within tolerance

    OVERNIGHT BASELINE, 02:00-04:00 (liters an hour)
    Zone or building  Flow  Tolerance  Nights
    Sump                 -          -       0
    Flush ring           -          -       0
    Tower                -          -       0
    Annex                0          0       2

    CAMPUS (liters)
    New supply           42,000
      from wells         24,000
      from tankers       18,000
    Recycled             18,000
    Inflow               60,000
      used by buildings  60,000
      drained                 0
      storage change          0
      unexplained             0
    Reuse share           30.0%

    BUILDINGS (liters)
    Building    Used   Fresh  Recycled  Reuse share  Cost (Rs)
    Tower     56,000  38,000    18,000        32.1%   2,956.48
    Annex      4,000   4,000         0         0.0%     269.52

    COST (Rs)
    Fresh water                           2,830.00  67.38 per kL
    Recycled water                          396.00  22.00 per kL
    Total                                 3,226.00
      charged to buildings                3,226.00
      lost, drained, stored or unmetered      0.00

    SUPPLIERS
    Supplier         Loads  Liters  Cost (Rs)  Rs per kL  Share of new supply
    Varthur Tankers      2  18,000   2,300.00     127.78                42.9%
    Borewell             1   4,000     250.00      62.50                 9.5%
    Total                3  22,000   2,550.00     115.91                52.4%

    """
}

test "a treatment plant's loads count in everything but the share of new supply" {
  site = load_rows(
    [
      "Varthur Tankers,tanker,,3\nSTP,treatment_plant,22.00,3",
      "Flush ring,recycled_zone,,\nTower,building,,",
    ],
    ["flush,Flush ring,Tower,2"],
    [daily("flush", [0, 24_000])],
    [
      "1,2026-12-01 10:00,STP,Flush ring,9000,200.00",
      "2,2026-12-01 14:00,STP,Flush ring,9000,200.00",
      "1,2026-12-01 16:00,Varthur Tankers,Flush ring,6000,900.00",
    ],
  )
  expect report_on(site, with_suppliers: true) == """
    Water balance from 2026-12-01 08:00 to 2026-12-02 08:00

    LOSSES BEYOND METER ERROR (liters)
    None found.

    ZONES (liters)
    Zone        Inflow  Outflow  Storage change  Unexplained  Tolerance  Result
    Flush ring  24,000   24,000               0            0      1,200  within tolerance

    OVERNIGHT BASELINE, 02:00-04:00 (liters an hour)
    Zone or building  Flow  Tolerance  Nights
    Flush ring           0          0       1
    Tower                -          -       0

    CAMPUS (liters)
    New supply            6,000
      from wells              0
      from tankers        6,000
    Recycled             18,000
    Inflow               24,000
      used by buildings  24,000
      drained                 0
      storage change          0
      unexplained             0
    Reuse share           75.0%

    BUILDINGS (liters)
    Building    Used  Fresh  Recycled  Reuse share  Cost (Rs)
    Tower     24,000  6,000    18,000        75.0%   1,300.00

    COST (Rs)
    Fresh water                             900.00  150.00 per kL
    Recycled water                          400.00   22.22 per kL
    Total                                 1,300.00
      charged to buildings                1,300.00
      lost, drained, stored or unmetered      0.00

    SUPPLIERS
    Supplier         Loads  Liters  Cost (Rs)  Rs per kL  Share of new supply
    STP                  2  18,000     400.00      22.22                 0.0%
    Varthur Tankers      1   6,000     900.00     150.00               100.0%
    Total                3  24,000   1,300.00      54.17               100.0%

    """
}

test "a well's failed meter hides the shares, even in the report by day" {
  site = sump_campus([0, 9000, none], [0, 27_000, 60_000], four_slips)
  expect section(day_report_on(site, with_suppliers: true), "SUPPLIERS")
    == section(report_on(site, with_suppliers: true), "SUPPLIERS")
  expect report_on(site, with_suppliers: true) == """
    Water balance from 2026-12-01 08:00 to 2026-12-03 08:00

    LOSSES BEYOND METER ERROR (liters)
    None found.
    1 zone couldn't be checked. See the warnings.

    ZONES (liters)
    Zone  Inflow  Outflow  Storage change  Unexplained  Tolerance  Result
    Sump  42,000   60,000               0      -18,000      2,460  unchecked

    OVERNIGHT BASELINE, 02:00-04:00 (liters an hour)
    Zone or building  Flow  Tolerance  Nights
    Sump                 -          -       0
    Tower                -          -       0

    CAMPUS (liters)
    New supply            42,000
      from wells               0
      from tankers        42,000
    Recycled                   0
    Inflow                42,000
      used by buildings   60,000
      drained                  0
      storage change           0
      unexplained        -18,000
    Reuse share             0.0%
    These figures and those below leave out the water of a failed meter. See the warnings.

    BUILDINGS (liters)
    Building    Used   Fresh  Recycled  Reuse share  Cost (Rs)
    Tower     60,000  60,000         0         0.0%          -

    COST (Rs)
    Fresh water                           5,650.00  price unknown
    Recycled water                            0.00  none measured
    Total                                 5,650.00
      charged to buildings                    0.00
      lost, drained, stored or unmetered  5,650.00
    That last figure includes the water of each building that shows no cost.

    SUPPLIERS
    Supplier         Loads  Liters  Cost (Rs)  Rs per kL  Share of new supply
    Varthur Tankers      3  36,000   4,700.00     130.56                    -
    Kaveri Tankers       1   6,000     950.00     158.33                    -
    Total                4  42,000   5,650.00     134.52                    -

    WARNINGS
    Meter well was reported failed at 2026-12-03 08:00. The water from Borewell to Sump isn't counted.

    """
}

test "the report by day has the whole period's table, and a slip of no liters is a load" {
  site = sump_campus(
    [0, 9000, 18_000],
    [0, 21_000, none],
    [
      "101,2026-12-01 10:00,Varthur Tankers,Sump,12000,1500.00",
      "7,2026-12-01 14:00,Kaveri Tankers,Sump,0,300.00",
      "102,2026-12-02 10:00,Varthur Tankers,Sump,12000,1600.00",
    ],
  )
  expect day_report_on(site, with_suppliers: true) == """
    Water balance by day from 2026-12-01 08:00 to 2026-12-03 08:00

    LEAKS (liters)
    None found.

    DAYS TO LOOK AT (liters)
    Day from          Zone  Unexplained  Tolerance  Result
    2026-12-02 08:00  Sump       21,000        540  unchecked

    BUILDINGS (liters)
    Building    Used  Days missing  Unpriced  Cost (Rs)
    Tower     21,000             1         0   1,826.00

    SUPPLIERS
    Supplier         Loads  Liters  Cost (Rs)  Rs per kL  Share of new supply
    Varthur Tankers      2  24,000   3,100.00     129.17                57.1%
    Kaveri Tankers       1       0     300.00          -                 0.0%
    Total                3  24,000   3,400.00     141.67                57.1%

    WARNINGS
    From 2026-12-02 08:00 to 2026-12-03 08:00: Meter tower was reported failed at 2026-12-03 08:00. The water from Sump to Tower isn't counted.

    """
}

test "with no slips, the table says so" {
  site = sump_campus([0, 9000, 18_000], [0, 9000, 18_000], [])
  expect report_on(site, with_suppliers: true) == """
    Water balance from 2026-12-01 08:00 to 2026-12-03 08:00

    LOSSES BEYOND METER ERROR (liters)
    None found.

    ZONES (liters)
    Zone  Inflow  Outflow  Storage change  Unexplained  Tolerance  Result
    Sump  18,000   18,000               0            0        720  within tolerance

    OVERNIGHT BASELINE, 02:00-04:00 (liters an hour)
    Zone or building  Flow  Tolerance  Nights
    Sump                 -          -       0
    Tower                -          -       0

    CAMPUS (liters)
    New supply           18,000
      from wells         18,000
      from tankers            0
    Recycled                  0
    Inflow               18,000
      used by buildings  18,000
      drained                 0
      storage change          0
      unexplained             0
    Reuse share            0.0%

    BUILDINGS (liters)
    Building    Used   Fresh  Recycled  Reuse share  Cost (Rs)
    Tower     18,000  18,000         0         0.0%     252.00

    COST (Rs)
    Fresh water                           252.00   14.00 per kL
    Recycled water                          0.00  none measured
    Total                                 252.00
      charged to buildings                252.00
      lost, drained, stored or unmetered    0.00

    SUPPLIERS
    No slips in this period.

    """
}
