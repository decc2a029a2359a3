# Campus Water Balance

This command helps the operators of a campus find out where its water is lost. It reads their
records of pipes, meter readings, tank levels and tanker slips, balances the water in each zone, and
ranks the zones that lose more than meter error could account for. Its report also gives the
overnight baseline flow, and each building's use, reuse share and cost.

## Running it
Build the program, and give it a folder of records. [example/](example) has three days of them.

    stet build
    tmp/main example

The report ranks two losses, and [test/example.out](test/example.out) has the rest of it:

    LOSSES BEYOND METER ERROR (liters)
    Rank  Zone                            Loss  Tolerance  Lost at least  Cost of loss (Rs)
       1  North loop                    31,444      5,145         26,299           2,191.20
       2  South loop + Food court line  12,961      5,575          7,386             903.20

So 31,444 liters went missing in the North loop. Meter error could explain 5,145 of them, and the
other 26,299 were lost, if the records are right. Read the [limits](#limits) before you dig.

| Option | What it does |
|-|-|
| `--from TIME` | Starts the period at that time, and not at the first round of readings. A slip at the start counts. |
| `--to TIME` | Ends the period at that time, and not at the last round. A slip at the end doesn't count. |
| `--night HOURS` | Measures the overnight baseline in those hours, and not in `02:00-04:00`. |
| `--by-day` | Writes [the report by day](#the-report-by-day), which dates leaks. It ignores `--night`. |
| `--suppliers` | Adds a table of each supplier's slips, for [checking an invoice](#checking-an-invoice). |
| `-h`, `--help` | Lists the options. |

    tmp/main example --from 2026-12-01 --to "2026-12-02 04:00" --night 00:00-04:00
    tmp/main example --by-day

The exit code is 0 for a report, 1 for a mistake in the data, 2 for a wrong option, an unreadable
file, no period or too many days, and 3 if the report couldn't be written.

## The files
Copy [example/](example) and fill in your own. All six files are needed, even if a file has no
rows, and so is every column but `max_liters_per_hour`. Times are local, as in `2026-12-01 06:30`,
and a date alone is the midnight at which it starts. Amounts are whole liters. An accuracy in
percent is a share of what the meter or slip shows, so if a data sheet means 5% of the true flow,
write 5.27. If meters.csv has no `max_liters_per_hour`, a heading that begins with `max` is refused
as a misspelling of it, whatever its case. Other unknown columns are ignored.

| File | Columns | |
|-|-|-|
| places.csv | place, kind, rupees_per_kl, slip_accuracy_percent | `kind` is `well`, `tanker` (a supplier), `treatment_plant`, `zone`, `recycled_zone`, `building` or `drain`. Wells and plants have a price, and any source that sends slips has their accuracy. |
| meters.csv | meter, from, to, accuracy_percent, max_liters_per_hour | One row for each pipe. List a pipe that has no meter too, and give it no readings. The limit is blank for none, or a whole number from 1 to 10^12. |
| readings.csv | meter, time, liters, event | `liters` is what the dial shows. `event` is blank, `replaced` or `failed`. |
| tanks.csv | tank, zone, capacity_liters, accuracy_liters | |
| levels.csv | tank, time, liters | |
| deliveries.csv | slip, time, from, to, liters, rupees | |

- **A replacement** is two rows with the same time: the old meter's final reading, and the new one's
  first, marked `replaced`. Record a dial that rolls over in the same way.
- **Give each meter a limit,** the most that its dial could rise in an hour. That catches a logger's
  jump back from zero, and an unrecorded replacement with a higher dial.
- **A logger's dropout** isn't counted. The reading that a dial fell to, or rose too fast to, is
  distrusted for as long as the dial shows it, and so is the step by which it moves on. A `replaced`
  row ends that.
- **A failed meter** is distrusted from the last reading that's earlier than its `failed` row, until
  a `replaced` row. So give that row the time of the first reading that you doubt. Its liters are
  ignored, even toward a standstill, so keep that reading on a row of its own. A meter also fails if
  it runs backward or rises faster than its limit, or its readings don't cover the period. One that
  fails for any part of the period has failed for all of it.
- **Give a round of readings and levels one time** if you can. Anything that wasn't read at the
  period's ends is estimated, even if it was only a minute out.
- **To check a supplier's slips,** send them to a zone of their own, with the inlet meter as its
  outflow. Short loads then show as that zone's loss.

## Reading the report
- **Unexplained** is inflow less outflow less storage change. **Tolerance** adds up the worst errors
  of the zone's meters, slips and tank gauges.
- **A + B** means that the meter between two zones failed, so they're balanced as one. An **area**
  is a zone, or zones that are joined like this.
- An area is **flagged** if its unexplained water exceeds its tolerance. The difference is its
  **Lost at least**, by which it's ranked. A **surplus** is more water leaving than error can
  explain.
- An area is **unchecked** if a meter from a source, or to a building or a drain, failed. Nothing is
  guessed for that meter, and the area is never flagged.
- **Before digging,** check each meter that's named under the table of losses. It carries water out
  of a flagged zone, and its dial didn't move between two readings in the period that are 24 hours
  or more apart, whether or not they're trusted. Readings can't tell stuck from idle, so the flag
  stays. If it's stuck, record that it failed.
- **Check the times of its slips** is said of a flagged zone, or one with leaks, if a slip into it
  in the period is timed at midnight. That slip may have a date alone, and its load may have come
  after the period or the day ended. The flag stays. A period that both starts and ends at midnight
  needs no such caution.
- **A well's or plant's meter that stood still** for 24 hours or more gets a warning, in either
  report. It may be idle, so the figures stay. If it's stuck, its water is missing from the average
  price, and the buildings may be charged too much.
- **The overnight baseline** is the median night's flow. A zone's includes its buildings, but not
  what it stores or passes on. It needs hourly readings, or ones at both ends of the night's hours.
  A night doesn't count for a zone or a building if a slip into it that night is timed at midnight.
- **Reuse share** is the part of the buildings' use that was recycled. Water that leaked or was
  drained doesn't count, and nor does a top-up, which is fresh water that's put into a recycled
  zone.
- **All recycled zones share one blend** of recycled water and top-ups, in the proportion that was
  measured entering any of them in the period. With no top-up, it's all recycled. If a failed meter
  hides the blend, whatever depends on it is shown as `-`.
- **Cost** is metered use at the period's average price, for fresh and recycled water separately. No
  building pays for losses, and the rest of the bill has a line of its own.
- **Water may have no price,** and each building or loss with any of it then shows `-`. Its sort
  says `none measured` if none was measured coming in. Otherwise it says `price unknown` if a meter
  from one of its wells or plants failed, unless it had no slip in the period, and all of its
  meters, working or failed, come from sources of one price.

## The report by day
Over a month, a short burst can hide within the tolerance, and a meter that's out briefly is out for
all of it. `--by-day` cuts the period every 24 hours from its start, and balances each day as
`--from` and `--to` would.

- **LEAKS** ranks runs of days on which an area was checked and kept the same zones. A run is
  balanced as one period, so a slow leak can show though none of its days is flagged. An area's
  leaks are its flagged runs with the greatest "Lost at least" that share no day. Give a leak's
  dates to `--from` and `--to` for its whole balance.
- **DAYS TO LOOK AT** lists each day's areas that are flagged, unchecked or in surplus.
- **BUILDINGS** adds up the water that was measured each day. **Days missing** counts the days on
  which a meter into the building failed. Its other meters and slips still count on those days.
  Prices are worked out anew wherever the meter of a well, a plant or a top-up fails or recovers,
  and water that can't be priced is shown as **Unpriced** and isn't charged.
- **WARNINGS** gives the dates of each stretch of days on which a meter failed.

## Checking an invoice
`--suppliers` adds a table of the period's slips to either report, just before the warnings. With
`--by-day` it's the same table, for the whole period. To check an invoice for December, give its
first day and the day after its last, since a slip at the period's end doesn't count:

    tmp/main example --suppliers --from 2026-12-01 --to 2027-01-01

    SUPPLIERS
    Supplier         Loads   Liters  Cost (Rs)  Rs per kL  Share of new supply
    Varthur Tankers     12  144,000  18,000.00     125.00                    -
    Total               12  144,000  18,000.00     125.00                    -

Compare the invoice's loads, liters and amount with its supplier's row. If they differ, look in
deliveries.csv for a slip that's missing, mistyped or dated in another month. Always give both
dates, or slips before the first round of readings and from the last one on are left out.

- **A supplier** is any place that sent a slip in the period, wherever the load went. Its metered
  water isn't in the table. The most liters come first, and a tie is in the order of places.csv.
- **Loads** counts its slips, even one of 0 liters. **Rs per kL** is their cost for each 1,000
  liters, which shows who's dearest. It's `-` if there are no liters.
- **Share of new supply** is its liters as a part of "New supply" in the ordinary report. A
  treatment plant's water is recycled, so its share is 0.0%, and the total's share leaves it out.
  Its loads, liters and cost count as any supplier's do. Every share is `-` if the new supply is 0,
  or if any well's meter failed. That's so above, because the example's readings stop on December 4.
  The other columns need no readings.

## Limits
Mistakes in the records can go unnoticed:
- A faulty meter passes for a working one unless the fault shows in its log. That may be a stuck
  meter, a logger whose false readings vary or are too high without breaking a limit, or a
  replacement that's unrecorded or recorded at the wrong time. It can get a sound zone flagged, and
  make prices, charges and shares wrong.
- A dial's jump up counts as use if it's within the meter's limit, or there's no limit. The longer
  between readings, the larger it can be.
- A misspelled `max_liters_per_hour` heading that doesn't begin with `max` leaves every meter
  without a limit.
- Damage that's still valid CSV isn't noticed. A file that's cut short can end in the wrong amount,
  and a ditto mark (`"`) on two rows can hide the second.
- Slip numbers are compared as text, so a slip that's entered as both `4411` and `04411` counts
  twice.

A sound zone can seem to leak:
- A dial that's read in whole kiloliters can give a false leak or baseline, since no accuracy in
  percent covers that rounding. A stuck tank gauge can give a false leak too, with no warning.
- A misread dial or a mistimed slip can show as a leak, often with a surplus on the day before or
  after. So check the readings at a leak's ends, and the meters and slips that are named under the
  table.
- A slip with a date alone is timed at midnight, which may put it in the wrong period or day.

A real leak can be hidden:
- An estimate at an end of the period can add all the water between two readings, or a whole tank,
  to the tolerance. With few rounds, that hides even a large leak.
- On a small campus, one late row can move the default period past another meter's last reading, and
  leave its zone unchecked. Give `--from` and `--to` if the report's first line isn't the period
  that you meant.
- A leak's dates only bound where its loss is surest. It may have begun earlier, or still be
  running.
- Readings that are just over an hour apart may give no baseline.
- A load that came during the night's hours, but has a date alone, can lower that night's flow.

A price or a share can mislead:
- A small supply sets the price of all the water that's drawn from a tank, so in a short period the
  buildings can be charged far more than the bill.
- The recycled zones' blend also covers the water that was already in their tanks, and zones that
  aren't connected. If the plant is off, a small top-up makes all of their water fresh, and it's
  charged as fresh. A longer period makes the tanks matter less, but doesn't tell separate networks
  apart.
- With `--by-day`, a plant's failed meter can leave fresh water unpriced. It splits the period for
  pricing, and fresh water has no price in a part when none came in.

The program has limits of its own:
- None of the six files can be a link that leads out of their folder. A link to the whole folder
  works.
- `--by-day` takes at most 366 days.
- A number of liters is at most 10^12, and all of them together at most 10^15. A cost or a price
  beyond about 9 × 10^16 rupees is refused.
- A far-off `--to` is slow. With 200 meters, `--to 9999-12-31` takes over a minute.

## Speed
A year of hourly readings from 200 meters takes about half a second and 150 MB, for either report.
With 365,000 slips and thousands of leaks as well, `--by-day` takes about 1.5 seconds and 210 MB.

## What's proved
The proofs start from the campus as it was loaded, and stop at the figures that the report is given
to print. They cover every campus and period for which the calculation finishes. "Failed" means a
failure that shows in the meter's log.

**Nobody digs up a sound pipe.** A checked zone's real loss is within its tolerance of the loss
that's found, however unevenly water ran between readings. So a flagged zone has really lost at
least its "Lost at least", and a sound one is never flagged. This proof assumes that:
- every meter, slip and tank gauge is as accurate as it's said to be
- every pipe, tank and load is in the files, and no water runs backward through a meter
- the times are right

These are proved too, with no such assumptions:
- **Meters.** A meter is measured exactly when its log covers the period, and all of that time is
  trusted. What loses trust is a `failed` row, even at the period's very end, a dial that falls or
  rises faster than its limit, or a replacement with no trusted final reading. No water is measured
  from a reading that a dial jumped to, however often it's repeated in a row. Only a dial's rises
  count as water, and never the step to a reading marked `replaced`. If a meter was read at both
  ends, its water is the sum of those rises, and its tolerance is its accuracy times that, rounded
  up. It never counts more than its limit allows between the readings that enclose the period.
- **Tanks.** If a tank was read at both ends, its change is the difference, and its tolerance is
  twice its accuracy.
- **Records.** Putting a log in order loses no reading or level. Every meter, tank and slip of the
  period is taken once, with its own accuracy.
- **Balances.** A zone's inflow, outflow, storage change and tolerance are the sums of the
  measurements that cross its boundary and of its tanks. Inflow equals outflow plus storage change
  plus unexplained water, for each zone and for the campus, and the zones add up to the campus.
- **Joining.** Zones are joined exactly when failed meters between zones connect them. A zone, with
  any that are joined to it, is unchecked exactly when one of their meters from a source, or to a
  building or a drain, failed.
- **Ranking.** Every zone is listed once. It's flagged exactly when it's checked and its loss
  exceeds its tolerance. Flagged zones come first, in the order of their loss beyond the tolerance.
- **Standstills.** The meters that are found for an area's cautions are exactly its outgoing ones
  whose dials didn't move between two readings in the period, a day or more apart, whatever their
  limits and `failed` rows. They're in the order of meters.csv, and each has its longest such
  stretch, the earliest on a tie. For a leak, only the stretches that overlap its run count. A
  well's or plant's meter's longest standstill is found in the same way.
- **Recycled water.** New supply, and the bill for it, is the water from wells and tankers, and none
  from a treatment plant. A top-up is fresh wherever it comes from. A building's recycled water is
  at least what came straight from a plant, and at most that and what came from recycled zones. When
  a meter into those zones has failed, none of their water is counted as a building's fresh water. A
  loss that involves a fresh zone is all fresh.
- **Costs, in the ordinary report.** Each bill is its slips plus its metered water at the source's
  price, to within half a paisa for each meter. A building's water adds up to what was measured
  going into it, and its charge is that water at the two average prices, to within a paisa. With no
  water measured, it pays nothing. Its cost is `-` exactly when some of its water has no price or is
  of an unknown sort.
- **Prices, in the ordinary report.** A sort of water has a price exactly when some was measured
  coming in, and either none of its sources' meters failed, or it had no slip and those meters all
  have one price. So a failed meter's water could never change a price that's charged, rounding
  aside.
- **Days.** They cover the period with no gap or overlap, and each but the last has 24 hours. There
  are too many exactly when the period is longer than 366 days.
- **Choosing leaks.** Each run that's found for an area is consecutive days on which it's checked
  and has the same zones. Of those runs, no two that are chosen share a day. Each one that's left
  out shares a day with a chosen one whose "Lost at least" is no smaller.
- **Buildings by day.** "Used" is all that was measured into a building on each day, and the liters
  that are charged and unpriced add up to exactly that. "Days missing" counts the days on which a
  meter into it failed.
- **Suppliers.** Every slip in the period is counted under exactly one supplier, the place that sent
  it, and no other place has a row. The rows' loads, liters and rupees add up to the total exactly.
  They're in order of liters, and then of places.csv. A price is right to within half a paisa, and
  is missing exactly when there are no liters. A share counts only water from wells and tankers, is
  right to within 0.05 of a percentage point, and is never above 100%. It's missing exactly when the
  new supply is 0 or a well's meter failed.

**A few things are checked on every run.** As the campus is loaded, the program checks that the
slips are in order of time, that water takes only the routes that are allowed, and that each tank is
in a zone. The proofs rely on that. Each leak is checked too, by balancing its dates as the ordinary
report does, and the program stops unless that flags it. Its balance and its cost are proved to be
the ones from that calculation.

## What's only tested
These jobs are tested, and not proved:
- reading the files and choosing the period
- where in its range an estimate falls, and which reason a failed meter is given
- the overnight baselines
- the exact reuse shares, and just how much of the water from recycled zones is charged as fresh
- the cost of a loss, and the total that's charged to the buildings
- that the report by day misses no leak, which takes finding every area's flagged runs, with the
  right "Lost at least", and listing each chosen run once
- the ranking of leaks, and that two areas' leaks never share a zone's day
- which liters are unpriced in the report by day, and what the others cost
- giving each flagged area or leak the cautions for its standstills, and those about slips
- the warnings
- that the table of suppliers changes no other line of the report, that it's the same with
  `--by-day`, and which way it rounds a half
- that the reports put the proved steps together, and print each figure in its place
- that no sum overflows

Tests run water through random campuses with fresh and recycled zones, faulty meters, jumping dials,
dropouts, idle pipes and known leaks, for random periods. With perfect instruments, they compare the
cautions, the warnings about idle meters and every figure in the report's tables with the truth.
With imperfect ones, they check that losses and baselines are within their tolerances. With slips
that have only dates, they check that no sound zone is ranked without a caution. They compare the
report by day with a slow model that balances every run from scratch.

## Changing the program
[SPEC.md](SPEC.md) is the owner's brief, and [NOTES.md](NOTES.md) has the rules that a change has to
keep. These commands check the proofs and run the tests:

    stet prove --thorough
    stet test --thorough --scripts

The modules in src/ share out the work like this:

| Job | Modules |
|-|-|
| Load the campus, and choose the period and its days | `input`, `sheet`, `campus`, `rounds`, `days` |
| Measure one period, and balance it | `meter`, `tank`, `survey`, `balance`, `audit` |
| Work out use, costs and baselines | `usage`, `cost`, `charges`, `suppliers`, `night` |
| Find the losses and the leaks | `losses`, `runs`, `leaks` |
| Decide what the operator should check | `stuck`, `cautions`, `warnings` |
| Write the reports | `report`, `day_report`, `sections`, `layout` |

A module's tests are beside it. Tests of whole reports are filed by subject, as in standstills.tests
and jumps.tests. world.tests makes up the random campuses for model.tests, day_model.tests and
simulation.tests.
