# Campus Water Balance

Balances a campus's wells, tanker deliveries, tanks and recycled water, and ranks the zones that
lose more than meter error could account for. The report also gives the overnight baseline flow,
and each building's use, reuse share and cost.

    stet build
    tmp/main example
    tmp/main example --from 2026-12-01 --to 2026-12-02 --night 00:00-04:00

The first run ranks two losses, and [test/example.out](test/example.out) has all of it:

    LOSSES BEYOND METER ERROR (liters)
    Rank  Zone                            Loss  Tolerance  Lost at least  Cost of loss (Rs)
       1  North loop                    31,444      5,145         26,299           2,191.20
       2  South loop + Food court line  12,961      5,575          7,386             903.20

The period runs from the first round of readings to the last, unless you give `--from` or `--to`.
The exit code is 0 for a report, 1 for a mistake in the data, 2 for a wrong option, an unreadable
file or no period, and 3 if the report couldn't be written.

## The files
Copy [example/](example) and fill in your own. All six files and their columns are needed, even if
a file has no rows. Times are local, as in `2026-12-01 06:30`, and a date alone is the midnight at
which it starts. Amounts are whole liters.

| File | Columns | |
|-|-|-|
| places.csv | place, kind, rupees_per_kl, slip_accuracy_percent | `kind` is `well`, `tanker` (a supplier), `treatment_plant`, `zone`, `recycled_zone`, `building` or `drain`. Wells and plants have a price, and any source that sends slips has their accuracy. |
| meters.csv | meter, from, to, accuracy_percent | One row for each pipe. List a pipe that has no meter too, and give it no readings. |
| readings.csv | meter, time, liters, event | `liters` is what the dial shows. `event` is blank, `replaced` or `failed`. |
| tanks.csv | tank, zone, capacity_liters, accuracy_liters | |
| levels.csv | tank, time, liters | |
| deliveries.csv | slip, time, from, to, liters, rupees | |

- **A replacement** is two rows with the same time: the old meter's final reading, and the new
  one's first, marked `replaced`. Record a dial that rolls over in the same way. If you record
  nothing and the new dial starts higher, the program can't tell the jump from use.
- **A failed meter** is distrusted from the reading before its `failed` row until a `replaced` row.
  A meter also fails if it runs backward, or its readings don't cover the period.
- **Give a round of readings and levels one time** if you can. Anything that wasn't read at the
  period's ends is estimated, which widens the tolerance and can hide a small leak.
- **To check a supplier's slips,** send them to a zone of their own, with the inlet meter as its
  outflow. Short loads then show as that zone's loss.

## Reading the report
- **Unexplained** is inflow less outflow less storage change. **Tolerance** adds up the worst errors
  of the zone's meters, slips and tank gauges.
- **A + B** means that the meter between two zones failed, so they're balanced as one. A zone is
  **unchecked** if a meter from a source, or to a building or a drain, failed. A **surplus** is more
  water leaving than error can explain.
- **The overnight baseline** is the median night's flow. A zone's includes its buildings, but not
  what it stores or passes on. It needs hourly readings, or ones at both ends of the night's hours.
- **Reuse share** is the part of the buildings' use that was recycled. Fresh top-ups don't count.
- **Cost** is metered use at the period's average price, for fresh and recycled water separately.

## What's proved, and what's tested
These are proved for every input on which the calculation finishes:
- A zone's inflow, outflow, storage change and tolerance are the sums of the measurements that
  cross its boundary and of its tanks, and inflow equals outflow plus storage change plus
  unexplained water.
- A zone is flagged exactly when its loss exceeds its tolerance and no failed meter is on its
  boundary. If it loses nothing, and each measurement is within its tolerance, it isn't flagged.
- Two zones are joined when the meter between them fails.
- New supply is the water from wells and tankers, and none from a treatment plant.
- Between two rows of a meter's log, only the rise of one dial is counted, and never the step to a
  reading marked `replaced`.
- A building's fresh and recycled water add up to what was measured going into it. An amount of
  either is priced at its bill's average, to within half a paisa.

The rest is only tested: reading the files, deciding which meters failed, picking out a period's
readings and slips, estimates and their tolerances, that other zones aren't joined, the ranking,
that the zones add up to the campus, baselines, reuse shares, adding up the bills, and the printed
report. One test runs water through random campuses with known leaks and compares the balance with
the truth. A year of hourly readings from 200 meters takes about a second and 150 MB.
