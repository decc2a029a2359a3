# Notes

## Open questions about the spec
None.

## Rules that must always hold
1. Every liter is accounted for: inflow equals outflow plus storage change plus unexplained water,
   in whole liters, for each zone and for the campus.
2. Recycled water never counts as new supply.
3. A meter replacement never counts as use.
4. A zone is flagged only when its loss exceeds the combined meter tolerance, so nobody digs up a
   sound pipe.
5. Zones are balanced as one when the meter between them fails, and no loss is blamed on a failed
   meter's water.
6. A building is charged only for water that was measured going into it. With `--by-day`, every such
   liter is either charged once or shown as unpriced.
7. No water is charged at an average price that a failed meter's missing water could change,
   rounding aside.
8. No liter from a rise faster than its meter's limit is counted, charged or blamed on a zone. Nor
   is any from a reading that a dial fell or rose too fast to, however often it's repeated.
9. A meter that stood still for a day, between two of its readings in the period, is always named in
   a caution if it leaves a flagged area, and in the warnings if it's a well's or a plant's. For a
   leak, the standstill has to overlap its run by more than an instant. Neither a limit nor a
   `failed` row ever hides a standstill.
10. Every leak is one that `--from` and `--to` would flag, with the same figures, and no zone's day
    is in two leaks.
11. No flagged run is missed: it shares a day with a leak of its area whose "Lost at least" is no
    smaller.
12. Every slip in the period is counted under exactly one supplier, and the rows' loads, liters and
    rupees add up to the total exactly.
13. Asking for the table of suppliers changes no other line of the report.

## Other rules that a user would notice
These add to the rules in SPEC.md and README.md.

The files and the period:
- A repeated reading or level is ignored. Two different ones at one time are refused, and so is a
  slip number that a supplier uses twice.
- A level above its tank's capacity is refused, even if it's within the gauge's accuracy of it.
- The default period starts at the latest first reading that's within three hours of the median
  meter's first reading. Its end is chosen in the same way. A meter whose log starts or ends with a
  `failed` row has no say in that end, unless every meter's does.

Meters and tanks:
- A meter's rows at one time are taken in the order reading, `failed`, `replaced`. So the first two
  are about the old meter, and that reading is a failed meter's, which isn't trusted.
- A final reading that equals the new meter's first isn't trusted if the dial rose to it, since it
  may be the new meter's reading listed twice.
- A rise of exactly the limit is allowed, with nothing rounded or added for accuracy.
- When a dial falls or rises too fast, the step before that isn't trusted either. The warning gives
  the time of the reading that it jumped to, for every step that the jump spoils. A step with a
  fault of its own, such as a jump back that's too fast, gives that one.
- A meter that's estimated at an end of the period is taken to flow steadily between readings. Its
  tolerance grows to cover all or none of that water, whatever its limit. An estimated tank's covers
  empty to full.

Standstills, cautions and warnings:
- A standstill runs on through a replacement if neither dial rose. A `failed` row is no reading, so
  it never begins, ends or breaks one.
- A meter that doesn't move in the whole period gets a warning, but still counts as working. Neither
  it nor a failed meter gets a second warning to date a standstill.
- Cautions come straight after the table of losses, by rank. Those about slips follow those about
  meters, and come before any count of unchecked zones.

Baselines:
- The baseline is the lower median of the nights that lie wholly in the period, rounded to the
  nearest liter an hour. Its tolerance covers that, and the errors of all the nights, since they may
  change which night is the median.
- A night counts if each instrument was read at its ends, or on both sides of them at most an hour
  apart. A slip at midnight doesn't spoil a night that ends then, and one into a building doesn't
  spoil its zone's.

Prices:
- The recycled zones' blend is unknown if a top-up's meter failed, or if a plant's did and there was
  a top-up.
- A loss is priced at that blend if all of its zones are recycled ones.
- The part of the bill that isn't charged can be negative if tanks were drawn down by more than was
  lost, or if a source's meter failed and its water kept its price.

With `--by-day`:
- Hours for `--night` that can't be read are a wrong option, though they wouldn't be used.
- An area's leaks are chosen one by one, each among the runs that share no day with those before it.
  A tie in "Lost at least" goes to the shorter in time, so a short last day counts for less than a
  whole one, and then to the earlier.
- Leaks are ranked by "Lost at least", then by the earlier start, and then by where their first
  zones are in places.csv.
- A leak's caution gives the whole standstill, even the part outside its run. Two leaks that overlap
  one standstill each get the line.
- An area gets one caution about its slips, by its best rank, even for a slip outside its leaks.
- The period is priced in parts, cut between days, and a meter's water is blended, and a building's
  charge rounded, once for each part. If that charge would be `-`, all of the building's water in
  the part is unpriced. Its cost is `-` only if it has water and all of it is unpriced.
- The warnings about failed meters are in the order of meters.csv, and each meter's stretches of
  failed days are earliest first. The other warnings are about the whole period, so a meter that
  failed on any day isn't also said to be estimated or not to have moved.

With `--suppliers`:
- A price for a kiloliter and a share are rounded to the nearest, and a half to the even digit. Each
  share is rounded by itself, so the rows' shares may not add up to the total's.
