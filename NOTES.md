# Notes

## Open questions about the spec
None.

## Rules that must always hold
1. Every liter is accounted for: inflow equals outflow plus storage change plus unexplained water,
   in whole liters, for each zone and for the campus.
2. Recycled water never counts as new supply.
3. A meter replacement never counts as use.
4. A zone is flagged only when its loss exceeds the combined meter tolerance, so nobody digs up a
   sound pipe.
5. Zones are balanced as one when the meter between them fails, and no loss is blamed on a failed
   meter's water.
6. A building is charged only for water that was measured going into it.
7. No water is charged at an average price that a failed meter's missing water could change,
   rounding aside.
8. No liter from a rise faster than its meter's limit is counted, charged or blamed on a zone. Nor
   is any from a reading that a dial fell or rose too fast to, however often it's repeated.
9. A flagged zone never appears without a caution for each of its outgoing meters that stood still
   for a day, between two of its readings in the period. For a leak in the report by day, that's
   each one whose standstill overlaps the leak's run by more than an instant. Neither a limit
   nor a `failed` row ever hides a standstill.
10. Every leak is one that `--from` and `--to` would flag, with the same figures, and no zone's day
    is in two leaks.
11. No flagged run is missed: it shares a day with a leak of its area whose "Lost at least" is no
    smaller.
12. Every liter measured into a building on any day is either charged once or shown as unpriced.
13. Every slip in the period is counted under exactly one supplier, and the rows' loads, liters and
    rupees add up to the total exactly.
14. Asking for the table of suppliers changes no other line of the report.
15. A well's or plant's meter that stood still for a day in the period is always named in the
    warnings.

## Other rules that a user would notice
- Tolerances add up as the worst case, and not as a root sum of squares. Slips and tank gauges count
  as meters.
- An accuracy is a share of the reading, and not of the true flow.
- The ranking is by the loss beyond the tolerance, which is the least that was lost.
- An unchecked zone is never flagged. Nothing is guessed for the failed meter on its boundary.
- No building pays for losses. Each pays for its metered water at the period's average price, and
  the rest of the bill is shown on a line of its own.
- The reuse share is a share of the water that buildings used. Recycled water that leaks or is
  drained wasn't reused.
- A round's minutes aren't one moment. Each reading counts at its own time, so a meter that's read
  five minutes after the period's end is estimated.
- A reading is taken to come before a delivery at the same time, so a slip at the period's start is
  in the period, and one at its end isn't.
- The default period starts at the latest first reading that's within three hours of the median
  meter's first reading. Its end is chosen in the same way. A meter whose log starts or ends with a
  `failed` row has no say in that end, unless every meter's does.
- A meter's tolerance is its accuracy times its measured flow, rounded up to a liter. A tank's
  accuracy counts twice, once for each end of the period.
- A meter that's estimated at an end of the period is taken to flow steadily between readings. Its
  tolerance grows to cover all or none of that water. An estimated tank's covers empty to full.
- A meter that fails for any part of the period has failed for all of it. With `--by-day`, it has
  failed for all of each day that's touched.
- A meter's rows at one time are taken in the order reading, `failed`, `replaced`. So the first two
  are about the old meter, and that reading is a failed meter's, which isn't trusted.
- When a dial falls without a replacement, or rises faster than its limit, neither reading is
  trusted, even on its other side. The warning gives the later reading's time, also for the steps
  that repeat that reading or move on from it. A step with a fault of its own, such as a jump back
  that's too fast, gives that one.
- A rise of exactly the limit is allowed, with nothing rounded or added for accuracy. The step to a
  `replaced` row is no rise, and a limit doesn't narrow any estimate.
- Columns that the program doesn't know are ignored, so a misspelled `max_liters_per_hour` heading
  that doesn't begin with `max` leaves every meter without a limit.
- A final reading that equals the new meter's first isn't trusted if the dial rose to it, since it
  may be the new meter's reading listed twice.
- A meter that doesn't move in the whole period gets a warning, but still counts as working.
- A well's or plant's meter that failed in the period, or never moved, gets just that warning, and
  none that dates a standstill. One that does date it gives the longest, and the earliest on a tie.
- A caution gives a meter's longest standstill, and the earliest on a tie. A standstill runs on
  through a replacement if neither dial rose. A meter inside a joined area gets no caution.
- A standstill goes by what the dial showed. Two successive readings that are the same count toward
  it, trusted or not, even with a `failed` row between them. That row is no reading, so its liters
  never count, and it never begins or ends a standstill.
- Readings outside the period never count toward a standstill, in either report.
- Cautions come straight after the table of losses, by rank and then in the order of meters.csv.
  Those about slips follow them by rank, before any count of unchecked zones.
- A repeated reading or level is ignored. Two different ones at one time are refused, and so is a
  slip number that a supplier uses twice.
- A level above its tank's capacity is refused, even if it's within the gauge's accuracy of it.
- The baseline is the lower median of the nights that lie wholly in the period. A night counts if
  each instrument was read at its ends, or on both sides of them at most an hour apart. It's
  rounded to the nearest liter an hour. Its tolerance covers that, and the errors of all the nights,
  since they may change which night is the median.
- A slip at midnight costs a baseline the night that it's in, so not one that ends at midnight. A
  slip into a building costs only the building's, and not its zone's.
- All recycled zones share the period's blend: recycled water and fresh top-ups, in the proportion
  that was measured going in. That holds even if they aren't connected, or the water was already in
  their tanks. With no top-up, it's all recycled. The blend is unknown if a top-up's meter failed,
  or if a plant's did and there was a top-up.
- A loss is priced as fresh water unless all of its zones are recycled ones.
- Water has no price if none of its sort was measured coming in, and a building or a loss with any
  of it then shows no cost. Its line says `none measured`, even if a meter failed too.
- The part of the bill that isn't charged can be negative if tanks were drawn down by more than was
  lost, or if a source's meter failed and its water kept its price.
- A number of liters is at most 10^12, and all of them together at most 10^15, so that sums fit.

With `--by-day`:
- `--night` has no effect, but hours that can't be read are still a wrong option.
- An area's first leak is its flagged run with the greatest "Lost at least". On a tie it's the
  shorter in time, so a short last day counts for less than a whole one, and then the earlier. The
  next is chosen in the same way, among the runs that share no day with its leaks.
- Leaks are ranked by "Lost at least", then by the earlier start, and then by where their first
  zones are in places.csv.
- A leak's caution gives the whole standstill, even the part outside its run. Two leaks that overlap
  one standstill each get the line.
- An area gets one caution about its slips, by its best rank. Any slip into it that's timed at
  midnight in the period counts, even outside its leaks.
- The period is priced in parts, cut wherever the set of failed supply meters changes between days.
  Those run from a source, or from a fresh zone to a recycled one. A meter's water is blended, and a
  building's charge rounded, once for each part.
- If a building's charge for a part would be `-`, all of its water in that part is unpriced. Its
  cost is `-` only if it has water and all of it is unpriced.
- The warnings about failed meters are in the order of meters.csv, and each meter's stretches of
  failed days are earliest first. The other warnings are about the whole period, so a meter that
  failed on any day isn't also said to be estimated or not to have moved.

With `--suppliers`:
- A treatment plant's loads, liters and rupees count as any supplier's do, though its share is 0.0%
  and the total's share leaves it out.
- A price for a kiloliter and a share are rounded to the nearest, and a half to the even digit. Each
  share is rounded by itself, so the rows' shares may not add up to the total's.
- A failed meter from any well hides every share, wherever its pipe goes. No other meter does. With
  `--by-day`, a failure on one day is enough.
- If a cost or a price in the table is beyond about 9 × 10^16 rupees, the run is refused with "the
  costs are too large to add up", as it is for a figure under COST.
