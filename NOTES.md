# Notes

## Open questions about the spec
- **Should a standstill that's only partly in the period get a caution?** Only if two readings in
  the period show a day of it, as the ticket words the rule. So a stuck meter can still get a zone
  flagged with no caution if the period is under a day long, or has too few of its readings. It has
  the "didn't move" warning if it measured nothing at all. Readings just outside the period could
  count too.

## Rules that must always hold
1. Every liter is accounted for: inflow equals outflow plus storage change plus unexplained water,
   in whole liters, for each zone and for the campus.
2. Recycled water never counts as new supply.
3. A meter replacement never counts as use.
4. A zone is flagged only when its loss exceeds the combined meter tolerance, so nobody digs up a
   sound pipe.
5. Zones are balanced as one when the meter between them fails, and no loss is blamed on a failed
   meter's water.
6. A building is charged only for water that was measured going into it.
7. No water is charged at an average price that a failed meter's missing water could change,
   rounding aside.
8. No liter from a rise faster than its meter's limit is counted, charged or blamed on a zone.
9. A flagged zone never appears without a caution for each of its outgoing meters that stood still
   for a day, between two of its readings in the period.

## Other rules that a user would notice
- Tolerances add up as the worst case, and not as a root sum of squares. Slips and tank gauges count
  as meters.
- An accuracy is a share of the reading, and not of the true flow.
- The ranking is by the loss beyond the tolerance, which is the least that was lost.
- An unchecked zone is never flagged. Nothing is guessed for the failed meter on its boundary.
- No building pays for losses. Each pays for its metered water at the period's average price, and
  the rest of the bill is shown on a line of its own.
- The reuse share is a share of the water that buildings used. Recycled water that leaks or is
  drained wasn't reused.
- A round's minutes aren't one moment. Each reading counts at its own time, so a meter that's read
  five minutes after the period's end is estimated.
- A reading is taken to come before a delivery at the same time, so a slip at the period's start is
  in the period, and one at its end isn't.
- The default period starts at the latest first reading that's within three hours of the median
  meter's first reading. Its end is chosen in the same way. A meter whose log starts or ends with a
  `failed` row has no say in that end, unless every meter's does.
- A meter's tolerance is its accuracy times its measured flow, rounded up to a liter. A tank's
  accuracy counts twice, once for each end of the period.
- A meter that's estimated at an end of the period is taken to flow steadily between readings. Its
  tolerance grows to cover all or none of that water. An estimated tank's covers empty to full.
- A meter that fails for any part of the period has failed for all of it.
- A meter's rows at one time are taken in the order reading, `failed`, `replaced`. So the first two
  are about the old meter, and that reading is a failed meter's, which isn't trusted.
- When a dial falls without a replacement, or rises faster than its limit, neither reading is
  trusted, even on its other side. The warning gives the later reading's time.
- A rise of exactly the limit is allowed, with nothing rounded or added for accuracy. The step to a
  `replaced` row is no rise, and a limit doesn't narrow any estimate.
- Columns that the program doesn't know are ignored, so a misspelled `max_liters_per_hour` heading
  leaves every meter without a limit.
- A final reading that equals the new meter's first isn't trusted if the dial rose to it, since it
  may be the new meter's reading listed twice.
- A meter that doesn't move in the whole period gets a warning, but still counts as working.
- A caution gives a meter's longest standstill, and the earliest on a tie. A standstill runs on
  through a replacement if neither dial rose. A meter inside a joined area gets no caution.
- Cautions come straight after the table of losses, by rank and then in the order of meters.csv.
- A repeated reading or level is ignored. Two different ones at one time are refused, and so is a
  slip number that a supplier uses twice.
- A level above its tank's capacity is refused, even if it's within the gauge's accuracy of it.
- The baseline is the lower median of the nights that lie wholly in the period. A night counts if
  each instrument was read at its ends, or on both sides of them at most an hour apart. It's
  rounded to the nearest liter an hour. Its tolerance covers that, and the errors of all the nights,
  since they may change which night is the median.
- All recycled zones share the period's blend: recycled water and fresh top-ups, in the proportion
  that was measured going in. That holds even if they aren't connected, or the water was already in
  their tanks. With no top-up, it's all recycled. The blend is unknown if a top-up's meter failed,
  or if a plant's did and there was a top-up.
- A loss is priced as fresh water unless all of its zones are recycled ones.
- Water has no price if none of its sort was measured coming in, and a building or a loss with any
  of it then shows no cost. Its line says `none measured`, even if a meter failed too.
- The part of the bill that isn't charged can be negative if tanks were drawn down by more than was
  lost, or if a source's meter failed and its water kept its price.
- A number of liters is at most 10^12, and all of them together at most 10^15, so that sums fit.
