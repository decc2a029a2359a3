# Notes

## Open questions about the spec
- **How are tolerances combined?** They're added up, as the worst case, since the spec asks what
  meter error *could* account for. Slips and tank gauges count as meters. A root sum of squares
  would flag smaller losses, and sometimes a sound zone.
- **What orders the ranking?** The loss beyond the tolerance, which is the least that was lost.
- **What if a failed meter isn't between two zones?** There's no zone to join, so its zone is listed
  as unchecked, and is never flagged. Nothing is guessed for the meter.
- **Who pays for lost water?** No building does. Each pays for its metered water at the period's
  average price, and the rest of the bill is shown on a line of its own.
- **What's the reuse share a share of?** Of the water that buildings used. Recycled water that leaks
  or is drained wasn't reused.

## Rules that must always hold
1. Every liter is accounted for: inflow equals outflow plus storage change plus unexplained water,
   in whole liters, for each zone and for the campus.
2. Recycled water never counts as new supply.
3. A meter replacement never counts as use.
4. A zone is flagged only when its loss exceeds the combined meter tolerance, so nobody digs up a
   sound pipe.
5. Zones are balanced as one when the meter between them fails, and no loss is blamed on a failed
   meter's water.
6. A building is charged only for water that was measured going into it.
