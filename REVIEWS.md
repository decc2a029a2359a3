# Reviews

## 2027-01-08, at d1b8a4b
**No bug found.** The cases under "For the owner to decide" follow the written rules, but could hurt.

### What I tried
- 4,000 random campuses against a model of my own, with failed, replaced, falling and jumping dials,
  rises of exactly the limit, ties, shuffled rows and periods cut between readings. The zones, the
  buildings' costs, the leaks, the buildings by day and the suppliers all matched, and `--suppliers`
  changed no other line. The model leaves out baselines, cautions, warnings and the default period,
  which I only read and tried by hand.
- Odd files: a byte-order mark, CR LF and lone CR, extra and repeated columns, `12,000`, odd times,
  Kannada and control characters in names, a supplier called Total, the largest liters and rupees,
  and each file empty, doubled and cut short. Apart from 8 below, each was read right or refused.
- 366 days of hourly readings from 200 meters, shuffled, with 40,000 slips and many failures or
  short leaks, and then with readings every 15 minutes. Either report took under 2 seconds.

### For the owner to decide
The worst come first. Unless it says otherwise, a well at Rs 14 feeds a sound zone, which passes
1,000 liters an hour to one building. Both meters are 2%, and the period starts on 2026-12-01.

1. **With `--by-day`, a logger's dropout over midnight bills a building for its whole dial.** The
   building's dial starts at 5,000,000, has no limit and is read hourly for ten days. It shows 0 from
   12-03 22:00 to 12-04 02:00, and then recovers. The building used 240,000 liters of a Rs 3,360 bill,
   but is charged Rs 74,032 for 5,288,000. The fall gets a warning for 12-03, while the jump back
   shows only as a surplus on 12-04. The ordinary report charges for none of it. The rule that a jump
   counts as use was settled before there was a report by day. Should it hold just after a fall?
   - A limit stops that charge. But if the zeros last from 12-03 12:00 to 12-07 12:00, the days
     between are still trusted. The zone gets a 72,000-liter leak, with a caution, and the building
     has 2 days missing, where 5 were touched.
2. **A well's meter that sticks partway overcharges the buildings, and no warning names it.** For 30
   days, the well gives 500 liters an hour, and a tanker 12,000 a day for Rs 1,500. The well's dial
   stops after day 10. The building is charged Rs 70,020 of a Rs 46,680 bill, where Rs 50,040 is
   right, and the tanker's share is 75.0% for a true 50%. The only signs are the zone's surplus and a
   negative last line under COST. Should a supply meter's standstill get a caution too?
3. **Slips with a date alone get no caution in the ordinary report.** Remove the times from the
   example's slips. `--from 2026-12-01 --to "2026-12-02 04:00"` then ranks the sound Main sump first,
   with at least 41,169 liters lost. `--night 00:00-04:00` takes its baseline from 2 to 12,002 liters
   an hour, with a tolerance of 668.
4. **The spelling `max_litres_per_hour` turns every limit off, without a word.** With a limit of
   2,000 under that heading, a jump of 5,000,000 in three days is charged as Rs 71,008 of a Rs 1,008
   bill. That's the usual spelling in India.
5. **With `--by-day`, a plant's failed meter can leave fresh water unpriced.** The only fresh water
   is one load of 36,000 liters for Rs 4,500, which a building draws from a tank over three days. A
   plant that serves another building has its meter out on day 2. The first building now pays
   Rs 1,500, with 24,000 liters unpriced. The ordinary report charges it the whole Rs 4,500.
6. **On a small campus, one late row can move the default period and hide a leak.** Both meters are
   read daily until 12-04 00:00, and the zone loses 80%. Record the building's meter as replaced at
   12-04 06:00. The period ends there, the well's meter fails, and the zone is unchecked, with a
   warning.
7. **A plant's slips** are the open question in NOTES.md. With 9,000 liters from a plant and 1,000
   from a tanker, the shares are 0.0% and 100.0%. The ticket, read literally, gives the plant 900%.
8. **Damage to deliveries.csv that's still valid CSV goes unnoticed.** Give the example a column of
   notes, and type a ditto mark (`"`) in it on two rows in a row. The second slip becomes part of the
   first one's note, so 11 loads are counted and not 12. Or cut off the file's last 6 bytes, and its
   last load costs Rs 15.
9. **A far-off end date is slow.** `--to 9999-12-31`, as a way to take in every slip, takes 65 seconds
   with 200 meters. `--to 2099-12-31` takes 1.

The owner has already settled these, and they behave as README.md says:
- Two rounds a day apart, with the meters read five minutes apart, call an 80% loss "within tolerance".
- A building's meter that sticks for 23 hours gets its zone flagged with no caution.
- With the plant off, a top-up of 100 liters makes 24,000 from a recycled tank fresh.

## 2027-01-08, at 8b1217c
**No bug found.** This review looked where the one above didn't. Case 10 is the nearest to a bug,
since two written rules disagree about it.

### What I tried
- About 6,000 random campuses against a new model of the default period, the baselines, the CAMPUS
  table, DAYS TO LOOK AT, and both reports' cautions and warnings. They had loops of zones, faulty
  and idle meters, late rounds, repeated rows, and short, long and past-midnight nights. All matched.
  Of a failed meter's reason, I checked only that it's true of the log.
- Links, odd folder names, wrong and repeated options, mistyped years from 0026 to 9999, odd
  spellings of numbers and events, and a full disk. None panicked. See 15 and 16 below.
- A year with `--by-day`. 100 zones with tanks and hourly readings, joined differently each day, took
  2 seconds. With daily readings and many short leaks, 2,000 meters took 7, and 5,000 took 31.

### For the owner to decide
The worst come first. The numbers, and the campus of one sound zone, carry on from above.

10. **With `--by-day`, giving a meter a limit can remove its caution.** Both meters are read every
    12 hours for five days. The building's shows the same from 12-02 12:00 to 12-03 12:00, and then
    catches up. The sound zone gets a leak of 12,000 liters on 12-02, with a caution. Add a limit of
    2,000, and the leak stays but the caution goes. The only warning is for 12-03 to 12-05. Rule 9
    in NOTES.md asks for the caution, but another rule distrusts the reading before a jump. Should
    that reading still count toward a standstill?
11. **A replacement that's recorded at the wrong time can count as use.** The building's dial starts
    at 5,000,000, has no limit and is read hourly for five days. It's changed just after 12-03 14:00,
    and the only row that's added is `replaced`, at 0 liters, with the date alone.
    `--by-day --from "2026-12-01 06:00"` charges Rs 71,932 of a Rs 1,596 bill, and shows a surplus
    and a fall. A limit stops that charge. With a higher new dial, a row that's 30 minutes late can
    do the same. README.md names this risk only for a replacement that's unrecorded.
12. **A dial that's read in whole kiloliters gives false leaks and baselines.** The zone passes 200
    liters an hour for ten days. The dials are 500 liters out of step, and are read hourly, rounded
    down to 1,000. `--by-day` finds two leaks of at least 820 liters, and the baseline is 0 with a
    tolerance of 0. No accuracy in percent can cover that. Should a meter have one in liters too?
13. **A tank gauge that sticks gets no caution or warning.** The well gives 2,000 liters an hour for
    three days, and half goes into a tank whose hourly level never changes. The zone is flagged for
    at least 66,680 liters, with no other sign.
14. **A small supply sets the price of all the water that's drawn from a tank.** A tank gives 100,000
    liters in a day. If the well gave 1,000, and a cancelled load's slip has 0 liters for Rs 500, the
    building pays Rs 51,914 of a Rs 514 bill. If the well gave 1 liter and there's no slip, rounding
    makes its Rs 14 into Rs 10 per kL.
15. **A slip that's entered twice can count twice,** if its number is once `4411` and once `04411`,
    or has a no-break space after it. There's no warning.
16. **Monthly folders can't share a file by a link.** If places.csv links to a file outside the
    folder, the run stops with exit code 2, and tells the operator to edit package.stet. A link to
    the whole folder works.
17. **A logger that drifts gets no baseline.** Readings 3,601 seconds apart give `-` and 0 nights
    out of ten.
