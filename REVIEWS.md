# Reviews

## 2027-01-08, at d1b8a4b
**No bug found.** The cases under "For the owner to decide" follow the written rules, but could hurt.

### What I tried
- 4,000 random campuses against a model of my own, with failed, replaced, falling and jumping dials,
  rises of exactly the limit, ties, shuffled rows and periods cut between readings. The zones, the
  buildings' costs, the leaks, the buildings by day and the suppliers all matched, and `--suppliers`
  changed no other line. The model leaves out baselines, cautions, warnings and the default period,
  which I only read and tried by hand.
- Odd files: a byte-order mark, CR LF and lone CR, extra and repeated columns, `12,000`, odd times,
  Kannada and control characters in names, a supplier called Total, the largest liters and rupees,
  and each file empty, doubled and cut short. Apart from 8 below, each was read right or refused.
- 366 days of hourly readings from 200 meters, shuffled, with 40,000 slips and many failures or
  short leaks, and then with readings every 15 minutes. Either report took under 2 seconds.

### For the owner to decide
The worst come first. Unless it says otherwise, a well at Rs 14 feeds a sound zone, which passes
1,000 liters an hour to one building. Both meters are 2%, and the period starts on 2026-12-01.

1. **With `--by-day`, a logger's dropout over midnight bills a building for its whole dial.** The
   building's dial starts at 5,000,000, has no limit and is read hourly for ten days. It shows 0 from
   12-03 22:00 to 12-04 02:00, and then recovers. The building used 240,000 liters of a Rs 3,360 bill,
   but is charged Rs 74,032 for 5,288,000. The fall gets a warning for 12-03, while the jump back
   shows only as a surplus on 12-04. The ordinary report charges for none of it. The rule that a jump
   counts as use was settled before there was a report by day. Should it hold just after a fall?
   - A limit stops that charge. But if the zeros last from 12-03 12:00 to 12-07 12:00, the days
     between are still trusted. The zone gets a 72,000-liter leak, with a caution, and the building
     has 2 days missing, where 5 were touched.
2. **A well's meter that sticks partway overcharges the buildings, and no warning names it.** For 30
   days, the well gives 500 liters an hour, and a tanker 12,000 a day for Rs 1,500. The well's dial
   stops after day 10. The building is charged Rs 70,020 of a Rs 46,680 bill, where Rs 50,040 is
   right, and the tanker's share is 75.0% for a true 50%. The only signs are the zone's surplus and a
   negative last line under COST. Should a supply meter's standstill get a caution too?
3. **Slips with a date alone get no caution in the ordinary report.** Remove the times from the
   example's slips. `--from 2026-12-01 --to "2026-12-02 04:00"` then ranks the sound Main sump first,
   with at least 41,169 liters lost. `--night 00:00-04:00` takes its baseline from 2 to 12,002 liters
   an hour, with a tolerance of 668.
4. **The spelling `max_litres_per_hour` turns every limit off, without a word.** With a limit of
   2,000 under that heading, a jump of 5,000,000 in three days is charged as Rs 71,008 of a Rs 1,008
   bill. That's the usual spelling in India.
5. **With `--by-day`, a plant's failed meter can leave fresh water unpriced.** The only fresh water
   is one load of 36,000 liters for Rs 4,500, which a building draws from a tank over three days. A
   plant that serves another building has its meter out on day 2. The first building now pays
   Rs 1,500, with 24,000 liters unpriced. The ordinary report charges it the whole Rs 4,500.
6. **On a small campus, one late row can move the default period and hide a leak.** Both meters are
   read daily until 12-04 00:00, and the zone loses 80%. Record the building's meter as replaced at
   12-04 06:00. The period ends there, the well's meter fails, and the zone is unchecked, with a
   warning.
7. **A plant's slips** are the open question in NOTES.md. With 9,000 liters from a plant and 1,000
   from a tanker, the shares are 0.0% and 100.0%. The ticket, read literally, gives the plant 900%.
8. **Damage to deliveries.csv that's still valid CSV goes unnoticed.** Give the example a column of
   notes, and type a ditto mark (`"`) in it on two rows in a row. The second slip becomes part of the
   first one's note, so 11 loads are counted and not 12. Or cut off the file's last 6 bytes, and its
   last load costs Rs 15.
9. **A far-off end date is slow.** `--to 9999-12-31`, as a way to take in every slip, takes 65 seconds
   with 200 meters. `--to 2099-12-31` takes 1.

The owner has already settled these, and they behave as README.md says:
- Two rounds a day apart, with the meters read five minutes apart, call an 80% loss "within tolerance".
- A building's meter that sticks for 23 hours gets its zone flagged with no caution.
- With the plant off, a top-up of 100 liters makes 24,000 from a recycled tank fresh.
