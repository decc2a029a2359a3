#!/bin/sh
# A year of hourly readings from 200 meters, which is 1.7 million rows. Zone z loses z liters an hour.
# The meters into the zones have limits, and the one out of zone 50 sticks for the last two days.
set -eu

mkdir campus
awk 'BEGIN {
  zones = 100
  print "place,kind,rupees_per_kl,slip_accuracy_percent\nwell,well,10," > "campus/places.csv"
  print "meter,from,to,accuracy_percent,max_liters_per_hour" > "campus/meters.csv"
  print "meter,time,liters,event" > "campus/readings.csv"
  print "tank,zone,capacity_liters,accuracy_liters" > "campus/tanks.csv"
  print "tank,time,liters" > "campus/levels.csv"
  print "slip,time,from,to,liters,rupees" > "campus/deliveries.csv"
  for (z = 1; z <= zones; z++) {
    print "zone" z ",zone,,\nhall" z ",building,," > "campus/places.csv"
    print "in" z ",well,zone" z ",2,1100\nout" z ",zone" z ",hall" z ",2," > "campus/meters.csv"
  }

  split("31 28 31 30 31 30 31 31 30 31 30 31", days)
  for (m = 1; m <= 12; m++) for (d = 1; d <= days[m]; d++) for (h = 0; h < 24; h++) {
    time = sprintf("2026-%02d-%02d %02d:00", m, d, h)
    for (z = 1; z <= zones; z++) {
      used = z == 50 && n > 8711 ? 8711000 : n * 1000
      printf "in%d,%s,%d,\nout%d,%s,%d,\n", z, time, n * (1000 + z), z, time, used > "campus/readings.csv"
    }
    n++
  }
}'

"$PROGRAM" campus > out

# Zone z is flagged if z > 2% of (2000 + z), which holds from 41 on.
[ "$(grep -c FLAGGED out)" = 60 ]
grep -Eq '^ +1 +zone100 +875,900 +367,878 +508,022 +8,759.00$' out
grep -Eq '^zone100 +1,100 +22 +365$' out
[ "$(grep '^Before digging' out)" = \
  "Before digging in zone50, check meter out50. It didn't move from 2026-12-29 23:00 to 2026-12-31 23:00." ]

# The report by day has to take under ten seconds. A steady loss is surest over the whole year.
timeout 10 "$PROGRAM" campus --by-day > by_day
year='2026-01-01 00:00  2026-12-31 23:00'
[ "$(grep -Ec '^ +[0-9]+  zone' by_day)" = 60 ]
[ "$(grep -c "$year" by_day)" = 60 ]
grep -Eq "^ +1 +zone100 +$year +875,900 +367,878 +508,022 +8,759.00\$" by_day
[ "$(grep -c FLAGGED by_day)" = $((60 * 365)) ]
grep -Eq '^hall50 +8,711,000 +0 +0 +87,110.00$' by_day
[ "$(grep '^Before digging' by_day)" = "$(grep '^Before digging' out)" ]

# Each of 1,000 tankers now brings a load every day, and tanker t's has 8t liters for t rupees.
awk 'BEGIN {
  split("31 28 31 30 31 30 31 31 30 31 30 31", days)
  for (t = 1; t <= 1000; t++) {
    print "tanker" t ",tanker,,3" >> "campus/places.csv"
    for (m = 1; m <= 12; m++) for (d = 1; d <= days[m]; d++) {
      printf "%d-%d,2026-%02d-%02d 10:00,tanker%d,hall1,%d,%d\n", m, d, m, d, t, 8 * t, t >> "campus/deliveries.csv"
    }
  }
}'

"$PROGRAM" campus --suppliers | sed -n '/^SUPPLIERS$/,/^$/p' > suppliers
[ "$(grep -c '^tanker' suppliers)" = 1000 ]
sed -n 3p suppliers | grep -Eq '^tanker1000 +365 +2,920,000 +365,000.00 +125.00 +0.1%$'
grep -Eq '^Total +365,000 +1,461,460,000 +182,682,500.00 +125.00 +61.4%$' suppliers
timeout 10 "$PROGRAM" campus --by-day --suppliers > by_day
sed -n '/^SUPPLIERS$/,/^$/p' by_day | diff suppliers -
