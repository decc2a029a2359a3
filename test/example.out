Water balance from 2026-12-01 00:00 to 2026-12-04 00:00

LOSSES BEYOND METER ERROR (liters)
Rank  Zone                            Loss  Tolerance  Lost at least
   1  North loop                    31,444      5,145         26,299
   2  South loop + Food court line  12,961      5,575          7,386

ZONES (liters)
Zone                           Inflow  Outflow  Storage change  Unexplained  Tolerance  Result
North loop                    144,329  112,885               0       31,444      5,145  FLAGGED
South loop + Food court line  145,850  132,889               0       12,961      5,575  FLAGGED
Main sump                     287,039  302,267         -16,000          772     14,227  within tolerance
Flush ring                    132,295  126,442           4,500        1,353      8,161  within tolerance

WARNINGS
Meter food-line was reported failed at 2026-12-03 00:00. South loop and Food court line are balanced as one.
