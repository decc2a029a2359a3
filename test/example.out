Water balance from 2026-12-01 00:00 to 2026-12-04 00:00

LOSSES BEYOND METER ERROR (liters)
Rank  Zone                            Loss  Tolerance  Lost at least  Cost of loss (Rs)
   1  North loop                    31,444      5,145         26,299           2,191.20
   2  South loop + Food court line  12,961      5,575          7,386             903.20

ZONES (liters)
Zone                           Inflow  Outflow  Storage change  Unexplained  Tolerance  Result
North loop                    144,329  112,885               0       31,444      5,145  FLAGGED
South loop + Food court line  145,850  132,889               0       12,961      5,575  FLAGGED
Main sump                     287,039  302,267         -16,000          772     14,227  within tolerance
Flush ring                    132,295  126,442           4,500        1,353      8,161  within tolerance

OVERNIGHT BASELINE, 02:00-04:00 (liters an hour)
Zone or building              Flow  Tolerance  Nights
North loop                     534         12       3
South loop + Food court line   321          7       3
Main sump                      -19        558       3
Flush ring                     120        301       3
Tower A                        186          5       3
Tower B                          -          -       0
Food court                       -          -       0

CAMPUS (liters)
New supply           287,039
  from wells         143,039
  from tankers       144,000
Recycled             120,207
Inflow               407,246
  used by buildings  371,326
  drained                890
  storage change     -11,500
  unexplained         46,530
Reuse share            30.7%

BUILDINGS (liters)
Building       Used    Fresh  Recycled  Reuse share  Cost (Rs)
Tower A     185,842  119,551    66,291        35.7%   9,789.41
Tower B     135,594   87,805    47,789        35.2%   7,170.12
Food court   49,890   49,890         0         0.0%   3,476.63

COST (Rs)
Fresh water                           20,002.55  69.69 per kL
Recycled water                         2,644.55  22.00 per kL
Total                                 22,647.10
  charged to buildings                20,436.16
  lost, drained, stored or unmetered   2,210.94

WARNINGS
Meter food-line was reported failed at 2026-12-03 00:00. South loop and Food court line are balanced as one.
