tank,time,liters
Sump,2026-12-01 00:00,120000
Treated tank,2026-12-01 00:00,40000
Sump,2026-12-01 02:00,122200
Treated tank,2026-12-01 02:00,43000
Sump,2026-12-01 04:00,124500
Treated tank,2026-12-01 04:00,46000
Sump,2026-12-02 00:00,114400
Treated tank,2026-12-02 00:00,41700
Sump,2026-12-02 02:00,116600
Treated tank,2026-12-02 02:00,44700
Sump,2026-12-02 04:00,118900
Treated tank,2026-12-02 04:00,47800
Sump,2026-12-03 00:00,110400
Treated tank,2026-12-03 00:00,43300
Sump,2026-12-03 02:00,112600
Treated tank,2026-12-03 02:00,46300
Sump,2026-12-03 04:00,114900
Treated tank,2026-12-03 04:00,49400
Sump,2026-12-04 00:00,104000
Treated tank,2026-12-04 00:00,44500
