meter,time,liters,event
well,2026-12-01 00:00,4060229,
north,2026-12-01 00:00,5188505,
south,2026-12-01 00:00,1830838,
food-line,2026-12-01 00:00,6744754,
tower-a,2026-12-01 00:00,8134246,
tower-b,2026-12-01 00:00,2700003,
food,2026-12-01 00:00,1611631,
stp,2026-12-01 00:00,1215938,
top-up,2026-12-01 00:00,432477,
flush-a,2026-12-01 00:00,6837579,
flush-b,2026-12-01 00:00,4954919,
overflow,2026-12-01 00:00,1087289,
well,2026-12-01 02:00,4064202,
north,2026-12-01 02:00,5189595,
south,2026-12-01 02:00,1831504,
food-line,2026-12-01 02:00,6744861,
tower-a,2026-12-01 02:00,8134492,
stp,2026-12-01 02:00,1219277,
top-up,2026-12-01 02:00,432477,
flush-a,2026-12-01 02:00,6837738,
flush-b,2026-12-01 02:00,4955034,
overflow,2026-12-01 02:00,1087289,
well,2026-12-01 04:00,4068176,
north,2026-12-01 04:00,5190693,
south,2026-12-01 04:00,1832181,
food-line,2026-12-01 04:00,6744972,
tower-a,2026-12-01 04:00,8134747,
stp,2026-12-01 04:00,1222616,
top-up,2026-12-01 04:00,432477,
flush-a,2026-12-01 04:00,6837903,
flush-b,2026-12-01 04:00,4955153,
overflow,2026-12-01 04:00,1087289,
well,2026-12-02 00:00,4107909,
north,2026-12-02 00:00,5236746,
south,2026-12-02 00:00,1879607,
food-line,2026-12-02 00:00,6761142,
tower-a,2026-12-02 00:00,8172005,
tower-b,2026-12-02 00:00,2727765,
food,2026-12-02 00:00,1628319,
stp,2026-12-02 00:00,1256007,
top-up,2026-12-02 00:00,436506,
flush-a,2026-12-02 00:00,6861982,
flush-b,2026-12-02 00:00,4972511,
overflow,2026-12-02 00:00,1087289,
well,2026-12-02 02:00,4111882,
north,2026-12-02 02:00,5237830,
south,2026-12-02 02:00,1880267,
food-line,2026-12-02 02:00,6761247,
tower-a,2026-12-02 02:00,8172245,
stp,2026-12-02 02:00,1259346,
top-up,2026-12-02 02:00,436506,
flush-a,2026-12-02 02:00,6862138,
flush-b,2026-12-02 02:00,4972624,
overflow,2026-12-02 02:00,1087289,
well,2026-12-02 04:00,4115855,
north,2026-12-02 04:00,5238889,
south,2026-12-02 04:00,1880898,
food-line,2026-12-02 04:00,6761341,
tower-a,2026-12-02 04:00,8172461,
stp,2026-12-02 04:00,1262685,
top-up,2026-12-02 04:00,436506,
flush-a,2026-12-02 04:00,6862277,
flush-b,2026-12-02 04:00,4972724,
overflow,2026-12-02 04:00,1087289,
tower-a,2026-12-02 11:00,8181871,
tower-a,2026-12-02 11:00,12,replaced
well,2026-12-03 00:00,4155588,
north,2026-12-03 00:00,5284235,
south,2026-12-03 00:00,1927503,
food-line,2026-12-03 00:00,,failed
tower-a,2026-12-03 00:00,27159,
tower-b,2026-12-03 00:00,2754979,
food,2026-12-03 00:00,1644677,
stp,2026-12-03 00:00,1296076,
top-up,2026-12-03 00:00,440536,
flush-a,2026-12-03 00:00,6885903,
flush-b,2026-12-03 00:00,4989757,
overflow,2026-12-03 00:00,1088179,
well,2026-12-03 02:00,4159562,
north,2026-12-03 02:00,5285312,
south,2026-12-03 02:00,1928156,
tower-a,2026-12-03 02:00,27393,
stp,2026-12-03 02:00,1299415,
top-up,2026-12-03 02:00,440536,
flush-a,2026-12-03 02:00,6886055,
flush-b,2026-12-03 02:00,4989866,
overflow,2026-12-03 02:00,1088179,
well,2026-12-03 04:00,4163535,
north,2026-12-03 04:00,5286381,
south,2026-12-03 04:00,1928798,
tower-a,2026-12-03 04:00,27619,
stp,2026-12-03 04:00,1302754,
top-up,2026-12-03 04:00,440536,
flush-a,2026-12-03 04:00,6886201,
flush-b,2026-12-03 04:00,4989971,
overflow,2026-12-03 04:00,1088179,
well,2026-12-04 00:00,4203268,
north,2026-12-04 00:00,5332834,
south,2026-12-04 00:00,1976688,
tower-a,2026-12-04 00:00,65272,
tower-b,2026-12-04 00:00,2783002,
food,2026-12-04 00:00,1661521,
stp,2026-12-04 00:00,1336145,
top-up,2026-12-04 00:00,444565,
flush-a,2026-12-04 00:00,6910536,
flush-b,2026-12-04 00:00,5007514,
overflow,2026-12-04 00:00,1088179,
