place,kind,rupees_per_kl,slip_accuracy_percent
Borewell,well,14.00,
Varthur Tankers,tanker,,3
STP,treatment_plant,22.00,
Main sump,zone,,
North loop,zone,,
South loop,zone,,
Food court line,zone,,
Flush ring,recycled_zone,,
Tower A,building,,
Tower B,building,,
Food court,building,,
Storm drain,drain,,
