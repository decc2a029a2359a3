tank,zone,capacity_liters,accuracy_liters
Sump,Main sump,200000,500
Treated tank,Flush ring,80000,250
