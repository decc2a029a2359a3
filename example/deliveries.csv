slip,time,from,to,liters,rupees
4411,2026-12-01 07:00,Varthur Tankers,Main sump,12000,1500.00
4412,2026-12-01 10:00,Varthur Tankers,Main sump,12000,1500.00
4413,2026-12-01 13:00,Varthur Tankers,Main sump,12000,1500.00
4414,2026-12-01 16:00,Varthur Tankers,Main sump,12000,1500.00
4415,2026-12-02 07:00,Varthur Tankers,Main sump,12000,1500.00
4416,2026-12-02 10:00,Varthur Tankers,Main sump,12000,1500.00
4417,2026-12-02 13:00,Varthur Tankers,Main sump,12000,1500.00
4418,2026-12-02 16:00,Varthur Tankers,Main sump,12000,1500.00
4419,2026-12-03 07:00,Varthur Tankers,Main sump,12000,1500.00
4420,2026-12-03 10:00,Varthur Tankers,Main sump,12000,1500.00
4421,2026-12-03 13:00,Varthur Tankers,Main sump,12000,1500.00
4422,2026-12-03 16:00,Varthur Tankers,Main sump,12000,1500.00
