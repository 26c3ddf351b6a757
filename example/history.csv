bus,date,inspection,odometer
101,2026-01-02,large,104200
101,2026-12-03,medium,135700
102,2026-01-22,large,201450
102,2026-07-21,medium,217600
102,2026-11-12,small,227900
103,2026-09-14,large,88000
103,2026-11-16,small,94100
104,2026-09-17,large,152300
104,2026-11-17,small,158100
105,2026-10-26,large,64000
105,2026-12-01,small,69500
106,2026-01-05,large,240100
106,2026-07-03,medium,254900
106,2026-12-29,medium,269800
107,2026-12-14,large,310
108,2026-07-20,large,176500
108,2026-11-18,small,188000
