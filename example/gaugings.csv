date,stage,discharge
2025-08-14,0.520,1.71
2025-06-03,0.780,5.21
2025-10-21,1.050,10.7
2025-04-29,1.410,21.6
2025-11-30,1.860,37.2
2026-01-12,2.340,61.5
2025-03-08,2.815,86.1
2026-02-17,3.260,118
