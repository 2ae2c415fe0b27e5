date,stage,discharge
2025-08-14,0.560,0.41
2025-07-22,0.700,1.93
2025-06-03,0.880,5.74
2025-10-21,1.150,15.1
2025-04-29,1.520,27.1
2025-11-30,2.140,53.3
2026-01-12,2.870,90.4
2025-03-08,3.480,131
2026-02-17,3.950,186
2026-02-18,4.300,237
2024-12-09,4.620,281
