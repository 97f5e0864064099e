date,tank,litres
2026-09-13,diesel,12000
2026-09-24,diesel,12000
2026-10-08,diesel,12000
