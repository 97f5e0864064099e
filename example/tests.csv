date,pump,result,shown_litres,measured_litres
2026-09-01,1,passed,20.00,19.98
2026-09-01,2,passed,20.00,20.01
2026-10-13,1,failed,20.00,19.40
2026-10-13,2,passed,20.00,20.00
2026-10-13,1,passed,20.00,20.00
