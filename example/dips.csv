date,tank,litres
2026-09-01,diesel,12850
2026-09-02,diesel,12380
2026-09-03,diesel,11730
2026-09-04,diesel,10950
2026-09-05,diesel,10310
2026-09-06,diesel,9670
2026-09-07,diesel,8350
2026-09-08,diesel,7560
2026-09-09,diesel,6870
2026-09-10,diesel,6390
2026-09-11,diesel,5840
2026-09-12,diesel,5310
2026-09-14,diesel,14640
2026-09-15,diesel,14000
2026-09-16,diesel,12970
2026-09-17,diesel,11470
2026-09-18,diesel,10440
2026-09-19,diesel,9900
2026-09-20,diesel,8880
2026-09-21,diesel,7680
2026-09-22,diesel,6720
2026-09-23,diesel,5500
2026-09-24,diesel,16610
2026-09-25,diesel,15390
2026-09-26,diesel,14800
2026-09-27,diesel,13450
2026-09-28,diesel,12390
2026-09-29,diesel,11630
2026-09-30,diesel,11100
2026-10-01,diesel,10100
2026-10-02,diesel,9300
2026-10-03,diesel,8470
2026-10-04,diesel,8040
2026-10-05,diesel,7420
2026-10-06,diesel,6800
2026-10-07,diesel,5890
2026-10-08,diesel,16400
2026-10-09,diesel,15310
2026-10-10,diesel,14500
2026-10-11,diesel,13530
2026-10-12,diesel,12430
2026-10-13,diesel,11940
