date,pump,receipt,litres,dollars_per_litre,account
2026-09-01,1,5001,108.53,2.459,
2026-09-01,1,5002,465.50,2.459,Kidman Freight
2026-09-01,2,5003,70.64,2.459,
2026-09-01,1,5004,497.23,2.459,Kidman Freight
2026-09-02,1,5005,95.51,2.459,
2026-09-02,1,5006,117.64,2.459,Shire Council
2026-09-02,2,5007,192.30,2.459,
2026-09-02,1,5008,94.30,2.459,Bulloo Downs
2026-09-03,1,5009,192.63,2.459,
2026-09-03,1,5010,188.07,2.459,Bulloo Downs
2026-09-03,2,5011,86.37,2.459,
2026-09-03,1,5012,160.32,2.459,Bulloo Downs
2026-09-04,1,5013,73.87,2.459,Bulloo Downs
2026-09-04,1,5014,113.98,2.459,Shire Council
2026-09-04,2,5015,477.68,2.459,Kidman Freight
2026-09-04,1,5016,99.57,2.459,
2026-09-05,1,5017,74.30,2.459,Bulloo Downs
2026-09-05,1,5018,194.47,2.459,Shire Council
2026-09-05,2,5019,205.42,2.459,
2026-09-05,1,5020,172.79,2.459,Shire Council
2026-09-06,1,5021,126.23,2.459,
2026-09-06,1,5022,106.11,2.459,Shire Council
2026-09-06,2,5023,322.59,2.459,Kidman Freight
2026-09-06,1,5024,101.54,2.459,Bulloo Downs
2026-09-07,1,5025,72.97,2.459,
2026-09-07,1,5026,531.86,2.459,Kidman Freight
2026-09-07,2,5027,143.02,2.459,Bulloo Downs
2026-09-07,1,5028,565.40,2.459,Kidman Freight
2026-09-08,1,5029,126.05,2.459,
2026-09-08,1,5030,161.60,2.459,
2026-09-08,2,5031,374.34,2.459,Kidman Freight
2026-09-08,1,5032,129.75,2.459,Bulloo Downs
2026-09-09,1,5033,161.51,2.519,Bulloo Downs
2026-09-09,1,5034,204.69,2.519,
2026-09-09,2,5035,194.31,2.519,
2026-09-09,1,5036,104.40,2.519,
2026-09-10,1,5037,112.97,2.519,
2026-09-10,1,5038,106.55,2.519,
2026-09-10,2,5039,66.85,2.519,
2026-09-10,1,5040,203.35,2.519,
2026-09-11,1,5041,177.58,2.519,Bulloo Downs
2026-09-11,1,5042,62.91,2.519,Bulloo Downs
2026-09-11,2,5043,111.47,2.519,Bulloo Downs
2026-09-11,1,5044,184.04,2.519,
2026-09-12,1,5045,168.81,2.519,Shire Council
2026-09-12,1,5046,106.95,2.519,
2026-09-12,2,5047,203.05,2.519,
2026-09-12,1,5048,81.83,2.519,Bulloo Downs
2026-09-13,1,5049,519.46,2.519,Kidman Freight
2026-09-13,1,5050,113.01,2.519,
2026-09-13,2,5051,118.13,2.519,
2026-09-13,1,5052,326.31,2.519,Kidman Freight
2026-09-14,1,5053,151.43,2.519,Bulloo Downs
2026-09-14,1,5054,691.79,2.519,Kidman Freight
2026-09-14,2,5055,662.44,2.519,Kidman Freight
2026-09-14,1,5056,69.49,2.519,
2026-09-15,1,5057,177.94,2.519,
2026-09-15,1,5058,168.29,2.519,Shire Council
2026-09-15,2,5059,157.04,2.519,
2026-09-15,1,5060,138.51,2.519,Shire Council
2026-09-16,1,5061,193.58,2.519,
2026-09-16,1,5062,183.81,2.519,Bulloo Downs
2026-09-16,2,5063,543.23,2.519,Kidman Freight
2026-09-16,1,5064,136.44,2.519,
2026-09-17,1,5065,130.21,2.519,
2026-09-17,1,5066,266.59,2.519,Kidman Freight
2026-09-17,2,5067,449.58,2.519,Kidman Freight
2026-09-17,1,5068,623.97,2.519,Kidman Freight
2026-09-18,1,5069,98.78,2.549,Bulloo Downs
2026-09-18,1,5070,183.57,2.549,
2026-09-18,2,5071,641.37,2.549,Kidman Freight
2026-09-18,1,5072,112.00,2.549,
2026-09-19,1,5073,150.46,2.549,Bulloo Downs
2026-09-19,1,5074,124.47,2.549,Shire Council
2026-09-19,2,5075,139.09,2.549,
2026-09-19,1,5076,128.82,2.549,
2026-09-20,1,5077,113.85,2.549,
2026-09-20,1,5078,609.78,2.549,Kidman Freight
2026-09-20,2,5079,190.37,2.549,Bulloo Downs
2026-09-20,1,5080,94.44,2.549,Shire Council
2026-09-21,1,5081,114.16,2.549,Bulloo Downs
2026-09-21,1,5082,680.33,2.549,Kidman Freight
2026-09-21,2,5083,197.38,2.549,
2026-09-21,1,5084,213.88,2.549,Bulloo Downs
2026-09-22,1,5085,80.42,2.549,Shire Council
2026-09-22,1,5086,166.75,2.549,Bulloo Downs
2026-09-22,2,5087,199.21,2.549,
2026-09-22,1,5088,506.14,2.549,Kidman Freight
2026-09-23,1,5089,667.37,2.549,Kidman Freight
2026-09-23,1,5090,187.68,2.549,
2026-09-23,2,5091,207.58,2.549,
2026-09-23,1,5092,157.60,2.549,
2026-09-24,1,5093,645.05,2.549,Kidman Freight
2026-09-24,1,5094,68.54,2.549,Shire Council
2026-09-24,2,5095,85.90,2.549,
2026-09-24,1,5096,112.90,2.549,Shire Council
2026-09-25,1,5097,661.86,2.549,Kidman Freight
2026-09-25,1,5098,261.88,2.549,Kidman Freight
2026-09-25,2,5099,171.27,2.549,
2026-09-25,1,5100,138.21,2.549,
2026-09-26,1,5101,157.30,2.549,Bulloo Downs
2026-09-26,1,5102,66.62,2.549,
2026-09-26,2,5103,182.81,2.549,
2026-09-26,1,5104,204.81,2.549,Shire Council
2026-09-27,1,5105,213.58,2.509,
2026-09-27,1,5106,421.52,2.509,Kidman Freight
2026-09-27,2,5107,122.18,2.509,Bulloo Downs
2026-09-27,1,5108,634.96,2.509,Kidman Freight
2026-09-28,1,5109,292.80,2.509,Kidman Freight
2026-09-28,1,5110,206.52,2.509,
2026-09-28,2,5111,142.00,2.509,Bulloo Downs
2026-09-28,1,5112,437.15,2.509,Kidman Freight
2026-09-29,1,5113,161.91,2.509,
2026-09-29,1,5114,440.11,2.509,Kidman Freight
2026-09-29,2,5115,86.78,2.509,Shire Council
2026-09-29,1,5116,88.22,2.509,
2026-09-30,1,5117,112.25,2.509,
2026-09-30,1,5118,101.38,2.509,Bulloo Downs
2026-09-30,2,5119,173.68,2.509,
2026-09-30,1,5120,163.70,2.509,
2026-10-01,1,5121,137.48,2.509,Shire Council
2026-10-01,1,5122,143.31,2.509,
2026-10-01,2,5123,631.41,2.509,Kidman Freight
2026-10-01,1,5124,96.67,2.509,Bulloo Downs
2026-10-02,1,5125,217.73,2.509,
2026-10-02,1,5126,168.28,2.509,
2026-10-02,2,5127,205.22,2.509,Shire Council
2026-10-02,1,5128,206.05,2.509,Shire Council
2026-10-03,1,5129,209.88,2.509,Bulloo Downs
2026-10-03,1,5130,185.90,2.509,Shire Council
2026-10-03,2,5131,158.79,2.509,Shire Council
2026-10-03,1,5132,313.30,2.509,Kidman Freight
2026-10-04,1,5133,117.95,2.509,Shire Council
2026-10-04,1,5134,81.32,2.509,Bulloo Downs
2026-10-04,2,5135,156.90,2.509,
2026-10-04,1,5136,88.43,2.509,Shire Council
2026-10-05,1,5137,187.02,2.509,Shire Council
2026-10-05,1,5138,201.32,2.509,Shire Council
2026-10-05,2,5139,124.41,2.509,
2026-10-05,1,5140,112.74,2.509,
2026-10-06,1,5141,87.94,2.539,Bulloo Downs
2026-10-06,1,5142,156.60,2.539,
2026-10-06,2,5143,211.90,2.539,Shire Council
2026-10-06,1,5144,188.18,2.539,
2026-10-07,1,5145,89.18,2.539,
2026-10-07,1,5146,547.45,2.539,Kidman Freight
2026-10-07,2,5147,181.64,2.539,
2026-10-07,1,5148,87.52,2.539,
2026-10-08,1,5149,553.93,2.539,Kidman Freight
2026-10-08,1,5150,158.86,2.539,
2026-10-08,2,5151,196.44,2.539,Bulloo Downs
2026-10-08,1,5152,646.47,2.539,Kidman Freight
2026-10-09,1,5153,109.55,2.539,
2026-10-09,1,5154,179.31,2.539,
2026-10-09,2,5155,160.29,2.539,Shire Council
2026-10-09,1,5156,654.56,2.539,Kidman Freight
2026-10-10,1,5157,105.40,2.539,Bulloo Downs
2026-10-10,1,5158,514.66,2.539,Kidman Freight
2026-10-10,2,5159,89.42,2.539,Bulloo Downs
2026-10-10,1,5160,133.37,2.539,Shire Council
2026-10-11,1,5161,158.36,2.539,Shire Council
2026-10-11,1,5162,124.67,2.539,Bulloo Downs
2026-10-11,2,5163,530.45,2.539,Kidman Freight
2026-10-11,1,5164,141.81,2.539,
2026-10-12,1,5165,156.61,2.539,Bulloo Downs
2026-10-12,1,5166,205.64,2.539,Bulloo Downs
2026-10-12,2,5167,137.35,2.539,Bulloo Downs
2026-10-12,1,5168,651.65,2.539,Kidman Freight
2026-10-13,1,5169,83.80,2.539,
2026-10-13,1,5170,71.05,2.539,
2026-10-13,2,5171,211.67,2.539,
2026-10-13,1,5172,123.67,2.539,
