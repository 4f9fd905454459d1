year,loss
1,2730.13
2,1225.92
2,1057.30
2,1878.18
3,214.45
4,1911.53
4,682.31
5,1300.63
5,873.77
6,452.89
6,92.59
6,658.62
7,329.56
7,2821.10
7,637.75
9,1577.82
9,426.66
9,688.96
11,1669.68
11,99.48
11,84.73
14,2023.52
15,283.80
16,2478.87
16,679.27
19,1162.71
22,121.76
23,2868.53
27,1304.68
28,624.59
29,920.14
30,543.02
30,611.73
30,2193.96
32,1755.37
32,1813.37
33,1412.42
37,3289.68
38,685.95
38,4765.11
39,100.51
43,2194.05
44,341.47
46,885.36
46,360.73
47,271.01
48,2704.51
49,8514.64
51,1667.21
52,644.37
52,212.22
53,4810.50
54,3977.94
54,209.63
54,992.13
55,568.92
55,1253.26
56,357.45
56,775.36
57,2011.03
57,844.93
58,1458.23
60,1835.33
60,3419.91
62,1568.39
62,2124.90
63,987.93
64,1492.72
65,11406.71
68,512.18
69,584.07
70,463.58
71,630.55
71,974.92
71,896.66
73,2587.65
74,1949.96
75,265.69
75,542.94
77,1204.60
77,749.21
80,934.76
80,159.38
80,1660.23
81,3274.72
82,1283.30
84,9817.54
87,260.84
88,1318.28
88,1021.43
89,808.07
92,431.05
92,305.45
93,3150.70
93,1001.92
93,579.08
94,967.30
95,3532.53
95,139.15
95,5116.73
96,744.08
96,347.59
97,1971.94
98,1761.82
99,2923.53
99,6433.85
99,633.22
100,1109.79
