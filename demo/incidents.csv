hour,kind
0.785,power dip
1.276,alarm
1.425,disk fault
1.548,disk fault
1.877,alarm
2.937,alarm
23.868,disk fault
24.222,alarm
24.267,alarm
25.768,disk fault
26.535,disk fault
26.908,alarm
42.897,alarm
50.516,disk fault
55.723,disk fault
56.433,alarm
86.247,power dip
86.375,power dip
86.466,disk fault
86.577,disk fault
87.032,disk fault
87.056,disk fault
87.149,alarm
87.378,alarm
99.038,disk fault
100.097,alarm
101.122,power dip
101.242,disk fault
101.389,disk fault
101.613,disk fault
101.635,disk fault
105.175,power dip
115.491,alarm
120.646,alarm
125.488,power dip
125.898,disk fault
126.214,alarm
126.421,alarm
145.507,power dip
145.576,disk fault
145.776,alarm
146.804,disk fault
147.053,alarm
149.529,disk fault
169.908,power dip
169.976,alarm
171.193,disk fault
171.480,disk fault
171.786,alarm
172.099,disk fault
189.473,disk fault
189.495,disk fault
189.720,alarm
190.406,alarm
202.100,disk fault
202.478,alarm
252.624,disk fault
252.975,alarm
253.805,disk fault
254.078,alarm
255.857,power dip
256.365,disk fault
274.586,power dip
293.730,disk fault
293.755,alarm
294.401,disk fault
295.215,alarm
301.993,power dip
303.050,disk fault
303.900,alarm
328.891,disk fault
330.719,power dip
330.792,disk fault
343.306,disk fault
354.799,power dip
370.053,disk fault
370.983,alarm
387.639,disk fault
388.477,power dip
388.648,alarm
389.129,alarm
403.516,disk fault
416.218,power dip
422.547,disk fault
453.999,power dip
455.227,disk fault
478.923,power dip
480.651,disk fault
480.699,alarm
521.489,disk fault
522.934,alarm
531.051,disk fault
531.583,alarm
550.560,alarm
556.579,power dip
557.077,disk fault
557.112,disk fault
557.403,disk fault
559.348,alarm
572.291,power dip
572.582,alarm
573.259,disk fault
573.502,alarm
574.068,alarm
576.576,power dip
576.597,disk fault
576.675,alarm
577.192,disk fault
577.561,alarm
577.744,disk fault
577.776,alarm
577.916,alarm
606.898,disk fault
634.352,alarm
641.816,disk fault
642.528,alarm
644.292,power dip
645.572,alarm
676.782,power dip
676.902,disk fault
805.385,power dip
805.488,disk fault
805.493,alarm
805.517,disk fault
805.707,alarm
805.727,disk fault
823.924,disk fault
824.843,alarm
836.572,alarm
839.058,alarm
841.594,disk fault
841.660,disk fault
841.898,alarm
858.911,disk fault
858.919,alarm
869.089,disk fault
869.363,disk fault
876.768,alarm
884.596,disk fault
899.943,alarm
906.415,power dip
906.448,power dip
906.454,disk fault
906.616,alarm
907.003,alarm
907.190,alarm
920.742,alarm
945.982,disk fault
995.359,disk fault
995.663,alarm
1009.397,disk fault
1014.594,disk fault
1014.904,disk fault
1014.957,alarm
1015.318,disk fault
1015.334,disk fault
1015.356,disk fault
1015.384,alarm
1015.596,alarm
1015.707,alarm
1019.246,power dip
1019.444,disk fault
1020.241,alarm
1037.309,disk fault
1037.991,alarm
1048.618,alarm
1058.455,alarm
1080.303,alarm
1091.578,power dip
1091.992,disk fault
1092.877,alarm
1093.696,alarm
1103.455,power dip
1121.056,power dip
1121.640,disk fault
1121.722,alarm
1121.972,disk fault
1122.166,disk fault
1122.335,alarm
1122.456,disk fault
1122.486,alarm
1122.666,alarm
1147.711,power dip
1147.776,power dip
1147.843,alarm
1147.998,disk fault
1148.038,alarm
1148.088,alarm
1148.089,disk fault
1148.226,disk fault
1148.264,alarm
1148.610,alarm
1186.154,disk fault
1207.253,alarm
1209.910,power dip
1210.003,disk fault
1210.024,disk fault
1210.229,alarm
1219.080,power dip
1219.093,alarm
1219.965,alarm
1220.126,power dip
1220.376,disk fault
1220.815,alarm
1221.124,disk fault
1221.230,alarm
1221.576,alarm
1223.815,disk fault
1223.855,alarm
1224.092,alarm
1224.919,disk fault
1225.104,alarm
1225.216,alarm
1227.423,alarm
1227.456,disk fault
1228.004,alarm
1243.401,alarm
1266.900,alarm
1270.353,disk fault
1282.954,disk fault
1284.763,alarm
1310.706,disk fault
1310.792,power dip
1310.906,disk fault
1320.999,disk fault
1379.581,power dip
1379.680,disk fault
1379.740,disk fault
1379.793,disk fault
1379.824,alarm
1380.070,disk fault
1380.207,disk fault
1381.205,alarm
1382.096,alarm
1386.261,disk fault
1386.341,alarm
1386.363,alarm
1386.390,disk fault
1386.623,alarm
1386.682,alarm
1387.627,alarm
1388.270,power dip
1388.284,disk fault
1388.470,disk fault
1388.599,alarm
1388.734,disk fault
1388.912,alarm
1411.717,power dip
1411.911,disk fault
1430.384,alarm
1433.796,power dip
1434.140,disk fault
1434.273,disk fault
1434.454,alarm
1434.561,disk fault
1436.259,disk fault
