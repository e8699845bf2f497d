IESNA:LM-63-2002
[TEST] Made-up data
[TESTLAB] None
[ISSUEDATE] 2027-01-07
[MANUFAC] Example Lighting
[LUMINAIRE] Downlight with an oval beam
TILT=NONE
1 -1 1 73 17 1 2 -0.1 -0.1 0
1 1 12
0.0 2.5 5.0 7.5 10.0 12.5 15.0 17.5 20.0 22.5 25.0 27.5 30.0 32.5 35.0 37.5 40.0 42.5 45.0 47.5 50.0 52.5 55.0 57.5 60.0
62.5 65.0 67.5 70.0 72.5 75.0 77.5 80.0 82.5 85.0 87.5 90.0 92.5 95.0 97.5 100.0 102.5 105.0 107.5 110.0 112.5 115.0
117.5 120.0 122.5 125.0 127.5 130.0 132.5 135.0 137.5 140.0 142.5 145.0 147.5 150.0 152.5 155.0 157.5 160.0 162.5 165.0
167.5 170.0 172.5 175.0 177.5 180.0 0.0 22.5 45.0 67.5 90.0 112.5 135.0 157.5 180.0 202.5 225.0 247.5 270.0 292.5 315.0
337.5 360.0 1200.0 1186.1 1150.6 1094.0 1020.2 933.6 839.3 742.2 646.8 556.8 474.8 402.5 340.5 288.9 246.7 212.9 186.2
165.2 148.5 135.1 124.1 114.6 106.2 98.3 90.9 83.5 76.2 68.9 61.5 54.1 46.5 38.9 31.2 23.5 15.7 7.8 0.0 0.0 0.0 0.0 0.0
0.0 0.0 0.0 0.0 0.0 0.0 0.0 0.0 0.0 0.0 0.0 0.0 0.0 0.0 0.0 0.0 0.0 0.0 0.0 0.0 0.0 0.0 0.0 0.0 0.0 0.0 0.0 0.0 0.0 0.0
0.0 0.0 1200.0 1190.2 1156.6 1102.9 1032.6 949.6 858.6 764.2 670.5 581.1 498.7 425.0 361.0 306.9 262.0 225.5 196.2 172.9
154.4 139.4 127.2 116.8 107.7 99.4 91.6 84.1 76.6 69.2 61.8 54.3 46.7 39.0 31.3 23.5 15.7 7.9 0.0 0.0 0.0 0.0 0.0 0.0
0.0 0.0 0.0 0.0 0.0 0.0 0.0 0.0 0.0 0.0 0.0 0.0 0.0 0.0 0.0 0.0 0.0 0.0 0.0 0.0 0.0 0.0 0.0 0.0 0.0 0.0 0.0 0.0 0.0 0.0
0.0 1200.0 1191.5 1162.8 1116.6 1055.5 982.4 900.9 814.7 727.1 641.2 559.7 484.6 416.9 357.5 306.4 263.2 227.3 197.8
173.7 154.1 137.9 124.5 113.0 103.0 94.0 85.6 77.6 69.8 62.1 54.4 46.8 39.1 31.3 23.5 15.7 7.9 0.0 0.0 0.0 0.0 0.0 0.0
0.0 0.0 0.0 0.0 0.0 0.0 0.0 0.0 0.0 0.0 0.0 0.0 0.0 0.0 0.0 0.0 0.0 0.0 0.0 0.0 0.0 0.0 0.0 0.0 0.0 0.0 0.0 0.0 0.0 0.0
0.0 1200.0 1190.8 1167.0 1128.6 1077.2 1014.9 944.3 868.0 788.7 708.9 630.9 556.5 487.3 424.1 367.5 317.8 274.7 237.9
206.8 180.6 158.8 140.4 124.9 111.6 100.1 89.8 80.3 71.6 63.2 55.1 47.1 39.2 31.4 23.6 15.7 7.9 0.0 0.0 0.0 0.0 0.0 0.0
0.0 0.0 0.0 0.0 0.0 0.0 0.0 0.0 0.0 0.0 0.0 0.0 0.0 0.0 0.0 0.0 0.0 0.0 0.0 0.0 0.0 0.0 0.0 0.0 0.0 0.0 0.0 0.0 0.0 0.0
0.0 1200.0 1192.6 1170.9 1135.7 1088.3 1030.6 964.7 893.0 817.7 741.1 665.2 592.0 522.7 458.5 400.0 347.8 301.7 261.6
227.1 197.7 172.8 151.7 133.7 118.4 105.2 93.5 83.0 73.4 64.5 55.9 47.7 39.6 31.6 23.7 15.8 7.9 0.0 0.0 0.0 0.0 0.0 0.0
0.0 0.0 0.0 0.0 0.0 0.0 0.0 0.0 0.0 0.0 0.0 0.0 0.0 0.0 0.0 0.0 0.0 0.0 0.0 0.0 0.0 0.0 0.0 0.0 0.0 0.0 0.0 0.0 0.0 0.0
0.0 1200.0 1191.7 1167.9 1129.5 1078.0 1015.7 945.0 868.7 789.3 709.5 631.4 557.0 487.6 424.4 367.8 318.0 274.9 238.1
206.9 180.8 158.9 140.5 125.0 111.7 100.1 89.8 80.4 71.6 63.2 55.1 47.2 39.3 31.4 23.6 15.7 7.9 0.0 0.0 0.0 0.0 0.0 0.0
0.0 0.0 0.0 0.0 0.0 0.0 0.0 0.0 0.0 0.0 0.0 0.0 0.0 0.0 0.0 0.0 0.0 0.0 0.0 0.0 0.0 0.0 0.0 0.0 0.0 0.0 0.0 0.0 0.0 0.0
0.0 1200.0 1191.0 1162.3 1116.1 1055.0 982.0 900.5 814.3 726.7 640.9 559.5 484.3 416.7 357.4 306.3 263.1 227.2 197.7
173.7 154.0 137.9 124.4 113.0 103.0 93.9 85.5 77.5 69.7 62.1 54.4 46.7 39.0 31.3 23.5 15.7 7.9 0.0 0.0 0.0 0.0 0.0 0.0
0.0 0.0 0.0 0.0 0.0 0.0 0.0 0.0 0.0 0.0 0.0 0.0 0.0 0.0 0.0 0.0 0.0 0.0 0.0 0.0 0.0 0.0 0.0 0.0 0.0 0.0 0.0 0.0 0.0 0.0
0.0 1200.0 1189.9 1156.3 1102.7 1032.3 949.4 858.4 764.0 670.3 580.9 498.5 424.9 361.0 306.8 261.9 225.4 196.2 172.9
154.3 139.4 127.1 116.8 107.7 99.4 91.6 84.0 76.6 69.2 61.8 54.2 46.7 39.0 31.3 23.5 15.7 7.9 0.0 0.0 0.0 0.0 0.0 0.0
0.0 0.0 0.0 0.0 0.0 0.0 0.0 0.0 0.0 0.0 0.0 0.0 0.0 0.0 0.0 0.0 0.0 0.0 0.0 0.0 0.0 0.0 0.0 0.0 0.0 0.0 0.0 0.0 0.0 0.0
0.0 1200.0 1185.9 1150.4 1093.9 1020.0 933.4 839.2 742.1 646.7 556.7 474.7 402.4 340.5 288.8 246.7 212.9 186.2 165.1
148.5 135.1 124.0 114.6 106.1 98.3 90.8 83.5 76.2 68.9 61.5 54.1 46.5 38.9 31.2 23.5 15.7 7.8 0.0 0.0 0.0 0.0 0.0 0.0
0.0 0.0 0.0 0.0 0.0 0.0 0.0 0.0 0.0 0.0 0.0 0.0 0.0 0.0 0.0 0.0 0.0 0.0 0.0 0.0 0.0 0.0 0.0 0.0 0.0 0.0 0.0 0.0 0.0 0.0
0.0 1200.0 1186.3 1152.8 1099.3 1029.2 946.5 855.8 761.7 668.3 579.2 497.0 423.6 359.9 305.9 261.1 224.7 195.6 172.3
153.8 139.0 126.7 116.4 107.3 99.1 91.3 83.8 76.4 69.0 61.6 54.1 46.5 38.9 31.2 23.5 15.7 7.8 0.0 0.0 0.0 0.0 0.0 0.0
0.0 0.0 0.0 0.0 0.0 0.0 0.0 0.0 0.0 0.0 0.0 0.0 0.0 0.0 0.0 0.0 0.0 0.0 0.0 0.0 0.0 0.0 0.0 0.0 0.0 0.0 0.0 0.0 0.0 0.0
0.0 1200.0 1191.9 1163.1 1116.9 1055.8 982.7 901.2 814.9 727.3 641.4 559.9 484.7 417.1 357.6 306.5 263.3 227.4 197.9
173.8 154.1 138.0 124.5 113.1 103.0 94.0 85.6 77.6 69.8 62.1 54.4 46.8 39.1 31.3 23.5 15.7 7.9 0.0 0.0 0.0 0.0 0.0 0.0
0.0 0.0 0.0 0.0 0.0 0.0 0.0 0.0 0.0 0.0 0.0 0.0 0.0 0.0 0.0 0.0 0.0 0.0 0.0 0.0 0.0 0.0 0.0 0.0 0.0 0.0 0.0 0.0 0.0 0.0
0.0 1200.0 1191.6 1167.9 1129.4 1077.9 1015.6 945.0 868.6 789.3 709.4 631.4 556.9 487.6 424.4 367.8 318.0 274.9 238.1
206.9 180.8 158.9 140.5 125.0 111.7 100.1 89.8 80.4 71.6 63.2 55.1 47.2 39.3 31.4 23.6 15.7 7.9 0.0 0.0 0.0 0.0 0.0 0.0
0.0 0.0 0.0 0.0 0.0 0.0 0.0 0.0 0.0 0.0 0.0 0.0 0.0 0.0 0.0 0.0 0.0 0.0 0.0 0.0 0.0 0.0 0.0 0.0 0.0 0.0 0.0 0.0 0.0 0.0
0.0 1200.0 1193.9 1172.2 1136.9 1089.5 1031.7 965.8 893.9 818.5 741.9 665.9 592.6 523.2 459.0 400.5 348.1 302.0 261.9
227.3 197.9 172.9 151.8 133.9 118.5 105.3 93.6 83.1 73.5 64.5 56.0 47.7 39.6 31.6 23.7 15.8 7.9 0.0 0.0 0.0 0.0 0.0 0.0
0.0 0.0 0.0 0.0 0.0 0.0 0.0 0.0 0.0 0.0 0.0 0.0 0.0 0.0 0.0 0.0 0.0 0.0 0.0 0.0 0.0 0.0 0.0 0.0 0.0 0.0 0.0 0.0 0.0 0.0
0.0 1200.0 1189.6 1165.8 1127.5 1076.1 1013.9 943.3 867.1 787.9 708.2 630.3 556.0 486.8 423.6 367.1 317.4 274.4 237.7
206.6 180.5 158.6 140.3 124.8 111.5 100.0 89.7 80.3 71.5 63.1 55.0 47.1 39.2 31.4 23.5 15.7 7.8 0.0 0.0 0.0 0.0 0.0 0.0
0.0 0.0 0.0 0.0 0.0 0.0 0.0 0.0 0.0 0.0 0.0 0.0 0.0 0.0 0.0 0.0 0.0 0.0 0.0 0.0 0.0 0.0 0.0 0.0 0.0 0.0 0.0 0.0 0.0 0.0
0.0 1200.0 1190.0 1161.3 1115.2 1054.1 981.2 899.8 813.6 726.1 640.4 559.0 483.9 416.4 357.1 306.0 262.9 227.0 197.6
173.5 153.9 137.8 124.3 112.9 102.9 93.8 85.5 77.5 69.7 62.0 54.4 46.7 39.0 31.3 23.5 15.7 7.9 0.0 0.0 0.0 0.0 0.0 0.0
0.0 0.0 0.0 0.0 0.0 0.0 0.0 0.0 0.0 0.0 0.0 0.0 0.0 0.0 0.0 0.0 0.0 0.0 0.0 0.0 0.0 0.0 0.0 0.0 0.0 0.0 0.0 0.0 0.0 0.0
0.0 1200.0 1189.6 1156.0 1102.4 1032.0 949.1 858.2 763.8 670.1 580.8 498.4 424.8 360.9 306.7 261.8 225.4 196.1 172.8
154.3 139.4 127.1 116.7 107.6 99.3 91.6 84.0 76.6 69.2 61.7 54.2 46.7 39.0 31.3 23.5 15.7 7.9 0.0 0.0 0.0 0.0 0.0 0.0
0.0 0.0 0.0 0.0 0.0 0.0 0.0 0.0 0.0 0.0 0.0 0.0 0.0 0.0 0.0 0.0 0.0 0.0 0.0 0.0 0.0 0.0 0.0 0.0 0.0 0.0 0.0 0.0 0.0 0.0
0.0 1200.0 1186.1 1150.6 1094.0 1020.2 933.6 839.3 742.2 646.8 556.8 474.8 402.5 340.5 288.9 246.7 212.9 186.2 165.2
148.5 135.1 124.1 114.6 106.2 98.3 90.9 83.5 76.2 68.9 61.5 54.1 46.5 38.9 31.2 23.5 15.7 7.8 0.0 0.0 0.0 0.0 0.0 0.0
0.0 0.0 0.0 0.0 0.0 0.0 0.0 0.0 0.0 0.0 0.0 0.0 0.0 0.0 0.0 0.0 0.0 0.0 0.0 0.0 0.0 0.0 0.0 0.0 0.0 0.0 0.0 0.0 0.0 0.0
0.0
