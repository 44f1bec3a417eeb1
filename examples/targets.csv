angle/wind,4,6,8,10,12,16,20
30,1.5,2.2,2.7,3.0,3.2,3.3,3.3
40,2.1,2.9,3.5,3.9,4.1,4.2,4.2
50,2.5,3.3,3.9,4.3,4.5,4.6,4.7
70,2.8,3.7,4.3,4.6,4.8,5.0,5.1
90,2.9,3.8,4.4,4.7,4.9,5.2,5.4
120,2.5,3.5,4.2,4.6,4.9,5.3,5.6
150,1.9,2.8,3.6,4.2,4.6,5.1,5.5
180,1.6,2.4,3.1,3.8,4.3,4.9,5.3
