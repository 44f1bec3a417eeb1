time,speed,heading,lean,wind_angle,wind_speed,setup
36000,4.03,313.4,-14.2,40.0,15.35,bench and tiller
36001,4.00,312.7,-10.8,34.2,14.97,bench and tiller
36002,4.10,313.5,-14.0,36.9,14.68,bench and tiller
36003,3.98,313.0,-17.3,40.6,14.64,bench and tiller
36004,4.04,313.2,-14.3,39.0,15.32,bench and tiller
36005,4.03,313.7,-10.9,36.4,15.55,bench and tiller
36006,4.07,312.9,-14.3,31.9,15.06,bench and tiller
36007,3.99,314.0,-17.2,34.2,15.17,bench and tiller
36008,3.99,313.0,-14.1,35.8,15.48,bench and tiller
36009,4.05,313.1,-11.1,37.5,15.35,bench and tiller
36010,4.07,313.5,-14.0,33.7,15.75,bench and tiller
36011,4.11,312.2,-17.1,35.6,15.48,bench and tiller
36012,4.08,312.4,-13.7,40.9,15.97,bench and tiller
36013,4.08,314.9,-11.1,40.8,15.70,bench and tiller
36014,4.05,312.3,-14.5,36.7,15.53,bench and tiller
36015,4.13,312.7,-16.9,36.1,15.15,bench and tiller
36016,4.05,313.6,-14.3,42.0,16.04,bench and tiller
36017,4.06,312.2,-11.1,39.0,16.09,bench and tiller
36018,4.13,314.2,-14.1,38.1,15.56,bench and tiller
36019,4.06,311.7,-17.7,38.5,15.51,bench and tiller
36020,3.99,312.2,-14.2,38.4,15.89,bench and tiller
36021,4.11,313.9,-11.0,35.3,15.93,bench and tiller
36022,4.11,314.0,-14.2,34.4,15.21,bench and tiller
36023,4.02,312.3,-17.1,39.5,15.69,bench and tiller
36024,4.13,311.1,-14.1,37.5,15.98,bench and tiller
36025,4.02,312.2,-11.2,34.6,15.97,bench and tiller
36026,4.04,311.9,-14.2,38.7,15.84,bench and tiller
36027,4.01,313.7,-17.0,38.4,15.91,bench and tiller
36028,4.13,314.5,-14.3,39.4,16.25,bench and tiller
36029,4.03,313.8,-11.1,39.1,16.31,bench and tiller
36030,4.00,314.1,-14.4,35.4,15.68,bench and tiller
36031,4.01,313.2,-17.2,38.9,16.10,bench and tiller
36032,4.00,314.3,-14.2,36.8,16.50,bench and tiller
36033,3.97,312.9,-11.1,40.5,16.09,bench and tiller
36034,4.01,314.3,-14.1,35.6,15.77,bench and tiller
36035,4.10,312.3,-17.1,36.5,15.70,bench and tiller
36036,4.03,312.0,-14.3,38.1,15.61,bench and tiller
36037,4.08,312.0,-11.3,37.3,16.07,bench and tiller
36038,4.00,313.0,-14.2,38.6,14.94,bench and tiller
36039,4.07,312.3,-17.0,37.1,15.78,bench and tiller
36040,4.03,312.2,-14.1,40.3,16.25,bench and tiller
36041,4.02,313.2,-10.9,37.5,15.78,bench and tiller
36042,4.06,313.6,-13.9,39.4,15.79,bench and tiller
36043,4.05,312.9,-17.5,39.6,15.63,bench and tiller
36044,4.01,311.7,-14.3,38.7,15.92,bench and tiller
36045,4.09,312.9,-11.2,38.3,15.59,bench and tiller
36046,4.07,312.4,-14.1,36.0,15.14,bench and tiller
36047,4.01,312.4,-16.9,36.7,15.61,bench and tiller
36048,4.05,313.4,-14.2,37.2,15.38,bench and tiller
36049,4.01,312.7,-11.3,41.1,15.62,bench and tiller
36050,4.11,314.3,-14.2,35.1,14.83,bench and tiller
36051,4.04,311.0,-17.3,36.2,14.75,bench and tiller
36052,4.02,312.8,-14.0,38.4,15.85,bench and tiller
36053,4.13,312.6,-11.4,38.9,15.26,bench and tiller
36054,4.02,314.2,-14.2,36.4,14.30,bench and tiller
36055,4.04,312.2,-17.1,36.8,15.10,bench and tiller
36056,4.12,313.4,-14.2,41.9,15.33,bench and tiller
36057,4.00,312.8,-11.6,38.4,15.25,bench and tiller
36058,4.04,314.6,-14.4,32.6,14.92,bench and tiller
36059,3.93,313.6,-17.1,37.5,15.03,bench and tiller
36060,4.04,313.2,-14.1,36.3,14.94,bench and tiller
36061,4.01,313.0,-11.5,38.8,14.63,bench and tiller
36062,3.91,311.1,-14.6,33.1,14.57,bench and tiller
36063,4.06,313.4,-17.4,37.5,14.33,bench and tiller
36064,4.03,312.9,-14.4,34.2,14.83,bench and tiller
36065,4.00,312.1,-11.3,38.4,14.65,bench and tiller
36066,3.98,314.0,-14.2,34.2,14.23,bench and tiller
36067,4.02,313.5,-17.1,34.9,14.51,bench and tiller
36068,4.01,313.4,-14.0,41.9,15.06,bench and tiller
36069,4.06,311.4,-11.1,38.9,15.06,bench and tiller
36070,3.98,313.1,-14.1,38.6,14.33,bench and tiller
36071,4.01,312.5,-17.0,39.3,14.38,bench and tiller
36072,3.99,311.7,-14.1,36.4,14.94,bench and tiller
36073,4.01,314.2,-10.9,35.4,13.79,bench and tiller
36074,4.05,313.6,-14.2,33.6,14.46,bench and tiller
36075,3.93,312.3,-17.2,37.5,14.70,bench and tiller
36076,4.01,312.7,-13.8,37.5,14.68,bench and tiller
36077,4.08,312.3,-10.9,35.4,14.59,bench and tiller
36078,4.07,312.4,-14.2,34.6,14.43,bench and tiller
36079,4.09,311.7,-16.8,38.9,14.48,bench and tiller
36080,4.04,313.2,-14.0,39.9,14.92,bench and tiller
36081,4.02,313.2,-11.3,39.0,14.82,bench and tiller
36082,4.02,313.7,-14.1,37.5,14.56,bench and tiller
36083,4.08,313.7,-17.1,35.3,14.61,bench and tiller
36084,4.05,313.1,-14.2,38.7,15.02,bench and tiller
36085,3.99,314.6,-11.0,37.4,15.18,bench and tiller
36086,4.09,313.7,-13.9,37.6,14.29,bench and tiller
36087,4.07,312.2,-17.5,36.5,15.07,bench and tiller
36088,4.05,313.6,-14.0,40.5,15.52,bench and tiller
36089,4.00,313.5,-11.1,37.5,15.33,bench and tiller
36090,3.99,311.7,-14.0,33.6,14.19,bench and tiller
36091,3.88,313.1,-16.8,37.2,15.40,bench and tiller
36092,3.44,318.1,-12.2,38.0,15.51,bench and tiller
36093,2.83,324.4,-7.6,34.2,14.90,bench and tiller
36094,2.23,335.8,-7.6,23.2,14.33,bench and tiller
36095,1.74,346.2,-7.0,17.0,14.44,bench and tiller
36096,1.61,358.6,0.2,10.0,13.58,bench and tiller
36097,1.85,9.8,6.9,-2.4,13.49,bench and tiller
36098,2.21,21.2,8.1,-12.5,13.64,bench and tiller
36099,2.80,29.5,8.0,-24.1,13.34,bench and tiller
36100,3.42,35.4,12.5,-20.4,14.13,bench and tiller
36101,3.88,42.2,16.7,-26.0,14.04,bench and tiller
36102,3.71,43.2,13.9,-31.6,16.02,bench and tiller
36103,3.74,43.0,10.9,-32.6,16.03,bench and tiller
36104,3.76,43.9,14.4,-28.4,15.76,bench and tiller
36105,3.81,42.1,17.0,-30.6,15.50,bench and tiller
36106,3.82,43.4,13.8,-31.0,15.84,bench and tiller
36107,3.81,42.8,11.3,-34.6,16.07,bench and tiller
36108,3.81,42.1,14.1,-29.8,15.75,bench and tiller
36109,3.77,45.3,17.4,-31.1,15.37,bench and tiller
36110,3.77,42.7,13.9,-32.9,15.99,bench and tiller
36111,3.79,42.3,10.9,-31.6,15.70,bench and tiller
36112,3.83,42.0,14.3,-29.7,15.87,bench and tiller
36113,3.85,42.3,17.3,-29.0,16.18,bench and tiller
36114,3.86,43.0,14.2,-34.2,16.59,bench and tiller
36115,3.83,44.1,11.1,-27.7,16.00,bench and tiller
36116,3.84,43.0,14.3,-27.8,16.25,bench and tiller
36117,3.87,42.1,17.4,-29.7,15.78,bench and tiller
36118,3.84,44.3,14.2,-30.2,16.52,bench and tiller
36119,3.80,44.9,11.5,-30.6,16.05,bench and tiller
36120,3.72,44.1,14.2,-29.7,16.07,bench and tiller
36121,3.76,43.3,16.9,-31.8,16.09,bench and tiller
36122,3.90,41.7,14.0,-28.9,16.85,bench and tiller
36123,3.74,43.3,11.4,-33.0,16.85,bench and tiller
36124,3.76,41.9,14.4,-31.9,16.07,bench and tiller
36125,3.84,41.5,17.3,-31.7,16.14,bench and tiller
36126,3.82,42.1,14.1,-32.5,17.04,bench and tiller
36127,3.86,43.0,11.1,-32.2,16.95,bench and tiller
36128,3.73,43.9,14.3,-32.3,16.50,bench and tiller
36129,3.84,41.8,17.1,-31.5,16.91,bench and tiller
36130,3.76,41.5,13.9,-35.8,16.86,bench and tiller
36131,3.72,42.3,11.2,-32.0,16.25,bench and tiller
36132,3.72,43.7,13.8,-28.2,15.96,bench and tiller
36133,3.78,44.1,17.5,-29.9,16.43,bench and tiller
36134,3.89,43.7,14.4,-34.2,16.60,bench and tiller
36135,3.80,42.1,11.5,-30.4,16.35,bench and tiller
36136,3.80,42.4,14.1,-30.8,16.18,bench and tiller
36137,3.85,42.5,17.5,-29.4,16.64,bench and tiller
36138,3.79,43.0,14.7,-32.5,16.35,bench and tiller
36139,3.83,44.0,10.9,-29.4,16.54,bench and tiller
36140,3.80,44.2,14.3,-28.0,15.85,bench and tiller
36141,3.81,44.8,17.2,-31.1,16.14,bench and tiller
36142,3.89,42.1,14.0,-32.3,16.40,bench and tiller
36143,3.73,43.4,11.3,-35.3,16.07,bench and tiller
36144,3.45,41.3,14.0,-27.6,16.07,bench and tiller
36145,3.34,43.0,17.0,-27.5,16.23,bench and tiller
36146,3.29,44.6,14.3,-33.2,16.14,bench and tiller
36147,3.18,43.8,10.8,-32.1,15.78,bench and tiller
36148,3.03,42.2,14.2,-32.5,15.10,bench and tiller
36149,3.08,42.6,17.4,-33.8,15.97,bench and tiller
36150,3.05,42.4,14.6,-36.4,15.71,bench and tiller
36151,3.05,41.6,11.4,-33.1,15.02,bench and tiller
36152,3.03,44.5,14.1,-30.8,15.01,bench and tiller
36153,3.15,41.5,17.1,-33.0,15.26,bench and tiller
36154,3.27,44.1,14.2,-34.0,16.00,bench and tiller
36155,3.29,42.9,11.2,-32.9,14.84,bench and tiller
36156,3.32,43.0,14.1,-29.1,15.18,bench and tiller
36157,3.68,42.9,17.0,-31.6,15.31,bench and tiller
36158,3.76,43.5,13.8,-35.0,15.75,bench and tiller
36159,3.85,41.7,10.8,-25.7,15.01,bench and tiller
36160,3.79,44.1,14.2,-29.2,15.32,bench and tiller
36161,3.84,42.2,17.2,-31.0,15.32,bench and tiller
36162,3.72,43.9,13.8,-32.2,15.92,bench and tiller
36163,3.83,43.6,11.1,-25.9,14.95,bench and tiller
36164,3.71,42.1,14.4,-29.5,14.94,bench and tiller
36165,3.79,43.2,17.2,-28.1,15.17,bench and tiller
36166,3.87,42.5,14.0,-32.0,14.86,bench and tiller
36167,3.78,42.7,11.1,-30.9,14.39,bench and tiller
36168,3.74,43.8,14.2,-27.9,13.95,bench and tiller
36169,3.78,41.9,17.0,-27.0,14.83,bench and tiller
36170,3.76,43.2,14.2,-32.8,14.88,bench and tiller
36171,3.82,44.2,11.0,-28.7,14.68,bench and tiller
36172,3.84,43.4,14.3,-28.7,14.15,bench and tiller
36173,3.86,40.9,17.2,-29.7,14.10,bench and tiller
36174,3.70,43.2,14.0,-33.6,15.26,bench and tiller
36175,3.71,43.7,11.2,-33.3,14.23,bench and tiller
36176,3.80,44.0,14.0,-25.7,14.22,bench and tiller
36177,3.77,44.5,17.0,-28.7,14.37,bench and tiller
36178,3.66,43.5,14.3,-34.8,14.93,bench and tiller
36179,3.74,43.5,11.2,-28.5,14.42,bench and tiller
36180,3.73,43.1,14.0,-27.4,14.64,bench and tiller
36181,3.78,41.8,17.5,-29.4,14.29,bench and tiller
36182,3.71,44.1,13.9,-33.3,14.63,bench and tiller
36183,3.63,41.0,11.0,-30.9,14.35,bench and tiller
36184,3.79,42.9,14.4,-26.6,13.74,bench and tiller
36185,3.76,43.2,17.2,-26.5,14.29,bench and tiller
36186,3.75,41.8,14.5,-32.0,13.93,bench and tiller
36187,3.78,43.0,11.5,-26.4,13.73,bench and tiller
36188,3.80,42.2,14.2,-26.6,13.28,bench and tiller
36189,3.71,44.8,17.2,-29.5,13.80,bench and tiller
36190,3.74,44.6,13.6,-31.2,14.65,bench and tiller
36191,3.79,43.2,11.2,-26.4,13.93,bench and tiller
36192,3.71,44.8,13.8,-24.5,13.66,bench and tiller
36193,3.61,39.7,16.6,-28.6,14.57,bench and tiller
36194,3.15,37.1,12.3,-27.9,15.03,bench and tiller
36195,2.64,28.8,7.2,-19.9,14.48,bench and tiller
36196,2.02,17.5,6.4,-14.4,13.36,bench and tiller
36197,1.74,4.7,5.2,-5.1,13.17,bench and tiller
36198,1.73,350.1,-2.0,2.3,12.54,bench and tiller
36199,2.00,338.7,-9.7,19.3,12.91,bench and tiller
36200,2.51,327.5,-9.5,26.3,13.84,bench and tiller
36201,3.20,317.4,-9.3,32.8,13.49,bench and tiller
36202,3.50,315.8,-13.9,36.2,13.20,bench and tiller
36203,4.06,313.7,-16.8,34.0,14.45,bench and tiller
36204,4.04,313.8,-14.2,43.1,15.52,bench and tiller
36205,4.15,311.9,-11.3,41.8,15.37,bench and tiller
36206,4.07,314.6,-14.3,36.4,14.87,bench and tiller
36207,4.08,313.1,-17.1,35.3,14.82,bench and tiller
36208,4.09,313.6,-14.3,36.6,15.59,bench and tiller
36209,4.09,313.2,-11.3,36.8,15.29,bench and tiller
36210,4.08,313.7,-14.0,32.6,14.68,bench and tiller
36211,4.12,314.2,-17.2,34.2,15.07,bench and tiller
36212,4.16,312.1,-13.9,40.0,16.27,bench and tiller
36213,4.12,312.8,-11.2,41.6,15.02,bench and tiller
36214,4.07,312.6,-14.2,32.6,14.90,bench and tiller
36215,4.05,312.1,-17.1,42.3,14.69,bench and tiller
36216,4.08,315.1,-14.2,43.5,15.63,bench and tiller
36217,4.05,313.6,-11.4,36.9,15.12,bench and tiller
36218,4.13,312.3,-14.0,35.0,14.75,bench and tiller
36219,4.07,314.5,-17.3,40.6,15.68,bench and tiller
36220,4.05,312.4,-13.9,41.0,16.13,bench and tiller
36221,4.05,312.3,-11.4,41.6,15.19,bench and tiller
36222,4.09,312.7,-14.3,35.7,15.69,bench and tiller
36223,4.10,314.2,-17.0,37.5,15.77,bench and tiller
36224,4.05,312.2,-14.6,41.7,15.97,bench and tiller
36225,4.13,312.1,-10.8,39.4,15.28,bench and tiller
36226,4.13,312.3,-14.1,33.0,15.63,bench and tiller
36227,4.11,310.9,-17.0,36.1,15.82,bench and tiller
36228,4.08,312.6,-14.4,42.2,16.42,bench and tiller
36229,4.06,313.0,-11.0,36.7,16.02,bench and tiller
36230,4.04,311.7,-13.8,35.9,15.18,bench and tiller
36231,4.06,312.6,-17.1,39.2,15.67,bench and tiller
36232,4.12,312.2,-13.9,36.4,16.08,bench and tiller
36233,4.16,315.1,-11.0,38.0,15.59,bench and tiller
36234,4.09,312.7,-14.5,39.0,15.86,bench and tiller
36235,4.20,311.4,-16.8,40.7,15.23,bench and tiller
36236,4.11,313.2,-14.3,39.0,15.65,bench and tiller
36237,4.18,311.4,-11.2,38.2,15.82,bench and tiller
36238,4.20,314.6,-14.1,35.7,15.78,bench and tiller
36239,4.17,312.7,-17.2,33.9,15.60,bench and tiller
36240,4.16,312.2,-14.2,38.3,15.84,bench and tiller
36241,4.14,311.8,-10.9,39.3,15.83,bench and tiller
36242,4.12,314.6,-14.3,40.2,15.43,bench and tiller
36243,4.02,312.0,-17.0,31.4,15.15,bench and tiller
36244,4.03,314.1,-14.0,41.0,16.25,bench and tiller
36245,4.05,313.2,-11.2,40.9,16.05,bench and tiller
36246,4.09,315.6,-14.0,36.8,15.39,bench and tiller
36247,4.14,312.2,-17.1,36.9,15.54,bench and tiller
36248,4.13,312.7,-14.2,39.0,15.50,bench and tiller
36249,4.10,312.1,-11.0,40.7,15.56,bench and tiller
36250,4.15,313.8,-14.2,36.4,15.06,bench and tiller
36251,4.06,313.3,-17.1,36.3,15.15,bench and tiller
36252,4.12,314.2,-14.3,42.8,16.26,bench and tiller
36253,4.06,314.2,-11.1,41.0,14.97,bench and tiller
36254,4.06,311.6,-14.5,36.5,14.85,bench and tiller
36255,4.15,314.0,-17.4,40.0,15.10,bench and tiller
36256,4.06,312.2,-14.0,40.0,15.56,bench and tiller
36257,4.06,312.6,-11.0,40.0,14.63,bench and tiller
36258,3.99,312.6,-14.4,33.6,14.44,bench and tiller
36259,4.02,313.5,-17.3,37.1,14.57,bench and tiller
36260,4.01,313.1,-14.1,39.2,15.09,bench and tiller
36261,4.01,313.6,-10.7,36.7,14.94,bench and tiller
36262,4.05,311.3,-13.9,34.5,14.19,bench and tiller
36263,4.05,313.3,-16.7,37.1,14.62,bench and tiller
36264,3.97,310.5,-14.4,38.0,14.33,bench and tiller
36265,3.65,312.1,-10.8,38.1,14.03,bench and tiller
36266,3.59,311.5,-14.3,35.1,13.79,bench and tiller
36267,3.48,313.9,-17.3,35.9,14.11,bench and tiller
36268,3.40,312.8,-14.1,45.2,13.54,bench and tiller
36269,3.33,312.5,-11.1,37.2,13.28,bench and tiller
36270,3.35,314.2,-14.0,34.2,13.09,bench and tiller
36271,3.24,312.4,-16.9,40.3,13.08,bench and tiller
36272,3.25,314.2,-14.0,39.0,13.82,bench and tiller
36273,3.24,313.5,-11.1,36.4,13.18,bench and tiller
36274,3.33,312.6,-14.3,37.2,13.06,bench and tiller
36275,3.50,313.6,-17.0,35.1,13.52,bench and tiller
36276,3.60,313.6,-14.3,38.5,14.09,bench and tiller
36277,3.65,313.6,-11.4,36.0,12.84,bench and tiller
36278,3.78,314.5,-14.0,36.3,13.16,bench and tiller
36279,3.96,313.2,-17.3,33.6,14.15,bench and tiller
36280,4.03,312.8,-14.2,39.8,13.97,bench and tiller
36281,3.91,312.0,-11.4,38.5,13.12,bench and tiller
36282,3.96,312.6,-14.2,34.8,12.99,bench and tiller
36283,4.03,314.9,-17.4,36.3,13.26,bench and tiller
36284,3.96,313.6,-14.3,37.4,13.32,bench and tiller
36285,3.89,312.5,-11.3,35.3,12.86,bench and tiller
36286,3.98,314.9,-14.1,34.8,12.65,bench and tiller
36287,4.02,313.5,-17.3,35.6,13.76,bench and tiller
36288,3.97,312.1,-13.9,39.6,13.87,bench and tiller
36289,3.91,313.3,-11.3,37.1,12.96,bench and tiller
36290,3.91,312.4,-14.2,30.4,12.63,bench and tiller
36291,3.98,313.8,-17.1,38.0,12.90,bench and tiller
36292,3.97,312.7,-13.9,40.8,13.57,bench and tiller
36293,3.87,312.7,-11.2,38.4,12.63,bench and tiller
36294,3.86,313.2,-13.7,31.9,12.48,bench and tiller
36295,3.41,315.7,-16.5,36.1,13.55,bench and tiller
36296,2.85,322.1,-12.4,34.2,13.31,bench and tiller
36297,2.20,326.8,-7.5,29.5,12.19,bench and tiller
36298,1.46,332.9,-8.5,24.9,12.09,bench and tiller
36299,0.97,339.7,-8.7,20.1,10.61,bench and tiller
36300,0.51,348.2,-3.2,18.3,10.84,bench and tiller
36301,0.43,358.5,3.0,11.3,10.17,bench and tiller
36302,0.60,6.9,3.3,-7.4,10.91,bench and tiller
36303,0.90,15.5,3.0,-8.1,10.16,bench and tiller
36304,1.50,22.9,8.3,-11.4,11.28,bench and tiller
36305,2.20,29.9,13.6,-19.5,11.78,bench and tiller
36306,2.88,33.8,12.1,-25.6,12.64,bench and tiller
36307,3.44,38.9,9.9,-25.4,12.42,bench and tiller
36308,3.79,42.8,13.9,-24.9,13.20,bench and tiller
36309,3.87,42.1,17.1,-28.8,13.56,bench and tiller
36310,3.70,43.5,14.0,-32.1,14.20,bench and tiller
36311,3.71,43.1,11.5,-27.9,14.38,bench and tiller
36312,3.82,42.7,14.4,-25.3,13.29,bench and tiller
36313,3.81,42.6,16.8,-28.3,13.96,bench and tiller
36314,3.78,43.5,14.1,-29.3,13.86,bench and tiller
36315,3.73,42.7,11.0,-27.3,13.47,bench and tiller
36316,3.77,41.5,13.8,-28.7,13.00,bench and tiller
36317,3.86,42.6,17.2,-27.0,14.57,bench and tiller
36318,3.73,42.7,14.6,-32.7,14.70,bench and tiller
36319,3.84,42.8,11.1,-32.7,13.94,bench and tiller
36320,3.73,41.2,14.1,-28.0,13.82,bench and tiller
36321,3.83,42.0,17.5,-30.8,14.27,bench and tiller
36322,3.82,42.1,14.3,-29.9,15.01,bench and tiller
36323,3.76,43.4,11.1,-28.7,14.71,bench and tiller
36324,3.70,42.1,14.2,-26.1,13.56,bench and tiller
36325,3.82,43.0,17.1,-31.1,13.67,bench and tiller
36326,3.75,42.6,14.2,-32.6,15.02,bench and tiller
36327,3.85,44.6,11.1,-32.4,14.41,bench and tiller
36328,3.84,42.3,14.1,-23.2,14.89,bench and tiller
36329,3.89,41.8,17.5,-31.7,14.58,bench and tiller
36330,3.79,41.7,14.2,-31.4,14.90,bench and tiller
36331,3.75,42.9,11.4,-31.7,14.35,bench and tiller
36332,3.74,44.3,14.3,-29.9,14.44,bench and tiller
36333,3.74,42.6,17.4,-27.0,14.92,bench and tiller
36334,3.80,45.5,14.2,-32.3,15.36,bench and tiller
36335,3.79,42.3,11.2,-27.7,14.83,bench and tiller
36336,3.79,44.0,14.4,-27.4,14.40,bench and tiller
36337,3.80,44.1,17.1,-35.7,15.13,bench and tiller
36338,3.82,42.9,14.0,-30.8,15.09,bench and tiller
36339,3.82,41.3,11.1,-33.3,15.15,bench and tiller
36340,3.79,41.3,14.3,-28.3,14.52,bench and tiller
36341,3.79,42.3,16.8,-29.4,14.94,bench and tiller
36342,3.80,42.3,14.2,-31.6,15.43,bench and tiller
36343,3.82,44.0,11.4,-30.3,14.48,bench and tiller
36344,3.73,42.7,14.1,-27.5,14.99,bench and tiller
36345,3.77,42.1,16.9,-29.3,14.85,bench and tiller
36346,3.84,42.3,13.9,-33.7,15.31,bench and tiller
36347,3.88,42.5,11.2,-34.0,14.89,bench and tiller
36348,3.84,43.3,14.2,-28.3,14.60,bench and tiller
36349,3.87,44.5,17.1,-30.0,15.02,bench and tiller
36350,3.81,43.2,14.2,-30.4,15.38,bench and tiller
36351,3.82,44.3,11.3,-32.0,15.47,bench and tiller
36352,3.91,43.7,13.8,-24.1,14.63,bench and tiller
36353,3.87,42.7,17.1,-30.2,15.04,bench and tiller
36354,3.85,43.8,13.9,-32.7,15.10,bench and tiller
36355,3.91,44.2,11.0,-29.9,14.52,bench and tiller
36356,3.91,41.2,14.0,-23.6,14.80,bench and tiller
36357,3.73,43.8,16.9,-28.1,15.15,bench and tiller
36358,3.86,42.8,14.0,-31.6,15.56,bench and tiller
36359,3.78,42.9,10.9,-30.4,13.90,bench and tiller
36360,3.81,41.5,14.1,-28.9,14.49,bench and tiller
36361,3.75,42.9,17.3,-29.8,14.26,bench and tiller
36362,3.88,42.6,14.0,-36.4,14.51,bench and tiller
36363,3.81,43.4,11.4,-31.0,14.64,bench and tiller
36364,3.82,45.2,14.6,-26.8,14.54,bench and tiller
36365,3.80,44.4,17.1,-31.5,14.29,bench and tiller
36366,3.85,43.8,14.2,-34.8,14.83,bench and tiller
36367,3.83,43.0,11.2,-27.1,14.62,bench and tiller
36368,3.83,44.7,14.0,-27.7,13.82,bench and tiller
36369,3.76,43.1,16.9,-28.3,14.65,bench and tiller
36370,3.89,42.4,14.2,-27.5,14.32,bench and tiller
36371,3.79,43.6,11.1,-27.6,13.97,bench and tiller
36372,3.74,43.4,13.8,-26.4,13.88,bench and tiller
36373,3.85,39.9,17.1,-25.6,14.32,bench and tiller
36374,3.74,42.4,14.2,-30.6,14.66,bench and tiller
36375,3.79,43.9,11.1,-30.9,14.30,bench and tiller
36376,3.77,42.9,13.9,-26.9,13.46,bench and tiller
36377,3.81,44.6,17.3,-29.7,13.55,bench and tiller
36378,3.78,42.7,14.2,-32.7,14.25,bench and tiller
36379,3.76,44.1,11.2,-28.9,13.93,bench and tiller
36380,3.71,41.9,14.5,-27.5,14.38,bench and tiller
36381,3.81,41.8,17.0,-28.5,13.70,bench and tiller
36382,3.78,41.7,14.1,-31.2,13.83,bench and tiller
36383,3.64,42.6,11.4,-23.4,13.65,bench and tiller
36384,3.77,42.8,14.6,-27.6,13.70,bench and tiller
36385,3.75,41.6,17.2,-30.0,14.30,bench and tiller
36386,3.73,42.0,14.1,-26.8,14.55,bench and tiller
36387,3.76,43.6,11.0,-32.8,14.19,bench and tiller
36388,3.79,44.5,14.3,-26.0,13.51,bench and tiller
36389,3.74,42.3,17.3,-28.0,13.46,bench and tiller
36390,3.82,43.3,14.1,-31.2,14.27,bench and tiller
36391,3.69,43.1,11.2,-33.1,13.82,bench and tiller
36392,3.69,43.2,14.1,-27.8,13.40,bench and tiller
36393,3.74,42.0,17.2,-25.9,13.15,bench and tiller
36394,3.73,44.0,14.0,-29.2,13.62,bench and tiller
36395,3.71,43.6,11.5,-25.9,13.36,bench and tiller
36396,3.78,45.2,13.9,-28.6,13.24,bench and tiller
36397,3.69,42.8,17.5,-30.5,13.49,bench and tiller
36398,3.68,43.9,14.1,-31.3,14.48,bench and tiller
