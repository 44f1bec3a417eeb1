time,speed,heading,lean,wind_angle,wind_speed,setup
50400,3.53,180.4,-14.2,30.0,10.60,bucket and joystick
50401,3.50,179.7,-11.8,24.0,10.27,bucket and joystick
50402,3.59,180.5,-14.0,26.9,10.09,bucket and joystick
50403,3.48,180.0,-16.3,30.6,9.91,bucket and joystick
50404,3.55,180.2,-14.3,28.9,10.38,bucket and joystick
50405,3.54,180.7,-11.9,26.1,10.68,bucket and joystick
50406,3.58,179.9,-14.3,21.7,10.31,bucket and joystick
50407,3.50,181.0,-16.2,24.1,10.31,bucket and joystick
50408,3.52,180.0,-14.1,25.6,10.41,bucket and joystick
50409,3.58,180.1,-12.1,27.1,10.35,bucket and joystick
50410,3.61,180.5,-14.0,23.4,10.89,bucket and joystick
50411,3.65,179.2,-16.1,25.4,10.52,bucket and joystick
50412,3.63,179.4,-13.7,30.6,10.81,bucket and joystick
50413,3.64,181.9,-12.1,30.3,10.64,bucket and joystick
50414,3.61,179.3,-14.5,26.3,10.62,bucket and joystick
50415,3.70,179.7,-15.9,25.9,10.15,bucket and joystick
50416,3.63,180.6,-14.3,31.6,10.86,bucket and joystick
50417,3.65,179.2,-12.1,28.5,11.01,bucket and joystick
50418,3.73,181.2,-14.1,27.7,10.65,bucket and joystick
50419,3.67,178.7,-16.7,28.3,10.52,bucket and joystick
50420,3.59,179.2,-14.2,28.0,10.72,bucket and joystick
50421,3.73,180.9,-12.0,24.8,10.88,bucket and joystick
50422,3.74,181.0,-14.2,24.0,10.34,bucket and joystick
50423,3.64,179.3,-16.1,29.3,10.75,bucket and joystick
50424,3.76,178.1,-14.1,27.2,10.87,bucket and joystick
50425,3.65,179.2,-12.2,24.1,10.98,bucket and joystick
50426,3.69,178.9,-14.2,28.3,11.04,bucket and joystick
50427,3.66,180.7,-16.0,28.3,11.04,bucket and joystick
50428,3.78,181.5,-14.3,29.1,11.23,bucket and joystick
50429,3.69,180.8,-12.1,28.6,11.42,bucket and joystick
50430,3.66,181.1,-14.4,25.2,10.98,bucket and joystick
50431,3.67,180.2,-16.2,28.8,11.35,bucket and joystick
50432,3.67,181.3,-14.2,26.5,11.59,bucket and joystick
50433,3.64,179.9,-12.1,30.1,11.31,bucket and joystick
50434,3.69,181.3,-14.1,25.4,11.19,bucket and joystick
50435,3.77,179.3,-16.1,26.5,11.07,bucket and joystick
50436,3.71,179.0,-14.3,27.9,10.84,bucket and joystick
50437,3.76,179.0,-12.3,27.0,11.43,bucket and joystick
50438,3.68,180.0,-14.2,28.5,10.50,bucket and joystick
50439,3.76,179.3,-16.0,27.1,11.28,bucket and joystick
50440,3.71,179.2,-14.1,30.1,11.61,bucket and joystick
50441,3.70,180.2,-11.9,27.3,11.27,bucket and joystick
50442,3.74,180.6,-13.9,29.5,11.47,bucket and joystick
50443,3.73,179.9,-16.5,29.7,11.25,bucket and joystick
50444,3.70,178.7,-14.3,28.6,11.41,bucket and joystick
50445,3.77,179.9,-12.2,28.2,11.20,bucket and joystick
50446,3.75,179.4,-14.1,26.1,10.94,bucket and joystick
50447,3.69,179.4,-15.9,26.8,11.35,bucket and joystick
50448,3.72,180.4,-14.2,27.2,10.97,bucket and joystick
50449,3.69,179.7,-12.3,31.1,11.33,bucket and joystick
50450,3.78,181.3,-14.2,25.3,10.72,bucket and joystick
50451,3.71,178.0,-16.3,26.5,10.58,bucket and joystick
50452,3.68,179.8,-14.0,28.4,11.51,bucket and joystick
50453,3.79,179.6,-12.4,28.9,11.04,bucket and joystick
50454,3.67,181.2,-14.2,26.6,10.24,bucket and joystick
50455,3.69,179.2,-16.1,27.1,10.96,bucket and joystick
50456,3.76,180.4,-14.2,31.9,11.03,bucket and joystick
50457,3.64,179.8,-12.6,28.4,11.05,bucket and joystick
50458,3.67,181.6,-14.4,22.9,10.88,bucket and joystick
50459,3.55,180.6,-16.1,27.8,10.90,bucket and joystick
50460,3.66,180.2,-14.1,26.3,10.64,bucket and joystick
50461,3.62,180.0,-12.5,28.9,10.41,bucket and joystick
50462,3.51,178.1,-14.6,23.4,10.50,bucket and joystick
50463,3.65,180.4,-16.4,27.7,10.16,bucket and joystick
50464,3.61,179.9,-14.4,24.2,10.46,bucket and joystick
50465,3.57,179.1,-12.3,28.5,10.36,bucket and joystick
50466,3.54,181.0,-14.2,24.4,10.07,bucket and joystick
50467,3.58,180.5,-16.1,25.2,10.24,bucket and joystick
50468,3.55,180.4,-14.0,32.0,10.58,bucket and joystick
50469,3.59,178.4,-12.1,28.9,10.65,bucket and joystick
50470,3.50,180.1,-14.1,28.7,10.04,bucket and joystick
50471,3.51,179.5,-16.0,29.5,9.96,bucket and joystick
50472,3.48,178.7,-14.1,26.4,10.31,bucket and joystick
50473,3.49,181.2,-11.9,25.3,9.21,bucket and joystick
50474,3.52,180.6,-14.2,23.6,9.99,bucket and joystick
50475,3.39,179.3,-16.2,27.6,10.09,bucket and joystick
50476,3.46,179.7,-13.8,27.5,9.85,bucket and joystick
50477,3.52,179.3,-11.9,25.3,9.80,bucket and joystick
50478,3.49,179.4,-14.2,24.5,9.75,bucket and joystick
50479,3.50,178.7,-15.8,28.9,9.64,bucket and joystick
50480,3.44,180.2,-14.0,29.9,9.85,bucket and joystick
50481,3.40,180.2,-12.3,28.7,9.78,bucket and joystick
50482,3.39,180.7,-14.1,27.2,9.62,bucket and joystick
50483,3.44,180.7,-16.1,25.2,9.53,bucket and joystick
50484,3.40,180.1,-14.2,28.5,9.70,bucket and joystick
50485,3.33,181.6,-12.0,27.0,9.89,bucket and joystick
50486,3.42,180.7,-13.9,27.1,9.09,bucket and joystick
50487,3.39,179.2,-16.5,26.3,9.72,bucket and joystick
50488,3.37,180.6,-14.0,30.3,9.92,bucket and joystick
50489,3.30,180.5,-12.1,27.0,9.76,bucket and joystick
50490,3.29,178.7,-14.0,23.2,8.85,bucket and joystick
50491,3.10,182.0,-15.3,27.2,10.08,bucket and joystick
50492,2.51,192.3,-10.1,26.8,9.98,bucket and joystick
50493,1.92,206.0,-4.0,19.6,9.24,bucket and joystick
50494,1.68,225.3,0.0,2.5,8.57,bucket and joystick
50495,1.88,242.1,4.0,-9.9,8.67,bucket and joystick
50496,2.50,257.5,10.8,-19.7,8.23,bucket and joystick
50497,3.17,266.7,15.1,-29.1,8.92,bucket and joystick
50498,3.28,270.7,14.6,-32.3,9.27,bucket and joystick
50499,3.26,269.7,12.6,-36.8,8.73,bucket and joystick
50500,3.28,268.4,14.0,-28.0,9.21,bucket and joystick
50501,3.30,270.7,16.1,-30.8,8.73,bucket and joystick
50502,3.21,270.2,13.9,-34.6,9.84,bucket and joystick
50503,3.24,270.0,11.9,-35.2,9.85,bucket and joystick
50504,3.27,270.9,14.4,-30.7,9.72,bucket and joystick
50505,3.32,269.1,16.0,-33.3,9.33,bucket and joystick
50506,3.33,270.4,13.8,-33.9,9.44,bucket and joystick
50507,3.33,269.8,12.3,-37.0,9.75,bucket and joystick
50508,3.34,269.1,14.1,-32.0,9.58,bucket and joystick
50509,3.31,272.3,16.4,-33.8,9.09,bucket and joystick
50510,3.31,269.7,13.9,-35.7,9.49,bucket and joystick
50511,3.34,269.3,11.9,-34.0,9.29,bucket and joystick
50512,3.39,269.0,14.3,-31.9,9.62,bucket and joystick
50513,3.41,269.3,16.3,-31.6,9.83,bucket and joystick
50514,3.43,270.0,14.2,-37.0,10.04,bucket and joystick
50515,3.41,271.1,12.1,-30.1,9.55,bucket and joystick
50516,3.43,270.0,14.3,-30.0,9.99,bucket and joystick
50517,3.47,269.1,16.4,-32.3,9.43,bucket and joystick
50518,3.46,271.3,14.2,-32.9,9.98,bucket and joystick
50519,3.42,271.9,12.5,-32.9,9.62,bucket and joystick
50520,3.35,271.1,14.2,-31.9,9.85,bucket and joystick
50521,3.41,270.3,15.9,-34.4,9.80,bucket and joystick
50522,3.56,268.7,14.0,-31.6,10.38,bucket and joystick
50523,3.41,270.3,12.4,-35.4,10.51,bucket and joystick
50524,3.44,268.9,14.4,-34.2,9.94,bucket and joystick
50525,3.54,268.5,16.3,-34.4,9.96,bucket and joystick
50526,3.53,269.1,14.1,-35.2,10.69,bucket and joystick
50527,3.58,270.0,12.1,-34.6,10.75,bucket and joystick
50528,3.46,270.9,14.3,-34.6,10.52,bucket and joystick
50529,3.46,268.8,16.1,-34.6,10.78,bucket and joystick
50530,3.27,268.5,13.9,-39.2,10.48,bucket and joystick
50531,3.12,269.3,12.2,-35.5,9.93,bucket and joystick
50532,3.03,270.7,13.8,-32.0,9.77,bucket and joystick
50533,3.02,271.1,16.5,-34.2,10.15,bucket and joystick
50534,3.08,270.7,14.4,-38.8,10.14,bucket and joystick
50535,2.96,269.1,12.5,-34.8,10.01,bucket and joystick
50536,2.96,269.4,14.1,-35.2,10.06,bucket and joystick
50537,3.02,269.5,16.5,-34.1,10.51,bucket and joystick
50538,3.00,270.0,14.7,-37.2,10.13,bucket and joystick
50539,3.11,271.0,11.9,-33.7,10.53,bucket and joystick
50540,3.17,271.2,14.3,-32.0,10.14,bucket and joystick
50541,3.29,271.8,16.2,-35.2,10.50,bucket and joystick
50542,3.49,269.1,14.0,-36.0,10.74,bucket and joystick
50543,3.61,270.4,12.3,-38.2,10.81,bucket and joystick
50544,3.61,268.3,14.0,-29.9,11.29,bucket and joystick
50545,3.64,270.0,16.0,-29.8,11.53,bucket and joystick
50546,3.72,271.6,14.3,-35.2,11.40,bucket and joystick
50547,3.71,270.8,11.8,-33.8,11.30,bucket and joystick
50548,3.64,269.2,14.2,-34.2,10.94,bucket and joystick
50549,3.73,269.6,16.4,-35.5,11.81,bucket and joystick
50550,3.72,269.4,14.6,-37.9,11.42,bucket and joystick
50551,3.71,268.6,12.4,-34.6,10.90,bucket and joystick
50552,3.65,271.5,14.1,-32.6,11.11,bucket and joystick
50553,3.70,268.5,16.1,-35.1,11.26,bucket and joystick
50554,3.72,271.1,14.2,-36.1,11.78,bucket and joystick
50555,3.63,269.9,12.2,-35.2,10.70,bucket and joystick
50556,3.52,270.0,14.1,-32.0,11.16,bucket and joystick
50557,3.74,269.9,16.0,-34.9,11.14,bucket and joystick
50558,3.66,270.5,13.8,-38.4,11.32,bucket and joystick
50559,3.75,268.7,11.8,-29.1,10.73,bucket and joystick
50560,3.69,271.1,14.2,-32.9,11.26,bucket and joystick
50561,3.73,269.2,16.2,-34.7,11.22,bucket and joystick
50562,3.62,270.9,13.8,-35.7,11.68,bucket and joystick
50563,3.73,270.6,12.1,-29.4,10.85,bucket and joystick
50564,3.60,269.1,14.4,-33.3,11.05,bucket and joystick
50565,3.67,270.2,16.2,-31.9,11.22,bucket and joystick
50566,3.76,269.5,14.0,-35.6,10.76,bucket and joystick
50567,3.66,269.7,12.1,-34.5,10.43,bucket and joystick
50568,3.62,270.8,14.2,-31.7,10.18,bucket and joystick
50569,3.65,268.9,16.0,-30.9,10.99,bucket and joystick
50570,3.63,270.2,14.2,-36.4,10.89,bucket and joystick
50571,3.69,271.2,12.0,-32.3,10.82,bucket and joystick
50572,3.71,270.4,14.3,-32.6,10.46,bucket and joystick
50573,3.73,267.9,16.2,-33.6,10.33,bucket and joystick
50574,3.56,270.2,14.0,-37.3,11.33,bucket and joystick
50575,3.56,270.7,12.2,-37.0,10.40,bucket and joystick
50576,3.65,271.0,14.0,-29.6,10.56,bucket and joystick
50577,3.62,271.5,16.0,-32.6,10.61,bucket and joystick
50578,3.50,270.5,14.3,-38.4,11.00,bucket and joystick
50579,3.57,270.5,12.2,-32.2,10.59,bucket and joystick
50580,3.56,270.1,14.0,-31.3,10.96,bucket and joystick
50581,3.60,268.8,16.5,-33.4,10.51,bucket and joystick
50582,3.52,271.1,13.9,-37.0,10.65,bucket and joystick
50583,3.44,268.0,12.0,-34.6,10.46,bucket and joystick
50584,3.59,269.9,14.4,-30.5,9.99,bucket and joystick
50585,3.56,270.2,16.2,-30.4,10.43,bucket and joystick
50586,3.54,268.8,14.5,-35.7,9.88,bucket and joystick
50587,3.56,270.0,12.5,-30.0,9.75,bucket and joystick
50588,3.58,269.2,14.2,-30.6,9.59,bucket and joystick
50589,3.24,268.4,15.3,-32.9,10.20,bucket and joystick
50590,2.64,258.4,10.1,-30.9,10.77,bucket and joystick
50591,2.07,242.4,4.0,-18.5,9.69,bucket and joystick
50592,1.73,226.8,-0.4,-4.6,9.03,bucket and joystick
50593,2.05,206.3,-4.0,4.5,9.25,bucket and joystick
50594,2.65,194.5,-10.5,15.1,9.40,bucket and joystick
50595,3.34,184.8,-14.9,26.2,9.92,bucket and joystick
50596,3.48,180.8,-14.1,26.8,9.86,bucket and joystick
50597,3.51,180.3,-12.2,27.5,9.91,bucket and joystick
50598,3.50,178.5,-14.0,24.2,9.40,bucket and joystick
50599,3.46,179.4,-16.4,29.5,9.99,bucket and joystick
50600,3.44,179.0,-13.8,27.0,10.70,bucket and joystick
50601,3.56,177.3,-12.2,27.4,10.01,bucket and joystick
50602,3.42,181.0,-14.4,27.3,9.48,bucket and joystick
50603,3.49,180.7,-15.8,24.3,9.85,bucket and joystick
50604,3.48,180.8,-14.2,33.2,10.66,bucket and joystick
50605,3.59,178.9,-12.3,31.8,10.58,bucket and joystick
50606,3.50,181.6,-14.3,26.4,10.21,bucket and joystick
50607,3.51,180.1,-16.1,25.5,10.06,bucket and joystick
50608,3.52,180.6,-14.3,26.6,10.64,bucket and joystick
50609,3.53,180.2,-12.3,26.7,10.42,bucket and joystick
50610,3.53,180.7,-14.0,22.6,9.95,bucket and joystick
50611,3.57,181.2,-16.2,24.4,10.24,bucket and joystick
50612,3.62,179.1,-13.9,30.0,11.26,bucket and joystick
50613,3.59,179.8,-12.2,31.4,10.10,bucket and joystick
50614,3.55,179.6,-14.2,22.5,10.14,bucket and joystick
50615,3.54,179.1,-16.1,32.4,9.84,bucket and joystick
50616,3.57,182.1,-14.2,33.5,10.60,bucket and joystick
50617,3.55,180.6,-12.4,26.7,10.20,bucket and joystick
50618,3.64,179.3,-14.0,24.9,10.00,bucket and joystick
50619,3.59,181.5,-16.3,30.6,10.85,bucket and joystick
50620,3.59,179.4,-13.9,30.9,11.14,bucket and joystick
50621,3.60,179.3,-12.4,31.4,10.32,bucket and joystick
50622,3.65,179.7,-14.3,25.6,11.00,bucket and joystick
50623,3.66,181.2,-16.0,27.6,11.02,bucket and joystick
50624,3.62,179.2,-14.6,31.6,11.07,bucket and joystick
50625,3.71,179.1,-11.8,29.2,10.50,bucket and joystick
50626,3.72,179.3,-14.1,23.0,11.04,bucket and joystick
50627,3.71,177.9,-16.0,26.2,11.18,bucket and joystick
50628,3.68,179.6,-14.4,32.1,11.64,bucket and joystick
50629,3.68,180.0,-12.0,26.6,11.37,bucket and joystick
50630,3.67,178.7,-13.8,26.0,10.74,bucket and joystick
50631,3.69,179.6,-16.1,29.4,11.18,bucket and joystick
50632,3.76,179.2,-13.9,26.4,11.47,bucket and joystick
50633,3.82,182.1,-12.0,28.0,11.13,bucket and joystick
50634,3.75,179.7,-14.5,29.3,11.61,bucket and joystick
50635,3.87,178.4,-15.8,31.0,10.95,bucket and joystick
50636,3.78,180.2,-14.3,29.1,11.25,bucket and joystick
50637,3.87,178.4,-12.2,28.3,11.59,bucket and joystick
50638,3.89,181.6,-14.1,26.1,11.76,bucket and joystick
50639,3.88,179.7,-16.2,24.4,11.56,bucket and joystick
50640,3.87,179.2,-14.2,28.5,11.70,bucket and joystick
50641,3.86,178.8,-11.9,29.5,11.85,bucket and joystick
50642,3.85,181.6,-14.3,30.8,11.67,bucket and joystick
50643,3.76,179.0,-16.0,22.0,11.38,bucket and joystick
50644,3.77,181.1,-14.0,31.4,12.38,bucket and joystick
50645,3.80,180.2,-12.2,31.4,12.35,bucket and joystick
50646,3.85,182.6,-14.0,27.5,11.92,bucket and joystick
50647,3.90,179.2,-16.1,27.7,12.05,bucket and joystick
50648,3.89,179.7,-14.2,29.5,11.93,bucket and joystick
50649,3.87,179.1,-12.0,31.3,12.16,bucket and joystick
50650,3.93,180.8,-14.2,27.5,11.88,bucket and joystick
50651,3.84,180.3,-16.1,27.2,11.95,bucket and joystick
50652,3.90,181.2,-14.3,33.4,12.97,bucket and joystick
50653,3.85,181.2,-12.1,31.8,11.86,bucket and joystick
50654,3.85,178.6,-14.5,27.8,11.96,bucket and joystick
50655,3.95,181.0,-16.4,31.1,12.19,bucket and joystick
50656,3.87,179.2,-14.0,30.7,12.57,bucket and joystick
50657,3.88,179.6,-12.0,31.0,11.80,bucket and joystick
50658,3.81,179.6,-14.4,25.0,11.83,bucket and joystick
50659,3.85,180.5,-16.3,28.4,11.94,bucket and joystick
50660,3.84,180.1,-14.1,30.0,12.37,bucket and joystick
50661,3.85,180.6,-11.7,27.8,12.38,bucket and joystick
50662,3.89,178.3,-13.9,26.1,11.85,bucket and joystick
50663,3.89,180.3,-15.7,28.5,12.25,bucket and joystick
50664,3.97,177.5,-14.4,28.6,11.98,bucket and joystick
50665,3.79,179.1,-11.8,28.7,11.95,bucket and joystick
50666,3.87,178.5,-14.3,25.9,12.02,bucket and joystick
50667,3.88,180.9,-16.3,26.2,12.40,bucket and joystick
50668,3.90,179.8,-14.1,34.8,11.78,bucket and joystick
50669,3.89,179.5,-12.1,26.9,11.73,bucket and joystick
50670,3.96,181.2,-14.0,24.5,11.77,bucket and joystick
50671,3.86,179.4,-15.9,30.2,11.71,bucket and joystick
50672,3.86,181.2,-14.0,28.3,12.30,bucket and joystick
50673,3.81,180.5,-12.1,26.1,11.77,bucket and joystick
50674,3.82,179.6,-14.3,27.8,11.77,bucket and joystick
50675,3.90,180.6,-16.0,25.6,12.07,bucket and joystick
50676,3.88,180.6,-14.3,28.6,12.40,bucket and joystick
50677,3.80,180.6,-12.4,26.8,11.17,bucket and joystick
50678,3.79,181.5,-14.0,28.0,11.52,bucket and joystick
50679,3.81,180.2,-16.3,25.3,12.30,bucket and joystick
50680,3.88,179.8,-14.2,30.9,11.97,bucket and joystick
50681,3.76,179.0,-12.4,30.0,11.22,bucket and joystick
50682,3.80,179.6,-14.2,26.8,11.22,bucket and joystick
50683,3.87,181.9,-16.4,28.1,11.40,bucket and joystick
50684,3.80,180.6,-14.3,28.5,11.29,bucket and joystick
50685,3.72,179.5,-12.3,26.7,10.92,bucket and joystick
50686,3.81,181.9,-14.1,27.1,10.99,bucket and joystick
50687,3.58,183.9,-15.4,26.7,12.22,bucket and joystick
50688,2.86,192.3,-10.3,26.3,12.08,bucket and joystick
50689,2.15,208.1,-4.1,16.2,10.81,bucket and joystick
50690,1.87,224.4,-0.1,-2.3,10.13,bucket and joystick
50691,2.21,243.0,4.0,-9.2,9.85,bucket and joystick
50692,2.87,256.5,10.8,-19.2,10.23,bucket and joystick
50693,3.44,266.3,15.3,-29.0,10.17,bucket and joystick
50694,3.73,269.4,14.4,-37.2,10.61,bucket and joystick
50695,3.66,269.3,11.9,-32.7,11.43,bucket and joystick
50696,3.67,271.5,13.9,-33.6,10.85,bucket and joystick
50697,3.68,270.6,16.2,-35.3,10.56,bucket and joystick
50698,3.62,269.9,14.1,-35.2,11.40,bucket and joystick
50699,3.70,268.9,12.3,-35.8,10.02,bucket and joystick
50700,3.61,269.0,14.0,-31.8,10.33,bucket and joystick
50701,3.66,270.5,16.2,-29.3,10.24,bucket and joystick
50702,3.69,270.2,14.4,-38.4,11.18,bucket and joystick
50703,3.61,270.3,12.2,-32.6,10.07,bucket and joystick
50704,3.62,269.9,14.0,-30.1,10.73,bucket and joystick
50705,3.65,270.1,16.2,-32.2,10.72,bucket and joystick
50706,3.65,268.4,14.0,-34.2,10.98,bucket and joystick
50707,3.63,269.3,11.8,-32.3,10.38,bucket and joystick
50708,3.59,270.6,14.2,-31.1,10.93,bucket and joystick
50709,3.75,269.1,16.1,-33.4,10.77,bucket and joystick
50710,3.57,270.5,14.0,-36.2,11.17,bucket and joystick
50711,3.58,270.1,12.5,-32.2,11.39,bucket and joystick
50712,3.69,269.7,14.4,-29.9,10.40,bucket and joystick
50713,3.67,269.6,15.8,-32.7,10.92,bucket and joystick
50714,3.63,270.5,14.1,-33.4,10.60,bucket and joystick
50715,3.58,269.7,12.0,-31.5,10.27,bucket and joystick
50716,3.62,268.5,13.8,-33.2,9.90,bucket and joystick
50717,3.71,269.6,16.2,-31.3,11.34,bucket and joystick
50718,3.57,269.7,14.6,-36.7,11.25,bucket and joystick
50719,3.69,269.8,12.1,-36.8,10.55,bucket and joystick
50720,3.57,268.2,14.1,-32.4,10.55,bucket and joystick
50721,3.67,269.0,16.5,-35.0,10.87,bucket and joystick
50722,3.66,269.1,14.3,-33.8,11.40,bucket and joystick
50723,3.61,270.4,12.1,-32.6,11.17,bucket and joystick
50724,3.55,269.1,14.2,-30.4,10.15,bucket and joystick
50725,3.66,270.0,16.1,-35.3,10.14,bucket and joystick
50726,3.59,269.6,14.2,-36.5,11.30,bucket and joystick
50727,3.70,271.6,12.1,-36.3,10.76,bucket and joystick
50728,3.69,269.3,14.1,-27.4,11.38,bucket and joystick
50729,3.74,268.8,16.5,-35.9,10.97,bucket and joystick
50730,3.64,268.7,14.2,-35.2,11.10,bucket and joystick
50731,3.60,269.9,12.4,-35.6,10.64,bucket and joystick
50732,3.59,271.3,14.3,-34.0,10.88,bucket and joystick
50733,3.60,269.6,16.4,-31.2,11.27,bucket and joystick
50734,3.66,272.5,14.2,-36.2,11.53,bucket and joystick
50735,3.65,269.3,12.2,-31.6,11.11,bucket and joystick
50736,3.66,271.0,14.4,-31.6,10.85,bucket and joystick
50737,3.67,271.1,16.1,-39.9,11.49,bucket and joystick
50738,3.70,269.9,14.0,-34.6,11.29,bucket and joystick
50739,3.70,268.3,12.1,-37.3,11.47,bucket and joystick
50740,3.68,268.3,14.3,-32.5,11.01,bucket and joystick
50741,3.69,269.3,15.8,-33.6,11.36,bucket and joystick
50742,3.71,269.3,14.2,-35.5,11.70,bucket and joystick
50743,3.73,271.0,12.4,-34.3,10.87,bucket and joystick
50744,3.64,269.7,14.1,-31.8,11.57,bucket and joystick
50745,3.69,269.1,15.9,-33.5,11.36,bucket and joystick
50746,3.76,269.3,13.9,-37.6,11.68,bucket and joystick
50747,3.81,269.5,12.2,-38.0,11.40,bucket and joystick
50748,3.77,270.3,14.2,-32.6,11.30,bucket and joystick
50749,3.81,271.5,16.1,-34.4,11.66,bucket and joystick
50750,3.75,270.2,14.2,-34.4,11.88,bucket and joystick
50751,3.77,271.3,12.3,-36.1,12.11,bucket and joystick
50752,3.86,270.7,13.8,-28.5,11.46,bucket and joystick
50753,3.82,269.7,16.1,-34.6,11.81,bucket and joystick
50754,3.80,270.8,13.9,-36.8,11.75,bucket and joystick
50755,3.87,271.2,12.0,-34.1,11.31,bucket and joystick
50756,3.87,268.2,14.0,-28.1,11.78,bucket and joystick
50757,3.69,270.8,15.9,-32.6,12.08,bucket and joystick
50758,3.82,269.8,14.0,-35.7,12.36,bucket and joystick
50759,3.75,269.9,11.9,-34.7,10.84,bucket and joystick
50760,3.78,268.5,14.1,-33.6,11.62,bucket and joystick
50761,3.72,269.9,16.3,-34.4,11.33,bucket and joystick
50762,3.86,269.6,14.0,-40.6,11.46,bucket and joystick
50763,3.79,270.4,12.4,-35.3,11.73,bucket and joystick
50764,3.80,272.2,14.6,-31.6,11.81,bucket and joystick
50765,3.79,271.4,16.1,-36.1,11.51,bucket and joystick
50766,3.83,270.8,14.2,-39.0,11.92,bucket and joystick
50767,3.82,270.0,12.2,-31.6,11.84,bucket and joystick
50768,3.82,271.7,14.0,-32.6,11.22,bucket and joystick
50769,3.75,270.1,15.9,-33.0,11.98,bucket and joystick
50770,3.87,269.4,14.2,-31.8,11.51,bucket and joystick
50771,3.78,270.6,12.1,-32.0,11.29,bucket and joystick
50772,3.73,270.4,13.8,-31.4,11.36,bucket and joystick
50773,3.84,266.9,16.1,-30.3,11.72,bucket and joystick
50774,3.72,269.4,14.2,-34.9,11.91,bucket and joystick
50775,3.76,270.9,12.1,-35.4,11.67,bucket and joystick
50776,3.75,269.9,13.9,-31.8,10.98,bucket and joystick
50777,3.78,271.6,16.3,-34.4,10.99,bucket and joystick
50778,3.75,269.7,14.2,-37.0,11.52,bucket and joystick
50779,3.72,271.1,12.2,-33.4,11.30,bucket and joystick
50780,3.67,268.9,14.5,-32.4,11.90,bucket and joystick
50781,3.77,268.8,16.0,-33.2,11.11,bucket and joystick
50782,3.73,268.7,14.1,-35.5,11.07,bucket and joystick
50783,3.58,269.6,12.4,-27.9,10.97,bucket and joystick
50784,3.71,269.8,14.6,-32.4,11.10,bucket and joystick
50785,3.66,271.2,16.8,-36.4,11.25,bucket and joystick
50786,3.55,279.0,16.3,-38.8,10.70,bucket and joystick
50787,3.48,292.3,16.2,-56.1,9.63,bucket and joystick
50788,3.42,307.8,19.9,-65.6,8.22,bucket and joystick
50789,3.33,321.8,22.0,-83.7,7.76,bucket and joystick
50790,3.45,339.0,18.2,-99.7,8.37,bucket and joystick
50791,3.41,353.4,13.7,-116.1,7.42,bucket and joystick
50792,3.52,5.2,12.9,-125.4,6.32,bucket and joystick
50793,3.66,11.4,12.8,-127.6,5.45,bucket and joystick
50794,3.44,16.0,9.9,-128.8,5.15,bucket and joystick
50795,3.41,15.6,8.3,-130.0,4.75,bucket and joystick
50796,3.45,17.2,9.8,-138.6,4.65,bucket and joystick
50797,3.35,14.8,12.4,-135.6,4.87,bucket and joystick
50798,3.32,15.9,9.9,-130.8,5.75,bucket and joystick
50799,3.35,15.0,7.9,-132.6,5.01,bucket and joystick
50800,3.31,14.6,9.7,-137.5,4.64,bucket and joystick
50801,3.31,15.5,11.8,-135.3,4.58,bucket and joystick
50802,3.31,15.0,9.8,-127.5,5.29,bucket and joystick
50803,3.28,14.5,8.0,-136.4,5.16,bucket and joystick
50804,3.19,14.6,10.2,-133.8,4.18,bucket and joystick
50805,3.30,15.3,11.9,-135.6,4.95,bucket and joystick
50806,3.19,13.8,9.8,-129.3,5.00,bucket and joystick
50807,3.29,14.2,7.8,-136.1,4.80,bucket and joystick
50808,3.22,14.1,9.8,-135.1,4.62,bucket and joystick
50809,3.24,16.3,11.9,-133.3,5.06,bucket and joystick
50810,3.22,13.9,9.9,-130.0,4.73,bucket and joystick
50811,3.20,16.0,7.6,-134.2,4.51,bucket and joystick
50812,3.22,14.6,10.0,-136.3,4.52,bucket and joystick
50813,3.19,15.3,11.9,-132.3,3.98,bucket and joystick
50814,3.13,15.8,10.2,-131.8,4.97,bucket and joystick
50815,3.25,15.4,8.0,-131.8,4.73,bucket and joystick
50816,3.18,15.1,10.3,-135.3,4.06,bucket and joystick
50817,3.17,14.8,11.8,-134.9,4.20,bucket and joystick
50818,3.09,14.4,10.5,-131.1,5.17,bucket and joystick
50819,3.15,15.8,8.0,-136.0,5.20,bucket and joystick
50820,3.17,14.1,10.1,-139.2,4.30,bucket and joystick
50821,3.19,15.3,11.8,-131.7,4.43,bucket and joystick
50822,3.15,15.3,10.2,-128.4,4.83,bucket and joystick
50823,3.16,14.6,8.0,-132.6,4.50,bucket and joystick
50824,3.17,14.4,9.7,-137.4,4.42,bucket and joystick
50825,3.13,15.1,12.2,-133.6,4.86,bucket and joystick
50826,3.01,17.5,10.4,-130.4,4.74,bucket and joystick
50827,3.14,16.2,8.0,-130.5,4.86,bucket and joystick
50828,3.13,16.8,10.1,-134.1,4.32,bucket and joystick
50829,3.19,15.2,12.1,-133.4,4.24,bucket and joystick
50830,3.12,14.4,10.1,-127.5,4.79,bucket and joystick
50831,3.23,14.0,7.7,-132.9,4.77,bucket and joystick
50832,3.26,15.0,9.7,-135.8,4.25,bucket and joystick
50833,3.21,15.5,11.5,-135.6,5.04,bucket and joystick
50834,3.15,16.4,10.3,-132.5,4.86,bucket and joystick
50835,3.22,15.3,8.4,-131.4,4.79,bucket and joystick
50836,3.28,14.6,9.9,-136.4,4.63,bucket and joystick
50837,3.25,15.3,11.9,-132.7,4.19,bucket and joystick
50838,3.38,14.7,10.3,-128.5,5.16,bucket and joystick
50839,3.25,13.3,8.2,-132.5,4.72,bucket and joystick
50840,3.31,15.4,9.9,-135.9,4.75,bucket and joystick
50841,3.34,13.9,12.0,-132.5,4.63,bucket and joystick
50842,3.32,13.8,10.0,-131.3,4.94,bucket and joystick
50843,3.40,16.0,7.8,-132.4,5.07,bucket and joystick
50844,3.37,16.1,10.1,-138.5,4.65,bucket and joystick
50845,3.38,14.9,11.9,-135.8,4.79,bucket and joystick
50846,3.26,14.3,10.0,-134.3,5.49,bucket and joystick
50847,3.40,14.9,8.1,-130.3,5.64,bucket and joystick
50848,3.40,16.1,9.7,-138.3,4.40,bucket and joystick
50849,3.44,13.3,11.9,-135.9,5.11,bucket and joystick
50850,3.42,15.3,10.0,-133.3,5.47,bucket and joystick
50851,3.54,14.3,7.8,-135.9,4.99,bucket and joystick
50852,3.60,14.7,10.2,-135.3,4.97,bucket and joystick
50853,3.41,13.8,11.7,-137.4,4.86,bucket and joystick
