face,wrinkles,gray_hair,jaw_mm,max_showings
f01,0.24,0.54,116,
f02,0.92,0.47,123,
f03,0.07,0.01,131,4
f04,0.47,0.55,111,
f05,1.00,0.47,131,
f06,0.55,0.40,132,
f07,0.15,0.63,132,
f08,0.93,0.39,105,
f09,0.67,0.06,129,
f10,0.96,0.04,129,
f11,0.03,0.87,120,
f12,0.59,0.92,117,
f13,0.71,0.92,117,
f14,0.73,0.58,135,
f15,0.94,0.88,108,
f16,0.04,0.49,113,
f17,0.97,0.44,125,
f18,0.86,0.42,131,4
f19,0.39,0.35,123,
f20,0.41,0.23,115,
f21,0.68,0.93,132,
f22,0.28,0.61,127,
f23,0.16,0.86,135,
f24,0.54,0.57,108,
