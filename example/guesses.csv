feature,guess
wrinkles,2.5
gray_hair,1.5
jaw_mm,0.03
