seam,x1_mm,y1_mm,x2_mm,y2_mm,passes,speed_mm_min,heat_kj_mm,min_c,max_c
lug,0,0,60,0,2,260,1.2,100,115
