seam,x1_mm,y1_mm,x2_mm,y2_mm,passes,speed_mm_min,heat_kj_mm,min_c,max_c
chord,-200,0,200,0,3,200,1.0,200,250
chord,-200,0,200,0,6,260,1.6,200,250
post,0,30,0,220,9,260,1.6,200,250
left-brace,-50,40,-180,170,6,260,1.6,200,250
right-brace,50,40,180,170,6,260,1.6,200,250
