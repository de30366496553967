seam,x1_mm,y1_mm,x2_mm,y2_mm,passes,speed_mm_min,heat_kj_mm,min_c,max_c
chord,-200,0,200,0,1,200,1.0,75,200
chord,-200,0,200,0,2,260,1.6,75,200
post,0,30,0,220,3,260,1.6,75,200
left-brace,-50,40,-180,170,2,260,1.6,75,200
right-brace,50,40,180,170,2,260,1.6,75,200
