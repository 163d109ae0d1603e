material,band,from_c,to_c,max_heating_c_per_h,max_cooling_c_per_h,max_minutes,gases,min_soak_minutes,soak_before_c
porcelain,burnout,0,600,150,150,,air oxygen,,
porcelain,binder,300,550,,,,,300,600
porcelain,quartz inversion,550,600,60,50,,,,
porcelain,body,600,1200,150,150,,,,
porcelain,peak,1200,1300,150,150,120,air nitrogen,90,
