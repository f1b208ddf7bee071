account,name,2026,2025
3000,Spot,-12400,-9500
3010,Fixed,-5400,-4700
3100,Reserves,-1150,-1550
3110,Origin,-2300,-2000
5000,Wages,4750,3600
