account,name,2026,2025
1000,Waterfall rights,310000000.00,310000000.00
1100,Upper dam,868241493.54,798858541.00
1110,Lower dam,484657812.82,427624760.91
1120,Tunnels and intakes,606143564.91,562232711.68
1200,Turbines,520392507.56,478589255.55
1210,Generators,298712857.66,286088178.64
1220,Transformers,97769003.09,93090731.67
1290,Works in progress,72139163.01,71349249.14
1400,Spare parts,11239473.39,10990886.64
1500,Trade receivables,85967580.58,75874571.49
1530,Accrued sales,39033669.30,37449294.71
1700,Prepaid costs,5830830.20,5612420.60
1920,Operating account,42187330.15,-12639488.70
1930,Deposit account,145549692.80,132319621.30
1950,Withheld tax account,2924149.06,2916563.87
2000,Share capital,-500000000.00,-500000000.00
2020,Share premium,-240000000.00,-240000000.00
2050,Retained earnings,-463776602.65,-284451526.28
2120,Deferred tax,-380374720.49,-352968946.65
2200,Bonds,-1100000000.00,-1100000000.00
2220,Bank loans,-290370033.11,-285525484.69
2400,Trade payables,-45892985.69,-43893416.94
2500,Tax payable,-309256333.78,-300731848.04
2740,VAT settlement,-21904476.32,4182501.77
2940,Holiday pay owed,-7248796.70,-6885746.95
2950,Accrued interest,-13891831.59,-13017698.14
3000,Spot market sales,-609494852.16,-549638363.33
3010,Industrial contracts,-243253792.36,-211508780.34
3020,Concession power,-19244540.64,-17553770.73
3100,Balancing reserves,-30213837.33,-29167660.92
3110,Guarantees of origin,-11675995.83,
3200,Hedging result,13658238.07,12472397.86
3600,Rent from land and cabins,-2007923.07,-1958444.50
4000,Feed-in tariff,26457412.23,24483294.24
4010,Imbalance settlement,6121167.94,5962350.43
4100,Power bought for pumping,18291028.24,16696829.82
5000,Wages,60789823.68,51364215.45
5090,Holiday pay,7270742.33,6403271.80
5400,Payroll tax,8833863.66,8047215.61
5420,Pension cost,7957428.36,7823481.30
6000,"Depreciation, dams",23626994.64,22795008.47
6010,"Depreciation, turbines",41865636.17,37912195.91
6020,"Depreciation, other",6082917.34,5325208.06
6600,Dam maintenance,16571057.59,15380155.77
6610,Turbine overhauls,22537503.95,20488843.68
7500,Insurance,4975658.86,4751337.11
7700,Property tax,34212661.50,31143049.34
7710,License fees,13436154.66,12530431.31
7720,Fish stocking,1583244.35,1518289.35
8050,Interest earned,-7084110.04,-6895115.49
8060,Currency result,-3085066.86,-2743657.59
8150,Interest on bonds,54517527.36,46496730.45
8155,Interest on loans,15051747.38,14562853.67
8300,Income tax,115894734.00,110763717.50
8310,Resource rent tax,208251228.24,205479783.19
