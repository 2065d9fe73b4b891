Level,Kind,Name,Part number,Quantity,Mass kg,Basis,X mm,Y mm,Z mm,Swings,Mirrored
1,Assembly,Shock strut,,,,,,,,,Yes
2,Part,Main fitting,32-11-010,1,212,Estimated,17700,3800,2480,Yes,No
2,Part,Sliding tube,32-11-020,1,118,Estimated,17720,3800,1230,Yes,No
2,Part,Axle,32-11-030,1,54,Calculated,17730,3800,580,Yes,No
2,Assembly,Damper,,,,,,,,,No
3,Part,Orifice tube,32-11-110,1,11.4,Calculated,17705,3800,2140,Yes,No
3,Part,Metering pin,32-11-120,1,3.9,Calculated,17712,3800,1800,Yes,No
3,Part,Upper bearing,32-11-130,1,6.2,Estimated,17708,3800,1980,Yes,No
3,Part,Lower bearing and seals,32-11-140,1,9.5,Estimated,17714,3800,1620,Yes,No
3,Part,Oil and nitrogen,32-11-150,1,14.8,Calculated,17710,3800,1880,Yes,No
2,Assembly,Torque links,,,,,,,,,No
3,Part,Upper torque link,32-11-210,1,13.6,Calculated,18020,3800,1420,Yes,No
3,Part,Lower torque link,32-11-220,1,13.1,Calculated,18030,3800,930,Yes,No
3,Part,Shimmy damper,32-11-230,1,5.8,Estimated,18290,3800,1170,Yes,No
3,Part,Link pins,32-11-240,3,1.35,Calculated,18010,3800,1170,Yes,No
2,Part,Forward pintle pin,32-11-310,1,12.2,Calculated,17120,3800,3100,No,No
2,Part,Aft pintle pin,32-11-320,1,10.9,Calculated,18200,3800,3100,No,No
1,Assembly,Inboard wheel and brake,,,,,,,,,Yes
2,Part,Inboard tire,32-41-110,1,78.5,Weighed,17730,3340,580,Yes,No
2,Part,Inboard wheel,32-41-120,1,46,Estimated,17730,3310,580,Yes,No
2,Part,Inboard carbon brake,32-42-130,1,64,Estimated,17730,3470,580,Yes,No
2,Part,Inboard tie bolts,32-41-140,18,0.16,Weighed,17730,3340,580,Yes,No
2,Part,Inboard brake fan,32-48-150,1,4.6,Estimated,17730,3120,580,Yes,No
1,Assembly,Outboard wheel and brake,,,,,,,,,Yes
2,Part,Outboard tire,32-41-210,1,78.5,Weighed,17730,4260,580,Yes,No
2,Part,Outboard wheel,32-41-220,1,46,Estimated,17730,4290,580,Yes,No
2,Part,Outboard carbon brake,32-42-230,1,64,Estimated,17730,4130,580,Yes,No
2,Part,Outboard tie bolts,32-41-240,18,0.16,Weighed,17730,4260,580,Yes,No
2,Part,Outboard brake fan,32-48-250,1,4.6,Estimated,17730,4480,580,Yes,No
1,Assembly,Side stay,,,,,,,,,Yes
2,Part,Upper side stay,32-12-010,1,31,Estimated,17660,2620,2830,No,No
2,Part,Lower side stay,32-12-020,1,27,Estimated,17680,3280,2200,Yes,No
2,Part,Lock links,32-12-030,2,4.4,Estimated,17670,3200,2700,Yes,No
2,Part,Downlock springs,32-12-040,2,1.9,Weighed,17670,3050,2620,Yes,No
2,Part,Cardan joints,32-12-050,2,5.2,Estimated,17670,2950,2520,No,No
1,Assembly,Retraction,,,,,,,,,Yes
2,Part,Retraction actuator,32-31-010,1,34,Estimated,17420,3080,3260,No,No
2,Part,Unlock actuator,32-31-020,1,4.1,Calculated,17620,3400,2860,Yes,No
2,Part,Uplock,32-31-030,1,7.6,Calculated,17700,1950,3330,No,No
2,Part,Door actuator,32-31-040,1,9.2,Estimated,17050,760,2450,No,No
1,Assembly,Dressings,,,,,,,,,Yes
2,Part,Leg fairing,32-13-010,1,16.5,Estimated,17700,4190,2380,Yes,No
2,Part,Brake pipes and hoses,32-43-020,1,12.4,Estimated,17520,3800,1500,Yes,No
2,Part,Electrical harness,32-61-010,1,6.8,Estimated,17900,3800,2050,Yes,No
2,Part,Proximity sensors,32-61-020,6,0.21,Weighed,17760,3700,2600,Yes,No
2,Part,Brackets and clamps,32-13-030,34,0.12,Estimated,17680,3820,1900,Yes,No
1,Assembly,Controls,,,,,,,,,No
2,Part,Brake control unit,32-42-510,1,8.4,Weighed,16700,-350,2900,No,No
2,Part,Selector valve,32-31-520,1,6.3,Calculated,17200,220,3150,No,No
2,Part,Brake accumulator,32-44-530,1,13.5,Estimated,18350,420,2950,No,No
2,Part,Free-fall mechanism,32-33-540,1,9.8,Estimated,16950,0,3250,No,No
