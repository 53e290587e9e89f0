name,temp_min,temp_max,ph_min,ph_max,hardness_min,hardness_max,min_shoal,territory_cm2,adult_cm,largest_prey_cm
Neon tetra,21,27,5,7.5,1,12,6,0,3.5,0
Bronze cory,22,27,6,8,2,15,5,0,7,0
Angelfish,24,30,6,7.5,2,15,1,500,15,4
Blue ram,26,30,5,7,1,10,1,450,6,1
Bristlenose pleco,22,27,6,7.8,2,20,1,600,13,0
Kribensis,24,28,6,8,4,18,1,400,9,1.5
Black molly,22,28,7.2,8.5,15,30,3,0,10,0
Goldfish,15,22,6.5,8,5,20,1,0,25,3
