material,unit,pack,holds,price,# remarks
100 mm (4 in) perforated tile,m,maxi roll,914.4,1850,prices are only for illustration
100 mm (4 in) perforated tile,m,coil,76.2,190,
150 mm (6 in) perforated tile,m,maxi roll,400,1900,
150 mm (6 in) perforated tile,m,coil,30,155,
200 mm (8 in) solid tile,m,roll,200,1600,
200 mm (8 in) solid tile,m,stick,6.1,70,
250 mm (10 in) solid tile,m,stick,6.1,105,not needed on this quarter
200 mm junction,,each,1,28.50,
100 mm end cap,,each,1,3.25,
100 mm end cap,,bag of 4,4,11,
200 mm rodent guard,,each,1,31,
