material,unit,pack,holds,price
100 mm tile,m,roll,600,1200
100 mm tile,m,coil,75,190
150 mm tile,m,coil,30,170
end cap,,each,1,3.25
