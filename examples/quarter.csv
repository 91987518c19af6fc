pipe,kind,into,length,ground_low,ground_high,spacing,own_area,size,# remarks
M1,main,,120,549.40,549.70,,,,into the road ditch
M2,main,M1,90,549.70,549.85,,,,
M3,main,M2,90,549.85,550.10,,6.5,,inlet at the slough
L1,lateral,M1,380,549.70,550.60,,,,
L2,lateral,M1,360,549.70,550.35,,,,
L3,lateral,M2,400,549.85,549.90,,,,runs out over the flat
L4,lateral,M2,400,549.85,550.70,20,,,
L5,lateral,M3,350,550.10,551.00,,,150,left over from last fall
L6,lateral,L5,200,551.00,551.30,,,,
