pipe,kind,into,length,inlet,# remarks
M1,main,,120,2.5,into the road ditch
L1,lateral,M1,380,,
L2,lateral,M1,360,,
