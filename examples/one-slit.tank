title One wide slit
tank 60 by 40
paddle 2,0 2,40
barrier 8,0 8,40
slit 8,20 width 6
line 45,0 45,40
