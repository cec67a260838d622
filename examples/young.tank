title Young's experiment
tank 60 by 40
dripper 3,20
barrier 8,0 8,40 soft
slit 8,20 width 1
barrier 18,0 18,40 soft
slit 18,17 width 1
slit 18,23 width 1
line 50,0 50,40
