title Young's two slits
tank 60 by 40
paddle 2,0 2,40
barrier 12,0 12,40
slit 12,16 width 1
slit 12,24 width 1
line 42,0 42,40
