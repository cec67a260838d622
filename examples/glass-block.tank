title A glass block
tank 60 by 40
paddle 2,0 2,40
shallow 20,10 40,10 40,30 20,30 speed 13
friction 3
