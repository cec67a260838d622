title Waves bend as they enter the shallows
tank 60 by 40
frequency 6
paddle 2,0 2,40
shallow 12,0 60,0 60,40 44,40 speed 12
