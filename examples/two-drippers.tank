title Two drippers in opposite phase
tank 60 by 40
frequency 8
dripper 25,6
dripper 35,6 phase 180
line 0,28 60,28
snapshot 0.6 1.2
