title A shallow lens brings waves to a focus
tank 60 by 40
paddle 2,0 2,40
barrier 14,0 14,6
barrier 14,34 14,40
shallow 14,6 12.4,9.5 11.2,13 10.5,16.5 10.3,20 10.5,23.5 11.2,27 12.4,30.5 14,34 15.6,30.5 16.8,27 17.5,23.5 17.7,20 17.5,16.5 16.8,13 15.6,9.5 speed 13
line 36.5,10 36.5,30
