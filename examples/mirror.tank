title A dripper at the focus of a curved mirror
tank 60 by 40
dripper 11,20
barrier 13.17,6 11,8 9.17,10 7.67,12 6.5,14 5.67,16 5.17,18 5,20 5.17,22 5.67,24 6.5,26 7.67,28 9.17,30 11,32 13.17,34
line 45,0 45,40
