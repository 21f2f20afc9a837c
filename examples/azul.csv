piece,grams,full,minimum
tile,3.2,100,96
factory,12,9,9
score marker,0.7,4,2
