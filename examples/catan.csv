piece,grams,full,minimum
die,4.1,2,2
robber,9,1,1
road,0.6,60,56
settlement,1.1,20,18
city,2.3,16,14
resource card,1.7,95,85
