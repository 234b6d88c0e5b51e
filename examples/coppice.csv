tag,stem,census,x,y,dbh,status
H1,1,2020,0.5,10,60,dead
O1,,2020,4,10,40,alive
H1,2,2020,0,10,12,alive
L1,1,2020,7,14,10,alive
H1,3,2020,NA,NA,16,alive
L1,2,2020,,,10,alive
