tag,census,x,y,dbh,status
A1,2010,0,10,20,alive
A2,2010,4,10,30,alive
B1,2010,12,10,25,alive
B2,2010,15,14,40,alive
B3,2010,15,10,20,alive
A1,2015,0,10,22,alive
A2,2015,4,10,33,alive
B1,2015,12,10,25,alive
B2,2015,15,14,,dead
B3,2015,15,10,21,alive
