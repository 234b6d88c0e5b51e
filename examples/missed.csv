tag,census,x,y,dbh,status
A,2010,0,10,10,alive
B,2010,4,10,22,alive
B,2012,4,10,22,alive
A,2020,0,10,15,alive
B,2020,4,10,30,alive
