#!/bin/sh
# Runs the built program, $PROGRAM, on large inventories with missed trees.
set -eu
export LC_ALL=C

# The census of 2012 misses every thirtieth of 60,000 trees. They're added by hand in whole.csv.
awk 'BEGIN {
  srand(1)
  print "tag,census,x,y,dbh,status"
  for (i = 0; i < 60000; i++) {
    place = sprintf("%.1f,%.1f", rand() * 600, rand() * 400)
    size = 1 + int(rand() * 40)
    printf "T%d,2020,%s,%d,alive\n", i, place, size + 5
    printf "T%d,2010,%s,%d,alive\n", i, place, size
    row = sprintf("T%d,2012,%s,%d,alive", i, place, size + 1)
    if (i % 30) print row; else print row > "added.csv"
  }
}' > missed.csv
cat missed.csv added.csv > whole.csv

"$PROGRAM" scores whole.csv --radius 6 --plot 0,0,600,400 > expected.csv
"$PROGRAM" scores missed.csv --radius 6 --plot 0,0,600,400 --fill-missed > scores.csv
test "$(grep -c ',yes$' scores.csv)" -eq 2000
cut -d, -f1-9 scores.csv | cmp - expected.csv

# A file may have any number of censuses. Each of these has a tree of its own, and misses A.
awk 'BEGIN {
  print "tag,census,x,y,dbh,status\nA,0,0,0,1,alive\nA,50000,0,0,51,alive"
  for (i = 1; i < 50000; i++) printf "T%d,%d,1,0,1,alive\n", i, i
}' > long.csv

"$PROGRAM" scores long.csv --radius 6 --no-correction --fill-missed > scores.csv
test "$(grep -c ',yes$' scores.csv)" -eq 49999
grep -qx 12345,T12345,1,13.345000,1.000000,13.345000,1,1,0,no scores.csv

# In 2015 a spreadsheet dropped the leading zeros from all 60,000 tags, so nothing was missed.
awk 'BEGIN {
  print "tag,census,x,y,dbh,status"
  for (i = 0; i < 60000; i++) {
    place = sprintf("%d,%d", 2 * (i % 300), 2 * int(i / 300))
    printf "%06d,2010,%s,10,alive\n%d,2015,%s,11,alive\n", i, place, i, place
    printf "%06d,2020,%s,12,alive\n", i, place
  }
}' > retyped.csv

"$PROGRAM" scores retyped.csv --radius 3 --no-correction > expected.csv
"$PROGRAM" scores retyped.csv --radius 3 --no-correction --fill-missed > scores.csv
cut -d, -f1-9 scores.csv | cmp - expected.csv

# A and B each have 50,000 stems and a new shoot. All of A's stems die, and all but one of B's.
awk 'BEGIN {
  print "tag,stem,census,x,y,dbh,status\nC,1,2,9,9,1,alive"
  print "A,shoot,3,0,0,1,alive\nB,shoot,3,1,0,1,alive"
  for (i = 1; i <= 50000; i++) {
    printf "A,%d,1,0,0,0.1,alive\nA,%d,3,0,0,,dead\nB,%d,1,1,0,0.1,alive\n", i, i, i
    if (i < 50000) printf "B,%d,3,1,0,,dead\n", i
  }
}' > thickets.csv

"$PROGRAM" scores thickets.csv --radius 6 --no-correction --stems stem --fill-missed > scores.csv
test "$(grep ',yes$' scores.csv | cut -d, -f1,2)" = 2,B
