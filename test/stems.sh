#!/bin/sh
# Runs the built program, $PROGRAM, on large inventories of stems.
set -eu
export LC_ALL=C

# Each of 80,000 trees has a dead stem and two living ones, whose rows are far apart. The same
# trees, combined by hand, go in trees.csv.
awk 'BEGIN {
  print "tag,stem,census,x,y,dbh,status"
  print "tag,census,x,y,dbh,status" > "trees.csv"
  for (stem = 1; stem <= 3; stem++) {
    srand(1)
    for (i = 0; i < 80000; i++) {
      place = sprintf("%.1f,%.1f", rand() * 800, rand() * 400)
      size = 1 + int(rand() * 20)
      if (stem == 1) printf "T%d,1,2020,-1,-1,NA,dead\n", i
      if (stem == 2) printf "T%d,2,2020,NA,NA,%d,alive\n", i, 4 * size
      if (stem == 3) printf "T%d,3,2020,%s,%d,alive\n", i, place, 3 * size
      if (stem == 3) printf "T%d,2020,%s,%d,alive\n", i, place, 5 * size > "trees.csv"
    }
  }
}' > stems.csv

"$PROGRAM" scores trees.csv --radius 6 --plot 0,0,800,400 > expected.csv
"$PROGRAM" scores stems.csv --radius 6 --plot 0,0,800,400 --stems stem > scores.csv
test "$(wc -l < scores.csv)" -eq 80001
cut -d, -f1-9 scores.csv | cmp - expected.csv

# One tree may have any number of stems.
awk 'BEGIN {
  print "tag,stem,census,x,y,dbh,status"
  for (i = 0; i < 250000; i++) printf "T,%d,2020,1,2,0.1,alive\n", i
}' > thicket.csv

"$PROGRAM" scores thicket.csv --radius 6 --no-correction --stems stem > scores.csv
test "$(tail -n +2 scores.csv)" = 2020,T,0,0.000000,1.000000,0.000000,1,1,0,250000,50.000,1.000,2.000
