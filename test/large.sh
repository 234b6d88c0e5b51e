#!/bin/sh
# Runs the built program, $PROGRAM, on plots as dense as a tropical forest's, with a tree in every
# 2 square meters. The old loop would take minutes on the larger one.
set -eu

# Prints one census of COUNT trees on WIDTH by HEIGHT meters. Every twentieth tree is dead.
forest() {
  awk -v count="$1" -v width="$2" -v height="$3" 'BEGIN {
    srand(1)
    print "tag,census,x,y,dbh,status"
    for (i = 0; i < count; i++) {
      status = i % 20 ? "alive" : "dead"
      printf "T%d,2020,%.1f,%.1f,%.1f,%s\n", i, rand() * width, rand() * height, exp(rand() * 4), status
    }
  }'
}

export LC_ALL=C

# Of 50 hectares, exactly the trees within 6 m of an edge are corrected, and no score falls.
forest 250000 1000 500 > large.csv
"$PROGRAM" scores large.csv --radius 6 --plot 0,0,1000,500 > scores.csv
test "$(wc -l < scores.csv)" -eq 237501
awk -F, '
  FNR == 1 { next }
  NR == FNR { is_inner[$1] = $3 >= 6 && $3 <= 994 && $4 >= 6 && $4 <= 494; next }
  is_inner[$2] != ($5 == 1) || $6 < $4 || (is_inner[$2] && $6 != $4) { print "wrong: " $0; exit 1 }
' large.csv scores.csv

"$PROGRAM" moves large.csv --radius 6 --plot 0,0,1000,500 > moves.txt
test "$(wc -l < moves.txt)" -eq "$(awk -F, 'NR > 1 && $9 != 0 { n++ } END { print n + 2 }' scores.csv)"

# On 4 hectares, the old loop agrees, and every neighbor that is counted is listed.
forest 20000 200 200 > small.csv
"$PROGRAM" verify small.csv --radius 6
"$PROGRAM" scores small.csv --radius 6 --no-correction > scores.csv
"$PROGRAM" neighbors small.csv --radius 6 --no-correction > neighbors.csv
test "$(wc -l < neighbors.csv)" -eq "$(awk -F, 'NR > 1 { n += $3 } END { print n + 1 }' scores.csv)"
