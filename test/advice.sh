#!/bin/sh
# Advises on the slowest kinds of list of 20 species, with two seconds of processor time for each.
set -eu

# Takes the floor, and awk expressions in the row i for the territory and for the least pH.
advise() {
  echo "{\"floor_cm2\": $1}" > tank.json
  awk 'BEGIN {
    print "name,temp_min,temp_max,ph_min,ph_max,hardness_min,hardness_max," \
      "min_shoal,territory_cm2,adult_cm,largest_prey_cm"
    for (i = 1; i <= 20; i++) {
      ph = '"$3"'
      print "Fish " i ",20,28," ph "," ph + 1 ",2,20,1," ('"$2"') ",5,1"
    }
  }' > species.csv
  code=0
  (ulimit -t 2; exec "$PROGRAM" --advise tank.json species.csv proposal.csv) > out || code=$?
  [ $code = 1 ] || { echo "$*: expected exit code 1, but got $code"; exit 1; }
}

expect_kept() {
  kept=$(sed -n '/^Then these fish/,$p' out | grep -c '^  Fish ')
  [ "$kept" = "$1" ] && grep -qxF "  $2" out || { cat out; exit 1; }
}

awk 'BEGIN {
  print "species,count"
  for (i = 1; i <= 20; i++) print "Fish " i ",9223372036854775807"
}' > proposal.csv

# Every set of species fits, and the spare floor holds a great many fish.
advise 90000000000000000 i 6
expect_kept 20 'Fish 1 (89999999999999791 fish)'

# Any ten fit, which makes the most ties.
advise 1000 100 6
expect_kept 10 'Fish 10 (1 fish)'

# Any ten fit again, and the best of them are the last to be tried.
advise 1160 '121 - i' 6
expect_kept 10 'Fish 20 (2 fish)'

# The last species is owned and clashes with all the rest, so every set but the last is a dead end.
sed '1s/$/,owned/; 2,20s/$/,/; 21s/$/,1/' proposal.csv > owned.csv
mv owned.csv proposal.csv
advise 1000 1 'i < 20 ? 6 : 8'
expect_kept 1 'Fish 20 (1000 fish, 1 owned)'
