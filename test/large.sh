#!/bin/sh
# Runs a plan of 200,000 species, which a search that tried every pair wouldn't finish.
set -eu

count=200000
awk -v count=$count 'BEGIN {
  print "name,temp_min,temp_max,ph_min,ph_max,hardness_min,hardness_max," \
    "min_shoal,territory_cm2,adult_cm,largest_prey_cm"
  for (i = 0; i < count; i++) print "Fish " i ",20,28,6,8,2,20,1,1," 2 + i % 50 ",1"
}' > species.csv
awk -v count=$count 'BEGIN {
  print "species,count"
  for (i = count - 1; i >= 0; i--) print "fish " i ",1"
}' > proposal.csv

echo "{\"floor_cm2\": $count}" > exact.json
"$PROGRAM" exact.json species.csv proposal.csv > out
grep -q '^PASS' out
[ "$(grep -c '^  Fish [0-9]* (1 fish)$' out)" = $count ]
[ "$(tail -n 1 out)" = 'Aim for 24 °C, pH 7, 11 dGH.' ]

# With a little less floor, the only conflict with no bystanders is the whole plan.
echo "{\"floor_cm2\": $((count - 1)).99}" > short.json
code=0
"$PROGRAM" short.json species.csv proposal.csv > out || code=$?
[ $code = 1 ]
grep -q '^FAIL: territory' out
[ "$(grep -c '^  Fish ' out)" = $count ]

# Advice is refused before any search begins.
code=0
"$PROGRAM" --advise short.json species.csv proposal.csv > out || code=$?
[ $code = 1 ]
[ "$(tail -n 1 out)" = 'NO ADVICE: the list has more than 20 species.' ]
