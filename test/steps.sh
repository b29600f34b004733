#!/bin/sh
# Plans a large trip, with the heaviest limit there can be, in small and large steps.
set -eu

awk 'BEGIN {
  print "chutes 12\n[species]\ns0 | roe | 0,01%"
  for (s = 0; s < 10; s++) print "s" s " | H&G | " 60 + s ",5%"
  print "[orders]\nHeavy | Buyer | s0 | roe | 1000+ kg | 1"
  for (i = 0; i < 100; i++) {
    low = 200 + (i * 7919) % 4800
    band = low "-" low + 100 + (i * 104729) % 3900 " g"
    quantity = 1 + (i * 7907) % 9000 " kg"
    print "O" i " | Buyer | s" i % 10 " | H&G | " band " | " 1 + i % 7 " | " quantity
  }
  print "[mix big]\ncatch 100000 t"
  for (s = 0; s < 10; s++) print "s" s " | 0-12 kg | 10%"
}' > trip.txt

for step in 7 50 999 1000; do
  { echo "step $step g"; cat trip.txt; } > stepped.txt
  "$PROGRAM" stepped.txt --out sheets > printed

  # Every limit of every stage can be keyed in, and Heavy gets a spare chute in the end.
  awk -F, -v step="$step" 'FNR > 1 {
    if ($2 % step || ($3 != "" && ($3 + 1) % step)) { print FILENAME ": " $0; bad = 1 }
    if ($2 >= 1e10 && $4 < 12) heavy = 1
  } END { exit bad || !heavy }' sheets/big/stage-*/settings.csv

  # The catch is ample, so each order is filled, or else is named as displaced by the step.
  last=$(ls sheets/big | grep -c '^stage-')
  grep -B1 "step of $step g" "sheets/big/stage-$last/overview.txt" |
    sed -n 's/^\(O[0-9]*\) (priority.*/\1/p' > narrow
  awk '$1 ~ /^O[0-9]/ && $5 > 0 { print $1 }' sheets/big/plan.txt | diff - narrow
done
test -s narrow
