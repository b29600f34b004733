#!/bin/sh
# Plans the largest catch for far more orders than a real trip has, and checks the files it saves.
set -eu

trip() {
  awk -v weight="$1" 'BEGIN {
    print "chutes 12\n[species]"
    for (s = 0; s < 10; s++) print "s" s " | H&G | " 60 + s ",5%"
    print "[orders]\nHuge | Buyer | s0 | H&G | 0+ kg | 9 | 100000 t"
    for (i = 0; i < 100; i++) {
      low = 200 + (i * 7919) % 4800
      band = low "-" low + 100 + (i * 104729) % 3900 " g"
      quantity = 1 + (i * 7907) % 90000 " kg"
      print "O" i " | Buyer | s" i % 10 " | H&G | " band " | " 1 + i % 7 " | " quantity
    }
    print "[mix big]\ncatch " weight
    for (s = 0; s < 10; s++) print "s" s " | 0-" 12001 + 2 * s " g | 10%"
  }'
}

trip '100000 t' > trip.txt
"$PROGRAM" trip.txt --out sheets > printed
sed -n '/^PLAN/,$p' printed | cmp - sheets/big/plan.txt

# The stages follow on from each other to the end of the catch, and fill every order but Huge.
awk '$1 ~ /^[0-9]+$/ { if ($1 != ++stages || $3 != caught + 0) bad = 1; caught = $4 }
  $1 ~ /^O[0-9]/ && $4 == $3 && $5 == 0 { filled++ }
  END { exit bad || caught != 100000000 || stages != 101 || filled != 100 }' sheets/big/plan.txt
test "$(ls sheets/big/stage-*/cards.txt | wc -l)" -eq 101

# A plan of one stage leaves nothing of the other hundred.
trip '1 kg' > trip.txt
"$PROGRAM" trip.txt --out sheets > printed
test "$(ls sheets/big | tr '\n' ' ')" = 'plan.txt stage-1 '
