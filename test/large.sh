#!/bin/sh
# Runs a trip far larger than a real one through $PROGRAM, and checks the files that it saves.
set -eu

awk 'BEGIN {
  print "chutes 24\n[species]"
  for (s = 0; s < 10; s++) print "s" s " | H&G | " 60 + s ",5%"
  print "[orders]"
  for (i = 0; i < 300; i++) {
    low = 200 + (i * 7919) % 4800
    band = low "-" low + 100 + (i * 104729) % 3900 " g"
    print "O" i " | Buyer | s" i % 10 " | H&G | " band " | " 1 + i % 7
  }
  print "[mix big]"
  for (s = 0; s < 10; s++) print "s" s " | 0-12 kg | 10%"
}' > trip.txt
"$PROGRAM" trip.txt --out sheets > printed
cmp printed sheets/big/overview.txt

# Each species starts at 0 g, goes on with no gap or overlap, and is open at the top.
awk -F, 'NR > 1 {
  if ($2 != next_gram + 0 || (next_gram && $1 != species) || $4 < 1 || $4 > 24) { print; bad = 1 }
  species = $1
  next_gram = $3 == "" ? 0 : $3 + 1
  if ($3 == "") finished++
} END { exit bad || finished != 11 }' sheets/big/settings.csv

# Each order has a label or is named as unserved, and never both.
sed -n 's/^Order //p' sheets/big/labels.txt | sort -u > labeled
sed -n 's/^\(O[0-9]*\) (priority.*/\1/p' printed > unserved
awk 'BEGIN { for (i = 0; i < 300; i++) print "O" i }' | sort > all
sort labeled unserved | diff all -
test "$(grep -c '^CHUTE' sheets/big/cards.txt)" = 24
