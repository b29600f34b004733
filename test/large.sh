#!/bin/sh
# Runs a trip far larger than a real one through $PROGRAM, and checks the files that it saves.
set -eu
. "$(dirname "$0")/helpers.sh"

cat > trip.txt <<END
chutes 24
[species]
$(draw_species)
[orders]
$(draw_orders 300)
[mix big]
$(draw_shares 12000)
END
"$PROGRAM" trip.txt --out sheets > printed
cmp printed sheets/big/overview.txt

# Each species starts at 0 g, goes on with no gap or overlap, and is open at the top.
awk -F, 'NR > 1 {
  if ($2 != next_gram + 0 || (next_gram && $1 != species) || $4 < 1 || $4 > 24) { print; bad = 1 }
  species = $1
  next_gram = $3 == "" ? 0 : $3 + 1
  if ($3 == "") finished++
} END { exit bad || finished != 11 }' sheets/big/settings.csv

# Each order has a label or is named as unserved, and never both.
sed -n 's/^Order //p' sheets/big/labels.txt | sort -u > labeled
sed -n 's/^\(O[0-9]*\) (priority.*/\1/p' printed > unserved
awk 'BEGIN { for (i = 0; i < 300; i++) print "O" i }' | sort > all
sort labeled unserved | diff all -
test "$(grep -c '^CHUTE' sheets/big/cards.txt)" = 24
