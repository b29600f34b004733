#!/bin/sh
# Plans the largest catch for far more orders than a real trip has, and checks the files it saves.
set -eu
. "$(dirname "$0")/helpers.sh"

trip() {
  cat <<END
chutes 12
[species]
$(draw_species)
[orders]
Huge | Buyer | s0 | H&G | 0+ kg | 9 | 100000 t
$(draw_orders 100 90000)
[mix big]
catch $1
$(draw_shares 12001 2)
END
}

trip '100000 t' > trip.txt
"$PROGRAM" trip.txt --out sheets > printed
sed -n '/^PLAN/,$p' printed | cmp - sheets/big/plan.txt

# The stages follow on from each other to the end of the catch, and fill every order but Huge.
awk '$1 ~ /^[0-9]+$/ { if ($1 != ++stages || $3 != caught + 0) bad = 1; caught = $4 }
  $1 ~ /^O[0-9]/ && $4 == $3 && $5 == 0 { filled++ }
  END { exit bad || caught != 100000000 || stages != 101 || filled != 100 }' sheets/big/plan.txt
test "$(ls sheets/big/stage-*/cards.txt | wc -l)" -eq 101

# A plan of one stage leaves nothing of the other hundred.
trip '1 kg' > trip.txt
"$PROGRAM" trip.txt --out sheets > printed
test "$(ls sheets/big | tr '\n' ' ')" = 'plan.txt stage-1 '
