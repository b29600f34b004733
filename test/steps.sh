#!/bin/sh
# Plans a large trip, with the heaviest limit there can be, in small and large steps.
set -eu
. "$(dirname "$0")/helpers.sh"

cat > trip.txt <<END
chutes 12
[species]
s0 | roe | 0,01%
$(draw_species)
[orders]
Heavy | Buyer | s0 | roe | 1000+ kg | 1
$(draw_orders 100 9000)
[mix big]
catch 100000 t
$(draw_shares 12000)
END

for step in 7 50 999 1000; do
  { echo "step $step g"; cat trip.txt; } > stepped.txt
  "$PROGRAM" stepped.txt --out sheets > printed

  # Every limit of every stage can be keyed in, and Heavy gets a spare chute in the end.
  awk -F, -v step="$step" 'FNR > 1 {
    if ($2 % step || ($3 != "" && ($3 + 1) % step)) { print FILENAME ": " $0; bad = 1 }
    if ($2 >= 1e10 && $4 < 12) heavy = 1
  } END { exit bad || !heavy }' sheets/big/stage-*/settings.csv

  # The catch is ample, so each order is filled, or else is named as displaced by the step.
  last=$(ls sheets/big | grep -c '^stage-')
  grep -B1 "step of $step g" "sheets/big/stage-$last/overview.txt" |
    sed -n 's/^\(O[0-9]*\) (priority.*/\1/p' > narrow
  awk '$1 ~ /^O[0-9]/ && $5 > 0 { print $1 }' sheets/big/plan.txt | diff - narrow
done
test -s narrow
