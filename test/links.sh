#!/bin/sh
# Saves a plan with a link in place of a mix's or a stage's folder, which has to change nothing.
set -eu
. "$(dirname "$0")/helpers.sh"

cat > trip.txt <<'END'
chutes 2
[species]
Cod    | round | 100%
Saithe | round | 100%
[orders]
A | Aveiro | Cod    | round | 1-2 kg | 1 | 1 t
B | Klipp  | Saithe | round | 1-2 kg | 1
[mix winter]
catch 10 t
Cod | 1-2 kg | 100%
[mix summer]
catch 10 t
Saithe | 1-2 kg | 100%
END
sed s/Aveiro/Humber/ trip.txt > later.txt

contents() {
  ls -R sheets
  cat sheets/*/*/cards.txt
}

# Takes the link's path in sheets, and where it leads.
expect_refusal() {
  echo "trying $1 -> $2"
  rm -rf sheets
  "$PROGRAM" trip.txt --out sheets > out
  mkdir sheets/winter/keep
  echo kept > sheets/winter/keep/cards.txt
  rm -rf "sheets/$1"
  ln -s "$2" "sheets/$1"
  contents > before

  expect_exit 3 "$PROGRAM" later.txt --out sheets
  echo "chutes: nothing was saved, since sheets/$1 is a link: remove or rename it" | diff - err
  contents | diff before -
}

mkdir elsewhere
expect_refusal summer winter
expect_refusal winter/stage-2 stage-1
expect_refusal winter/stage-9 keep
expect_refusal winter .
expect_refusal summer "$PWD/elsewhere"
expect_refusal summer/stage-1 "$PWD/elsewhere"
test -z "$(ls elsewhere)"

# The output folder itself may be a link.
ln -s "$PWD/elsewhere" linked
"$PROGRAM" trip.txt --out linked > out 2> err
diff /dev/null err
test -s elsewhere/summer/plan.txt
