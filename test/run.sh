#!/bin/sh
# Tests the output and exit codes of the built program, $PROGRAM. It runs in an empty folder.
set -eu
. "$(dirname "$0")/helpers.sh"

expect_text() {
  grep -qF -- "$2" "$1" || { echo "expected '$2' in $1, but got: $(cat "$1")"; exit 1; }
}

example=$(dirname "$0")/../examples/barents.txt
expect_exit 0 "$PROGRAM" "$example"
expect_text out 'MIX winter, setup 4C02C2'
expect_text out 'MIX summer, setup F6B68B'
expect_text out 'Cod          1500 to 3748 g      1  33.7%  A-102'
expect_text out 'Displaced by C-302 (priority 3), which got the last free chute.'

# Only sheets/autumn is old, since links aren't followed.
mkdir -p sheets/autumn sheets/summer elsewhere
touch sheets/autumn/cards.txt sheets/summer/cards.txt elsewhere/cards.txt
ln -s winter sheets/current
ln -s ../elsewhere sheets/outside
ln -s loop sheets/loop
expect_exit 0 "$PROGRAM" "$example" --out sheets
echo "chutes: sheets/autumn has sheets that this run didn't write" | diff - err

# Nor is a folder old if its only stage is a link.
mkdir -p linked/spring
ln -s ../winter linked/spring/stage-2
expect_exit 0 "$PROGRAM" "$example" --out linked
diff /dev/null err

expect_exit 2 "$PROGRAM" missing
expect_text err 'no such file or folder'

# Every write to /dev/full fails, on the systems that have it.
if [ -c /dev/full ]; then expect_exit 101 sh -c '"$@" > /dev/full' sh "$PROGRAM" "$example"; fi

expect_exit 0 "$PROGRAM" --help
expect_text out usage
