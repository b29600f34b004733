# The functions that the scripts share. This file has no #! line, so it isn't run as a test.

# Runs a command, saves what it prints in the files out and err, and checks its exit code.
expect_exit() {
  expected_code=$1
  shift
  code=0
  "$@" > out 2> err || code=$?
  if [ "$code" != "$expected_code" ]; then
    echo "$*: expected exit code $expected_code, but got $code: $(cat err)"
    exit 1
  fi
}

# Prints the yields of ten species, s0 to s9.
draw_species() {
  awk 'BEGIN { for (s = 0; s < 10; s++) print "s" s " | H&G | " 60 + s ",5%" }'
}

# Prints $1 orders for those species, from O0 up, with scattered bands and seven priorities. If $2
# is given, each has a quantity of up to that many kilograms.
draw_orders() {
  awk -v count="$1" -v most_kg="${2:-0}" 'BEGIN {
    for (i = 0; i < count; i++) {
      low = 200 + (i * 7919) % 4800
      band = low "-" low + 100 + (i * 104729) % 3900 " g"
      quantity = most_kg ? " | " 1 + (i * 7907) % most_kg " kg" : ""
      print "O" i " | Buyer | s" i % 10 " | H&G | " band " | " 1 + i % 7 quantity
    }
  }'
}

# Gives each species a tenth of the catch, from 0 up to $1 grams for s0, and $2 more for each next.
draw_shares() {
  awk -v end="$1" -v more="${2:-0}" 'BEGIN {
    for (s = 0; s < 10; s++) print "s" s " | 0-" end + more * s " g | 10%"
  }'
}
