#!/bin/sh
# Checks that README.md shows each of its example files as it is, and what it prints.
set -eu
top=$(dirname "$0")/..

# Checks that README.md has this text, indented as an example.
expect_shown() {
  indented=$(printf '%s\n' "$1" | sed 's/^./    &/')
  test -n "$indented"
  case $(cat "$top/README.md") in
    *"$indented"*) ;;
    *) printf "README.md doesn't show:\n%s\n" "$1"; exit 1 ;;
  esac
}

for name in first stages step; do
  expect_shown "$(cat "$top/examples/$name.txt")"
  "$PROGRAM" "$top/examples/$name.txt" > "$name"
done

expect_shown "$(cat first)"
expect_shown "$(sed -n '/^PLAN/,$p' stages)"
expect_shown "$(sed -n '/^GRADER/,/^$/p' step)"
expect_shown "$(sed -n '/^UNSERVED/,$p' step)"
