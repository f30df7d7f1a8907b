#!/bin/sh
# Runs each command of the built program, $PROGRAM, on the files in example/. It starts in an empty folder.
set -eu

cp "$(dirname "$0")"/../example/* .

# Runs a command, saves what it prints in the files out and err, and checks its exit code.
expect_exit() {
  expected_code=$1
  shift
  code=0
  "$@" > out 2> err || code=$?
  if [ "$code" != "$expected_code" ]; then
    echo "$*: expected exit code $expected_code, but got $code: $(cat err)"
    exit 1
  fi
}

expect_text() {
  grep -qF -- "$2" "$1" || { echo "expected '$2' in $1, but got: $(cat "$1")"; exit 1; }
}

expect_exit 2 "$PROGRAM" layout
expect_text err 'run setup first'

expect_exit 0 "$PROGRAM" setup site.json shelves.csv items.csv
expect_exit 0 "$PROGRAM" night orders-01-04.csv --moves 3 --date 2027-01-04
expect_text out '▄█▄█▄ ▄█'
expect_text out 'Take K103 (Masking tape) from C4-3 to C1-2'
expect_exit 0 "$PROGRAM" layout
expect_text out 'K103,C4-3,'

expect_exit 1 "$PROGRAM" night --made made.txt --date 2020-01-01
expect_text err 'before it was last listed, on 2027-01-04'

expect_exit 0 "$PROGRAM" night orders-01-05.csv --made made.txt --date 2027-01-05
expect_text err 'learned 70 orders and confirmed 2 moves'
expect_exit 0 "$PROGRAM" night --format html
expect_text out '<h2>#3  B4-3 ↔ A1-3</h2>'
expect_exit 0 "$PROGRAM" moved K107 A1-3 K130 B4-3
expect_exit 0 "$PROGRAM" decline 4
expect_text out 'Declined #4 until '
expect_exit 0 "$PROGRAM" layout
expect_text out 'K103,C1-2,'
expect_text out 'K107,A1-3,'
expect_exit 0 "$PROGRAM" misplaced
expect_text out 'item,shelf,reason'
expect_exit 0 "$PROGRAM" misplaced --suggest
expect_text out 'item,shelf,reason,move_to'

expect_exit 0 "$PROGRAM" --help
expect_text out usage
