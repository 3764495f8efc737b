#!/bin/sh
# Tests the output and exit codes of the built program, $PROGRAM. It runs in an empty folder.
set -eu

# Runs a command, saves what it prints in the files out and err, and checks its exit code.
expect_exit() {
  expected_code=$1
  shift
  code=0
  "$@" > out 2> err || code=$?
  if [ "$code" != "$expected_code" ]; then
    echo "$*: expected exit code $expected_code, but got $code: $(cat err)"
    exit 1
  fi
}

expect_text() {
  grep -qF -- "$2" "$1" || { echo "expected '$2' in $1, but got: $(cat "$1")"; exit 1; }
}

example="$(dirname "$0")/../example"

expect_exit 1 "$PROGRAM" "$example/store.json" "$example/basket.json" coffee30
expect_text out '$6.50  2 x Taster Bag'

expect_exit 1 "$PROGRAM" "$example/store.json" "$example/basket.json" EMBERSET
expect_text out '$5.00  1 x Tin Cup'

expect_exit 1 "$PROGRAM" "$example/store.json" "$example/basket.json" WELCOME
expect_text out 'only for a first order'

# Follows the first suggestion for COFFEE30.
sed 's/"items": \[/&{"sku": "taster", "quantity": 2}, /' "$example/basket.json" > larger.json
expect_exit 0 "$PROGRAM" "$example/store.json" - COFFEE30 < larger.json
expect_text out 'COFFEE30 works'

expect_exit 1 "$PROGRAM" "$example/store.json" "$example/basket.json" BEANS20
expect_text out '$6.50  2 x Taster Bag   saves $6.10, so you pay $0.40 more'
expect_exit 0 "$PROGRAM" "$example/store.json" larger.json BEANS20
expect_text out 'You save $6.10, and pay $41.40.'

expect_exit 2 "$PROGRAM" missing "$example/basket.json" COFFEE30
expect_text err 'no such file or folder'

# The code works, but a checkout mustn't take an answer that was lost for one that was given.
to_full_disk() { "$@" > /dev/full; }
echo '{"date": "2027-01-07", "previous_orders": 0, "items": [{"sku": "house", "quantity": 3}]}' > three.json
expect_exit 0 "$PROGRAM" "$example/store.json" three.json COFFEE30
expect_exit 3 to_full_disk "$PROGRAM" "$example/store.json" three.json COFFEE30
expect_text err 'coupon: the output is incomplete'

expect_exit 0 "$PROGRAM" --help
expect_text out usage

expect_exit 2 "$PROGRAM" "$example/store.json" "$example/basket.json" --help
expect_text err 'has to be the only argument'
expect_exit 1 "$PROGRAM" --max-suggestions 2 -- "$example/store.json" - --help < larger.json
expect_text out 'no promotion with the code "--help"'
