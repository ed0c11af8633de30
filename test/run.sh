#!/bin/sh
# Follows the README's example with the built program, $PROGRAM. It runs in an empty folder.
set -eu

# Runs a command, saves what it prints in the files out and err, and checks its exit code.
expect_exit() {
  expected_code=$1
  shift
  code=0
  "$@" > out 2> err || code=$?
  if [ "$code" != "$expected_code" ]; then
    echo "$*: expected exit code $expected_code, but got $code: $(cat err)"
    exit 1
  fi
}

expect_text() {
  grep -qF -- "$2" "$1" || { echo "expected '$2' in $1, but got: $(cat "$1")"; exit 1; }
}

sh "$(dirname "$0")/../example/make.sh" demo
expect_exit 2 "$PROGRAM" file demo
expect_text err "haven't been previewed"

expect_exit 1 "$PROGRAM" preview demo
expect_text out 'Batch binder: 13 ready'
expect_text out 'Repeated: back scan 3'
expect_text out 'Batch shoebox: waiting for a known pair'
expect_text out 'Find S19 (Card 19)'

echo S19,41.svg,50.svg >> demo/pairs.csv
expect_exit 0 "$PROGRAM" preview demo
expect_exit 0 "$PROGRAM" file demo
expect_text out 'Filed 22 new cards.'
for card in $(seq 22); do
  [ "$(ls "demo/listings/S$card" | tr '\n' ' ')" = 'back.svg front.svg ' ]
  expect_text "demo/listings/S$card/front.svg" ">front of $card<"
  expect_text "demo/listings/S$card/back.svg" ">back of $card<"
done

# Only the repeated scan's crops are left.
[ "$(ls demo/crops | wc -l)" -eq 9 ]

expect_exit 2 "$PROGRAM" preview missing
expect_text err 'no such file or folder'

expect_exit 0 "$PROGRAM" --help
expect_text out usage
