#!/bin/sh
# Follows the README's example with the built program, $PROGRAM. It runs in an empty folder.
set -eu

# Runs a command, saves what it prints in the files out and err, and checks its exit code.
expect_exit() {
  expected_code=$1
  shift
  code=0
  "$@" > out 2> err || code=$?
  if [ "$code" != "$expected_code" ]; then
    echo "$*: expected exit code $expected_code, but got $code: $(cat err)"
    exit 1
  fi
}

expect_text() {
  grep -qF -- "$2" "$1" || { echo "expected '$2' in $1, but got: $(cat "$1")"; exit 1; }
}

sh "$(dirname "$0")/../example/make.sh" demo
expect_exit 2 "$PROGRAM" file demo
expect_text err "haven't been previewed"

expect_exit 1 "$PROGRAM" preview demo
expect_text out 'Batch binder: 13 ready'
expect_text out 'Repeated: back scan 3'
expect_text out 'Batch shoebox: waiting for a known pair'
expect_text out 'Find S23 (Card 23)'

echo S23,45.svg,69.svg >> demo/pairs.csv
expect_exit 0 "$PROGRAM" preview demo
expect_text out 'Taken on trust: the sheets starting at S14.'
expect_exit 2 "$PROGRAM" file demo
expect_text err 'sheets were taken on trust in batch shoebox'

# The sheet on trust can be checked, or given a known pair of its own.
cp -R demo paired
expect_exit 0 "$PROGRAM" file demo --checked
expect_text out 'Filed 31 new cards.'
echo S14,36.svg,60.svg >> paired/pairs.csv
expect_exit 0 "$PROGRAM" file paired
expect_text out 'Filed 31 new cards.'

for job in demo paired; do
  for card in $(seq 31); do
    [ "$(ls "$job/listings/S$card" | tr '\n' ' ')" = 'back.svg front.svg ' ]
    expect_text "$job/listings/S$card/front.svg" ">front of $card<"
    expect_text "$job/listings/S$card/back.svg" ">back of $card<"
  done

  # Only the repeated scan's crops are left.
  [ "$(ls "$job/crops" | wc -l)" -eq 9 ]
done

expect_exit 2 "$PROGRAM" preview missing
expect_text err 'no such file or folder'

expect_exit 0 "$PROGRAM" --help
expect_text out usage
