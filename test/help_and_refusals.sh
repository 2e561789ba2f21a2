#!/bin/sh
# Tests that the built program, $PROGRAM, prints its help, and refuses a missing file or address.
# It runs in an empty folder.
set -eu

# Runs a command, saves what it prints in the files out and err, and checks its exit code.
expect_exit() {
  expected_code=$1
  shift
  code=0
  "$@" > out 2> err || code=$?
  if [ "$code" != "$expected_code" ]; then
    echo "$*: expected exit code $expected_code, but got $code: $(cat err)"
    exit 1
  fi
}

expect_text() {
  grep -qF -- "$2" "$1" || { echo "expected '$2' in $1, but got: $(cat "$1")"; exit 1; }
}

echo '{"vessel": "Petrel", "bays": [{"number": 2, "containers": []}]}' > plan
echo '{"checks": [{"id": "a", "kind": "lashing", "bay": 2}]}' > checks

expect_exit 2 "$PROGRAM" missing checks
expect_text err 'no such file or folder'

unset WEIGHT_LASHING_URL
expect_exit 2 "$PROGRAM" plan checks
expect_text err "WEIGHT_LASHING_URL isn't set"

expect_exit 0 "$PROGRAM" --help
expect_text out usage
expect_text out 'for each service'
expect_text out '--answers FILE'
expect_text out '--max-age TIME'
expect_text out '--bay N'
