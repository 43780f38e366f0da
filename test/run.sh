#!/bin/sh
# Tests the output and exit codes of the built program, $PROGRAM.
set -eu

scratch=$(mktemp -d)
trap 'rm -rf "$scratch"' EXIT
cd "$scratch"

# Runs a command, saves what it prints in the files out and err, and checks its exit code.
expect_exit() {
  expected_code=$1
  shift
  code=0
  "$@" > out 2> err || code=$?
  if [ "$code" != "$expected_code" ]; then
    echo "$*: expected exit code $expected_code, but got $code: $(cat err)"
    exit 1
  fi
}

expect_text() {
  grep -qF -- "$2" "$1" || { echo "expected '$2' in $1, but got: $(cat "$1")"; exit 1; }
}

echo '{"refund_limits": {"days": 14, "minutes": 120}, "catalog": [{"type": "game", "id": "kiln"}]}' > store
echo '{"type": "gift", "at": "2020-01-01T00:00:00Z", "id": "present", "product": "kiln"}' > log
expect_exit 0 "$PROGRAM" --storefront store --history log playable
expect_text out 'kiln   playable  gift present'

# Standard output is only open for reading, so the report can't be written.
expect_exit 3 sh -c '"$PROGRAM" --storefront store --history log playable 1< log'
expect_text err 'output was lost'

echo 'not an event' >> log
expect_exit 1 "$PROGRAM" --storefront store --history log playable
expect_text err 'log: line 2'

expect_exit 2 "$PROGRAM" --storefront store --history missing playable
expect_text err 'no such file or folder'

expect_exit 0 "$PROGRAM" --help
expect_text out usage
