#!/bin/sh
# Runs each command on a collector's library: 30,000 games with an add-on each, a bundle of all the
# games, 20 years of a monthly subscription to 500 of them, and 180,000 sessions.
set -eu

scratch=$(mktemp -d)
trap 'rm -rf "$scratch"' EXIT
cd "$scratch"

awk 'BEGIN {
  print "{\"refund_limits\": {\"days\": 14, \"minutes\": 120}, \"catalog\": ["
  for (i = 0; i < 30000; i++) {
    printf "{\"type\": \"game\", \"id\": \"game-%d\"},\n", i
    printf "{\"type\": \"add_on\", \"id\": \"add-on-%d\", \"base\": \"game-%d\"},\n", i, i
  }
  bundle("everything", 30000); print ","
  bundle("pass", 500); print "]}"
}
function bundle(id, size) {
  printf "{\"type\": \"bundle\", \"id\": \"%s\", \"titles\": [\"game-0\"", id
  for (i = 1; i < size; i++) printf ", \"game-%d\"", i
  printf "]}"
}' > store

awk 'BEGIN {
  grant("purchase", 0, "big-order", "everything", "")
  for (i = 0; i < 30000; i++) grant("purchase", 0, "order-" i, "add-on-" i, "")
  for (month = 0; month < 240; month++) {
    grant("subscription", month, "pass-" month, "pass", ", \"until\": " stamp(month + 1, 0))
    for (slot = 0; slot < 750; slot++) {
      printf "{\"type\": \"play\", \"at\": %s, \"title\": \"add-on-%d\", \"minutes\": 45}\n",
        stamp(month, slot * 30), played++ % 30000
    }
  }
}
function grant(type, month, id, product, more) {
  printf "{\"type\": \"%s\", \"at\": %s, \"id\": \"%s\", \"product\": \"%s\"%s}\n",
    type, stamp(month, 0), id, product, more
}
function stamp(month, minute) {
  return sprintf("\"%d-%02d-%02dT%02d:%02d:00Z\"",
    2000 + month / 12, 1 + month % 12, 1 + minute / 1440, minute % 1440 / 60, minute % 60)
}' > log

owns() { "$PROGRAM" --storefront store --history log --at 2027-01-01T00:00:00Z "$@" > out; }

expect_count() {
  found=$(grep -c -- "$2" out) || true
  [ "$found" = "$1" ] || { echo "expected $1 lines with '$2', but found $found"; exit 1; }
}

owns playable
expect_count 60000 ' playable '

# Each add-on is played for 270 minutes. Their refund windows all close 30 minutes into the 672nd
# session. After that the bundle pays, except for the 500 games that the subscription covers.
owns refundable
expect_count 671 ' 45 of 120 '
expect_count 1 ' 30 of 120 '
expect_count 1 "^big-order .* $((29500 * 270 - 171 * 45 - 30)) of 120 "

owns what-if big-order
expect_count 30000 'not owned'
expect_count 30000 'owned, needs game-'

# The report is far larger than a pipe holds, so the reader has gone before it's all written.
{ "$PROGRAM" --storefront store --history log playable || echo "exit $?" >&2; } 2> err | head -n 1 > out
[ "$(cat err)" = 'exit 141' ] || { echo "expected a quiet exit 141, but got: $(cat err)"; exit 1; }
