#!/bin/sh
# Replays a game that's granted 200,000 times, and played once under each grant. Each one runs out or
# is reversed just after the next is made. That takes about a second, or several minutes if each
# session goes through the grants that are gone.
set -eu

scratch=$(mktemp -d)
trap 'rm -rf "$scratch"' EXIT
cd "$scratch"

echo '{"refund_limits": {"days": 14, "minutes": 120}, "catalog": [{"type": "game", "id": "kiln"}]}' > store
awk 'BEGIN {
  for (hour = 0; hour < 200000; hour++) {
    terms = "\"id\": \"grant-" hour "\", \"product\": \"kiln\""
    if (hour % 2 == 0) {
      event("subscription", stamp(hour, 0), terms ", \"until\": " stamp(hour + 1, 10))
    } else {
      event("purchase", stamp(hour, 0), terms)
      event("reversal", stamp(hour + 1, 10), "\"grant\": \"grant-" hour "\"")
    }
    event("play", stamp(hour, 0), "\"title\": \"kiln\", \"minutes\": 30")
  }
}
function event(type, at, fields) { printf "{\"type\": \"%s\", \"at\": %s, %s}\n", type, at, fields }
function stamp(hour, minute) {
  return sprintf("\"%d-01-%02dT%02d:%02d:00Z\"", 2000 + hour / 720, 1 + hour % 720 / 24, hour % 24, minute)
}' > log

timeout 60 "$PROGRAM" --storefront store --history log --at 2300-01-01T00:00:00Z refundable > out ||
  { echo "the replay failed, or took over a minute"; exit 1; }

# The subscription before it covers the first 10 minutes of each purchase's session.
found=$(grep -c ' 20 of 120 ' out) || true
[ "$found" = 100000 ] || { echo "expected 100000 purchases with 20 minutes, but found $found"; exit 1; }
