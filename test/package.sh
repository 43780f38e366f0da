#!/bin/sh
# Adds the library to a new program, as a storefront would, and makes each call that README.md lists.
set -eu

project=$(cd "$(dirname "$0")/.." && pwd)
scratch=$(mktemp -d)
trap 'rm -rf "$scratch"' EXIT
cd "$scratch"

stet new shop tool empty
cd shop
stet add "$project" games/owns

cat > src/main.stet <<'END'
import games/owns {
  AddOn, Bundle, Catalog, Game, LastingGrant, Limits, Reversal, Session, TimedGrant,
}

fn main() {
  catalog = Catalog.new([
    :game(Game { id: "harbor" }),
    :add_on(AddOn { id: "storms", base: "harbor" }),
    :bundle(Bundle { id: "extras", titles: ["storms"] }),
  ])

  at = Moment.epoch()
  order: owns.Event = :purchase(LastingGrant { at, id: "order", product: "harbor" })
  var library = owns.replay(catalog, Limits { days: 14, minutes: 120 }, [order], at)
  library.record(:subscription(TimedGrant { at, id: "pass", product: "extras", until: at + 24h }))
  library.record(:play(Session { at, title: "storms", minutes: 121 }))
  library.advance(at + 3h)
  Console.print(library.grants_for("storms")[0].id)
  Console.print(library.refund_refusal("order")?.name else "refundable")
  for loss in library.losses_without("order") { Console.print(loss.title) }

  library.record(:reversal(Reversal { at: library.now, grant: "order" }))
  Console.print(library.access("storms").name)

  storefront = owns.parse_storefront(`{"refund_limits": {"days": 7, "minutes": 0}, "catalog": []}`)
  Console.print("{storefront.limits.days} {owns.parse_history("").size}")
}
END

stet run > answers
found=$(paste -s -d ' ' answers)
expected='pass played_too_long harbor storms base_missing 7 0'
[ "$found" = "$expected" ] || { echo "expected '$expected', but got '$found'"; exit 1; }
