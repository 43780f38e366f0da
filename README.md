# Who Still Owns the Game

A library that replays one player's purchases, gifts, subscriptions, free weekends, play sessions and
reversals. It says what still launches, what can still be refunded, and what else a refund would stop.
A small command, `owns`, drives it.

## The command

Build it with `stet release -o out/owns`. Without `--at`, it answers for the present.

```console
$ given="--storefront example/storefront.json --history example/history.jsonl --at 2027-01-08T12:00:00Z"

$ out/owns $given playable
TITLE          STATUS             GROUNDS
harbor         playable           purchase order-1
harbor-storms  playable           gift gift-1
kiln           playable           purchase order-1, subscription pass-1 until 2027-02-06T00:00:00Z
moth           not owned
moth-lanterns  owned, needs moth  purchase order-2
orbit          playable           subscription pass-1 until 2027-02-06T00:00:00Z

$ out/owns $given refundable
PURCHASE  PRODUCT        MINUTES     REFUNDABLE
order-1   winter-bundle  45 of 120   yes, until 2027-01-15T10:00:00Z
order-2   moth-lanterns  121 of 120  no, it has been played for too long
order-3   moth           0 of 120    no, it has already been reversed

$ out/owns $given what-if order-1
order-1 can be refunded.
TITLE          NOW       WITHOUT IT
harbor         playable  not owned
harbor-storms  playable  owned, needs harbor
```

It exits with 1 for input that makes no sense or an unknown grant, 2 for a wrong option or a file that
can't be read, and 3 if its output was lost.

## What the storefront supplies

[The storefront file](example/storefront.json) has a `catalog` of games, add-ons and bundles, and the
`refund_limits`. A purchase can be refunded until that many `days` have passed, if no more than that
many `minutes` have counted against it.

[The history](example/history.jsonl) has one JSON event on each line, in any order. Each has a `type`
and an RFC 3339 time, `at`.

| `type` | Other fields |
|-|-|
| `purchase`, `gift` | the grant's own `id`, and a `product`: a game, an add-on or a bundle |
| `subscription`, `free_weekend` | the same, and `until` |
| `play` | a `title`, which is a game or an add-on, and the `minutes` played from `at` on |
| `reversal` | the id of the `grant` that was refunded, charged back or revoked |

[NOTES.md](NOTES.md) says which purchase a minute counts against, and has the smaller rules.

## The library

[src/library.stet](src/library.stet) is the way in. It reads no files and no clock.

| Call | What it does |
|-|-|
| `replay(catalog, limits, history, at)` | builds the `Library` as it stood at that moment |
| `library.record(event)`, `library.advance(to)` | keep it up to date as things happen |
| `library.access(title)` | gives `:playable`, `:base_missing` or `:not_owned` |
| `library.grants_for(title)` | lists each surviving ground for owning it |
| `library.refund_refusal(id)` | says why a grant can't be refunded, or none if it can |
| `library.losses_without(id)` | lists each title that its reversal would change, and how |

Build the catalog with `Catalog.new`, or read it and the history with [src/input.stet](src/input.stet).

## What's proved

These hold for every call of the library that returns.

- A title is owned exactly while some grant for it is neither reversed nor run out. An owned game is
  playable. An owned add-on is playable exactly when its base game is owned too.
- Each grant that's recorded is kept separately, and a reversal takes away only the one that it names.
- An event is refused only if it's in the library's past, reuses a grant's id or names something unknown.
  It then changes nothing.
- As time passes, the purchases together are charged at most one minute for each minute of each running
  game, and never more in all than the history's sessions add up to. A minute that has counted against
  a purchase stays there.
- The purchase that's chosen to pay for play is one that stands, and that gave the game or a running
  add-on. One is always chosen if the game is held by purchases alone.
- A refund is offered exactly when a purchase hasn't been reversed, and is within both limits.
- A preview lists exactly the titles whose access would differ without that grant.

## What's only tested

- The exact minutes that each purchase is charged: which one pays, when that changes during a session,
  and that no played minute is missed. Also that a replay applies all of a valid history, in order of
  time. Both are compared with a minute-by-minute model, on generated histories.
- Checking the catalog, and looking up a bundle's titles and an add-on's base game in it.
- Reading the files, the wording of the reports, and the exit codes.
- That nothing panics or hangs. Indexes and arithmetic that aren't proved safe are checked at run time.
  A history of 210,000 events over 60,000 titles takes about half a second and 100 MB.
