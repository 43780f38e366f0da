# Who Still Owns the Game

A library that replays one player's purchases, gifts, subscriptions, free weekends, play sessions and
reversals. It says what still launches, what can still be refunded, and what else a refund would stop.
A small command, `owns`, drives it.

## The command

Build it with `stet release`. Without `--at`, it answers for the present.

```console
$ given="--storefront example/storefront.json --history example/history.jsonl --at 2027-01-08T12:00:00Z"

$ out/owns $given playable
TITLE          STATUS             GROUNDS
harbor         playable           purchase order-1
harbor-storms  playable           gift gift-1
kiln           playable           purchase order-1, subscription pass-1 until 2027-02-06T00:00:00Z
moth           not owned
moth-lanterns  owned, needs moth  purchase order-2
orbit          playable           subscription pass-1 until 2027-02-06T00:00:00Z

$ out/owns $given refundable
PURCHASE  PRODUCT        MINUTES     REFUNDABLE
order-1   winter-bundle  45 of 120   yes, until 2027-01-15T10:00:00Z
order-2   moth-lanterns  121 of 120  no, it has been played for too long
order-3   moth           0 of 120    no, it has already been reversed

$ out/owns $given what-if order-1
order-1 can be refunded.
TITLE          NOW       WITHOUT IT
harbor         playable  not owned
harbor-storms  playable  owned, needs harbor
```

It exits with 1 for input that makes no sense or an unknown grant, 2 for a wrong option or a file that
can't be read, and 3 if its report couldn't be written. A closed pipe, as with `| head`, ends it quietly
with 141.

## What the storefront supplies

[The storefront file](example/storefront.json) has a `catalog` of games, add-ons and bundles, and the
`refund_limits`. A purchase can be refunded until that many `days` have passed, if no more than that
many `minutes` have counted against it.

[The history](example/history.jsonl) has one JSON event on each line, in any order. Each has a `type`
and an RFC 3339 time, `at`.

| `type` | Other fields |
|-|-|
| `purchase`, `gift` | the grant's own `id`, and a `product`: a game, an add-on or a bundle |
| `subscription`, `free_weekend` | the same, and `until` |
| `play` | a `title`, which is a game or an add-on, and the `minutes` played from `at` on |
| `reversal` | the id of the `grant` that was refunded, charged back or revoked |

[NOTES.md](NOTES.md) says which purchase a minute counts against, and has the smaller rules.

## The library

Add this folder to a Stet program with `stet add DIR games/owns`, and then `import games/owns`.
[owns.stet](owns.stet) lists what that gives, and [test/package.sh](test/package.sh) has a short program
that uses it. The library reads no files and no clock.

| Call | What it does |
|-|-|
| `replay(catalog, limits, history, at)` | builds the `Library` as it stood at that moment |
| `library.record(event)`, `library.advance(to)` | keep it up to date as things happen |
| `library.access(title)` | gives `:playable`, `:base_missing` or `:not_owned` |
| `library.grants_for(title)` | lists each surviving ground for owning it |
| `library.refund_refusal(id)` | says why a grant can't be refunded, or none if it can |
| `library.losses_without(id)` | lists each title that its reversal would change, and how |

Build the catalog with `Catalog.new`, or read it and the history with `parse_storefront` and
`parse_history`.

## What's proved

These hold for every call of the library that returns. The claims about a whole history compare the
library with [src/expected.stet](src/expected.stet), which states the rules slowly and is never run.

**The catalog**
- A list of products is accepted exactly when no id repeats, each add-on's base is a listed game, and
  each bundle holds only listed titles. A bundle then gives just the titles that were listed for it, and
  an add-on needs just the base that was listed.

**The history**
- A replay always ends. It answers for the moment that was asked about, with every grant, reversal and
  session up to then, and no others. Recording the events one at a time, in the order below, gives the
  same grants and minutes, however often `advance` is called between them.
- Events are applied in order of time. Those of one instant keep their order, with reversals last.
- A history is refused exactly when an event up to that moment reuses a grant's id or names something
  unknown. `record` also refuses an event in the library's past, and changes nothing when it refuses.

**Ownership**
- A title is owned exactly while some grant for it in the history is neither reversed nor run out. An
  owned game is playable. An owned add-on is playable exactly when its base game is owned too.
- A title's grounds are exactly its surviving grants, once each and oldest first.
- A reversal takes away only the grant that it names, which never comes back.

**Minutes**
- Each purchase is charged exactly what a minute-by-minute count gives it. In that count, each minute
  of each running game goes to the one purchase that NOTES.md chooses, or to none.
- The purchase that pays is one that stands, and that gave the game or a running add-on. One always
  pays if the game is held by purchases alone.
- No minute counts against a gift, a subscription, a free weekend or a purchase that's already reversed.
- A minute that has counted against a purchase stays there, and the purchases together are never charged
  more than the history's sessions add up to.

**Refunds**
- A refund is offered exactly when a purchase hasn't been reversed, and is within both limits. One
  that's refused is given the first reason that applies.
- A preview lists exactly the titles whose access would differ without that grant, once each and in
  order. Reversing the grant at that moment changes just those, and in just that way. It says nothing
  of what stops later, when another grant runs out.

**Crashes**
- No index in this project's code is out of range, and no arithmetic overflows. One sum is checked on
  every call instead, and would panic if a purchase were played for 2^63 minutes.

The proofs begin with the products, limits, events and time that the library is given, and stop at the
values that it returns. They take the answers to NOTES.md's open questions as the rules.

## What's only tested

- That the claims say what NOTES.md means. Examples check that, and so does a separate model, which is
  compared with access, grounds, minutes, refusals and previews on generated histories.
- Which error a refused catalog or history is given.
- Reading the files and options, passing them to the library, the wording and dates of the reports, and
  the exit codes.
- That nothing else panics, including the libraries that come with Stet.
- A large library. A history of 210,000 events over 60,000 titles was measured at about half a second
  and 100 MB. Grants that are gone don't add up to slow a replay, and a preview looks only at its
  grant's titles and their add-ons. The time does grow with the square of what's held at once: 20,000
  copies of one game took 2 s, and 8,000 games that were all running took 6 s.
