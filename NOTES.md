# Notes

## Open questions about the spec
The spec says that a minute counts against at most one purchase, but not which. The first three
answers are in src/playtime.stet, and again in src/expected.stet and src/model.tests, which check it.

- **Which purchase pays for a game that's held twice?** The oldest one that survives. None pays while
  a gift, a subscription or a free weekend covers the game, since the player didn't need to buy it.
- **Does an add-on's minute count against the add-on or its game?** Against the add-on's purchase
  while that's refundable, and otherwise against the game's. If it never passed to the game, a player
  could spend 100 hours in a cheap add-on, and then return the game as unplayed. Of several running
  add-ons, the oldest refundable purchase pays, even while another kind of grant covers the game.
  The allowances add up, so a game with two bought add-ons can be played for three times the limit,
  and all three can still be refunded. The alternative is to charge the game first, which would leave
  an add-on refundable however long it was played.
- **Is a minute with two different games running one minute played, or two?** Two, one for each game.
  Otherwise a game that's left idling would hide all other play. Sessions of one game and its add-ons
  that overlap count once.
- **Does buying a game again, after a refund, bring a fresh allowance?** Yes. Nothing here stops a
  player from doing that over and over.
- **Can a gift or a subscription be refunded?** No, only a purchase can, and a bundle only as a whole.
  The history may still reverse any grant.
- **Should a preview warn of what a refund would stop later?** It doesn't. While a free weekend or a
  subscription covers a bought game, `what-if` says that nothing would stop working, even if the game
  and its add-ons would go a minute later. It could list those too, each with the time that it ends.
- **Should play under a gift count against a purchase, once the gift is reversed?** It doesn't. So a
  player can buy a game, play a friend's gift of it for days, have the gift charged back, and still
  get a refund. Charging the purchase all along would stop that, but cost honest players theirs.
- **May a session be reported after it ends?** Only to `replay`. `record` needs its length at its start,
  and refuses it once the library has moved past that, since minutes that have counted never move. A
  storefront that hears of sessions late has to replay the history.

## Rules that must always hold
1. I keep a game for as long as any one of my grants for it survives, and no longer.
2. If my add-on's base game is gone, I still own the add-on, but can't play it.
3. Each minute that I play counts against at most one purchase, and never moves to another.
4. I'm offered a refund exactly when my purchase stands, and is within both of the storefront's limits.
5. A reversal takes away the one grant that it names, and no other.
6. What I'm told that a refund would stop is exactly what it does stop at that moment.

## Other rules that a user would notice
- A grant holds from its `at`, and is gone at its `until` or its reversal. A day is 24 hours.
- A bundle has one allowance for all of its titles. It can't hold another bundle, and an add-on's
  base can't be another add-on.
- The one catalog applies to the whole history, so a bundle or a subscription whose titles change
  needs a new product id.
- A subscription's renewal is a new grant, with an id of its own.
- A refund that's refused is given the first reason that applies: it's already reversed, it isn't a
  purchase, its window has closed, or it has been played for too long.
- A reversal takes effect whatever the refund limits say, and a second one of the same grant does
  nothing.
- Events of one instant keep the history's order, except that reversals go last.
- A history is refused if two grants share an id, if it names something that isn't in the catalog,
  or if it reverses a grant that hasn't been made yet. Events after the time that's asked about only
  have to be well formed.
- A field that the format doesn't have is refused.
- Play is counted as the clock strikes each whole minute, by the grants that hold at that instant. A
  session that's still running counts as far as it has got.
- Play of a game that the player didn't own at the time is accepted, and counts against nothing.
- A refund deadline after the year 9999 is printed as the end of that year.
