# Notes

## Open questions about the spec
The spec says that a minute counts against at most one purchase, but not which. The first three
answers are in src/playtime.stet.

- **Which purchase pays for a game that's held twice?** The oldest one that survives. None pays while
  a gift, a subscription or a free weekend covers the game, since the player didn't need to buy it.
- **Does an add-on's minute count against the add-on or its game?** Against the add-on's purchase
  while that's refundable, and otherwise against the game's. If it never passed to the game, a player
  could spend 100 hours in a cheap add-on, and then return the game as unplayed.
- **Is a minute with two different games running one minute played, or two?** Two, one for each game.
  Otherwise a game that's left idling would hide all other play. Sessions of one game and its add-ons
  that overlap count once.
- **Does buying a game again, after a refund, bring a fresh allowance?** Yes. Nothing here stops a
  player from doing that over and over.
- **Can a gift or a subscription be refunded?** No, only a purchase can, and a bundle only as a whole.
  The history may still reverse any grant.

## Rules that must always hold
1. I keep a game for as long as any one of my grants for it survives, and no longer.
2. If my add-on's base game is gone, I still own the add-on, but can't play it.
3. Each minute that I play counts against at most one purchase, and never moves to another.
4. I'm offered a refund exactly when my purchase stands, and is within both of the storefront's limits.
5. A reversal takes away the one grant that it names, and no other.
6. What I'm told that a refund would stop is exactly what it does stop.
