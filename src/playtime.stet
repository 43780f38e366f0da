// Decides whose refund allowance a minute of play counts against. That purchase is the minute's
// payer.
import ./grants { Ledger, gives }
import ./refunds { Limits }

// The position of the payer for a minute of `game`, played with these of its add-ons.
pub fn payer(game: Str, add_ons: [Text], ledger: Ledger, limits: Limits, now: Moment) -> Size? {
  // Only a purchase pays, only while it stands, and only for something that it gave.
  claim if result is some(position) {
    ledger.grants.get(position) is some(grant)
      and grant.ground is :purchase
      and (gives(grant, game, now) or any add_on in add_ons { gives(grant, add_on, now) })
  }

  if not ledger.owns(game, now) { return none }
  add_on_payer = add_ons
    .filter_map(add_on => needed_purchase(add_on, ledger, now))
    .filter(position => limits.refusal(ledger.grants[position], now) is none)
    .min()
  add_on_payer else needed_purchase(game, ledger, now)
}

// The oldest purchase of a title, if the player holds it by nothing but purchases.
fn needed_purchase(title: Str, ledger: Ledger, now: Moment) -> Size? {
  positions = ledger.surviving(title, now)
  if positions.any(position => ledger.grants[position].ground is not :purchase) { return none }
  positions.min()
}
