// Decides whose refund allowance a minute of play counts against. That purchase is the minute's
// payer.
import ./expected { Holdings }
import ./grants { Ledger, gives }
import ./refunds { Limits }
import ./sessions { Run }

// A span of time in which no payer changes, so that its minutes can all be counted at once.
pub data Stretch {
  until: Moment,
  payers: List<Size>,  // one for each running game that has one
}

pub spec fn holdings_in(ledger: Ledger, limits: Limits, now: Moment) -> Holdings {
  Holdings {
    grants: ledger.grants,
    counted: ledger.grants.map(grant => Int(grant.minutes_counted)),
    limits,
    now,
  }
}

// The stretch that begins at `now`. It ends by `to`, before which no event may happen.
pub fn next_stretch(
  runs: [Run],
  ledger: Ledger,
  limits: Limits,
  now: Moment,
  to: Moment,
) -> Stretch {
  proved require now < to and every run in runs { run.is_current(now) }
  proved require every grant in ledger.grants { grant.granted_at <= now }
  claim result.payers.size <= runs.size
  claim result.payers
    == runs.filter_map(run => holdings_in(ledger, limits, now).payer(run.game, run.add_ons.keys()))
  claim every position in result.payers {
    ledger.grants.get(position) is some(grant) and grant.is_standing_purchase()
  }

  claim now < result.until <= to and every run in runs { result.until <= run.until }

  payers = runs.filter_map(run => payer(run.game, run.add_ons.keys(), ledger, limits, now))
  var until = to
  for done, run in runs {
    invariant now < until <= to and every earlier in runs[..done] { until <= earlier.until }

    until = first_expiry(run.game, ledger, now, min(until, run.until))
    for add_on, end in run.add_ons { until = first_expiry(add_on, ledger, now, min(until, end)) }
  }

  // An add-on's payer changes when it stops being refundable. At worst, all of the running games
  // are using up the same allowance.
  for position in payers {
    grant = ledger.grants[position]
    if limits.refusal(grant, now) is not none { continue }
    share = (limits.minutes - grant.minutes_counted) / payers.size
    until = min(until, min(limits.deadline(grant), now + 1m * share + 1m))
  }

  Stretch { until, payers }
}

// When the next of a title's grants runs out, or `latest` if that's sooner.
fn first_expiry(title: Str, ledger: Ledger, now: Moment, latest: Moment) -> Moment {
  claim result <= latest and (latest <= now or now < result)

  ends = ledger.surviving(title, now).filter_map(position => ledger.grants[position].ground.end())
  min(ends.min() else latest, latest)
}

// The position of the payer for a minute of `game`, played with these of its add-ons.
fn payer(game: Str, add_ons: [Text], ledger: Ledger, limits: Limits, now: Moment) -> Size? {
  proved require every grant in ledger.grants { grant.granted_at <= now }
  claim result == holdings_in(ledger, limits, now).payer(game, add_ons)

  // Only a purchase pays, only while it stands, and only for something that it gave.
  claim if result is some(position) {
    ledger.grants.get(position) is some(grant)
      and grant.ground is :purchase
      and (gives(grant, game, now) or any add_on in add_ons { gives(grant, add_on, now) })
  }

  // A game that the player holds by nothing but purchases is never played for free.
  claim if result is none and ledger.owns(game, now) {
    any grant in ledger.grants { gives(grant, game, now) and grant.ground is not :purchase }
  }

  if not ledger.owns(game, now) { return none }
  add_on_payer = add_ons
    .filter_map(add_on => needed_purchase(add_on, ledger, now))
    .filter(position => limits.refusal(ledger.grants[position], now) is none)
    .min()
  spec holdings = holdings_in(ledger, limits, now)
  prove if add_on_payer is some(chosen) { holdings.can_pay_for_any(chosen, add_ons) }
  prove every position in 0..ledger.grants.size {
    if holdings.can_pay_for_any(position, add_ons) {
      add_on_payer is some(chosen) and chosen <= position
    }
  }

  prove add_on_payer == holdings.add_on_payer(add_ons)
  add_on_payer else needed_purchase(game, ledger, now)
}

// The oldest purchase of a title, if the player holds it by nothing but purchases.
fn needed_purchase(title: Str, ledger: Ledger, now: Moment) -> Size? {
  claim every limits: Limits {
    result == holdings_in(ledger, limits, now).needed_purchase(title)
  }

  positions = ledger.surviving(title, now)
  if positions.any(position => ledger.grants[position].ground is not :purchase) { return none }
  positions.min()
}
