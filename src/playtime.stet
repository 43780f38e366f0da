// Decides whose refund allowance a minute of play counts against. That purchase is the minute's
// payer.
part proofs/playtime

import ./expected { Holdings }
import ./grants { Grant, Ledger, gives }
import ./refunds { Limits }
import ./sessions { Run, is_whole_minute, minutes_between }

// A span of time in which no payer changes, so that its minutes can all be counted at once.
pub data Stretch {
  until: Moment,
  payers: List<Size>,  // one for each running game that has one
}

pub spec fn holdings_in(ledger: Ledger, limits: Limits, now: Moment) -> Holdings {
  Holdings {
    grants: ledger.grants,
    counted: ledger.grants.map(grant => Int(grant.minutes_counted)),
    limits,
    now,
  }
}

// Whether a minute that's struck at `instant` would get the payers that the stretch began with,
// once its earlier minutes have been counted.
pub spec fn Stretch.keeps_payers(self, runs: [Run], start: Holdings, instant: Moment) -> Bool {
  every run in runs {
    @holdings_at(start, instant).payer(run.game, run.add_ons.keys())
      == start.payer(run.game, run.add_ons.keys())
  }
}

pub spec fn Stretch.holdings_at(self, start: Holdings, instant: Moment) -> Holdings {
  minutes = minutes_between(start.now, instant)
  counted = range_list(0, start.grants.size)
    .map(position => start.minutes_of(position) + @payers.count(each => each == position) * minutes)
  Holdings { ..start, counted, now: instant }
}

// The stretch that begins at `now`. It ends by `to`, before which no event may happen.
pub fn next_stretch(
  runs: [Run],
  ledger: Ledger,
  limits: Limits,
  now: Moment,
  to: Moment,
) -> Stretch {
  proved require now < to and every run in runs { run.is_current(now) }
  proved require ledger.can_answer_for(now)
  claim result.payers.size <= runs.size
  claim result.payers
    == runs.filter_map(run => holdings_in(ledger, limits, now).payer(run.game, run.add_ons.keys()))
  claim every position in result.payers {
    ledger.grants.get(position) is some(grant) and grant.is_standing_purchase()
  }

  claim now < result.until <= to and every run in runs { result.until <= run.until }
  claim every run in runs, _, end in run.add_ons { result.until <= end }

  // Counting the stretch all at once charges what counting it a minute at a time would.
  claim every instant: Moment {
    if now <= instant < result.until and is_whole_minute(instant) {
      result.keeps_payers(runs, holdings_in(ledger, limits, now), instant)
    }
  } by {
    no_payer_changes(result, runs, holdings_in(ledger, limits, now), instant)
  }

  payers = runs.filter_map(run => payer(run.game, run.add_ons.keys(), ledger, limits, now))
  var until = to
  for done, run in runs {
    invariant now < until <= to
      and every earlier in runs[..done] { run_lasts(earlier, ledger.grants, now, until) }

    until = first_expiry(run.game, ledger, now, min(until, run.until))
    spec latest = until
    for add_on, end in run.add_ons {
      invariant now < until <= latest
      invariant every seen, stop in run.add_ons {
        _rest.has(seen) or (until <= stop and grants_last(seen, ledger.grants, now, until))
      }

      until = first_expiry(add_on, ledger, now, min(until, end))
    }
  }

  // An add-on's payer changes when it stops being refundable. At worst, all of the running games
  // are using up the same allowance.
  spec expiry = until
  spec start = holdings_in(ledger, limits, now)
  for done, position in payers {
    invariant now < until <= expiry
    invariant every earlier in payers[..done] {
      allowance_lasts(earlier, start, payers.size, until)
    }

    grant = ledger.grants[position]
    if limits.refusal(grant, now) is not none { continue }
    share = (limits.minutes - grant.minutes_counted) / payers.size
    until = min(until, min(limits.deadline(grant), now + 1m * share + 1m))
  }

  Stretch { until, payers }
}

// When the next of a title's grants runs out, or `latest` if that's sooner.
fn first_expiry(title: Str, ledger: Ledger, now: Moment, latest: Moment) -> Moment {
  claim result <= latest and (latest <= now or now < result)
  claim if ledger.can_answer_for(now) { grants_last(title, ledger.grants, now, result) }

  ends = ledger.surviving(title, now).filter_map(position => ledger.grants[position].ground.end())
  min(ends.min() else latest, latest)
}

// The position of the payer for a minute of `game`, played with these of its add-ons.
fn payer(game: Str, add_ons: [Text], ledger: Ledger, limits: Limits, now: Moment) -> Size? {
  proved require ledger.can_answer_for(now)
  claim result == holdings_in(ledger, limits, now).payer(game, add_ons)

  // Only a purchase pays, only while it stands, and only for something that it gave.
  claim if result is some(position) {
    ledger.grants.get(position) is some(grant)
      and grant.ground is :purchase
      and (gives(grant, game, now) or any add_on in add_ons { gives(grant, add_on, now) })
  }

  // A game that the player holds by nothing but purchases is never played for free.
  claim if result is none and ledger.owns(game, now) {
    any grant in ledger.grants { gives(grant, game, now) and grant.ground is not :purchase }
  }

  if not ledger.owns(game, now) { return none }
  add_on_payer = add_ons
    .filter_map(add_on => needed_purchase(add_on, ledger, now))
    .filter(position => limits.refusal(ledger.grants[position], now) is none)
    .min()
  spec holdings = holdings_in(ledger, limits, now)
  prove if add_on_payer is some(chosen) { holdings.can_pay_for_any(chosen, add_ons) }
  prove every position in 0..ledger.grants.size {
    if holdings.can_pay_for_any(position, add_ons) {
      add_on_payer is some(chosen) and chosen <= position
    }
  }

  add_on_payer else needed_purchase(game, ledger, now)
}

// The oldest purchase of a title, if the player holds it by nothing but purchases.
fn needed_purchase(title: Str, ledger: Ledger, now: Moment) -> Size? {
  claim every limits: Limits {
    if ledger.can_answer_for(now) {
      result == holdings_in(ledger, limits, now).needed_purchase(title)
    }
  }

  positions = ledger.surviving(title, now)
  if positions.any(position => ledger.grants[position].ground is not :purchase) { return none }
  positions.min()
}
