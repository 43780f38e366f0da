// Why no payer changes during a stretch: no session stops, no grant runs out, and no payer passes a
// refund limit.
part of playtime

spec fn run_lasts(run: Run, grants: [Grant], now: Moment, until: Moment) -> Bool {
  until <= run.until
    and grants_last(run.game, grants, now, until)
    and every add_on, end in run.add_ons {
      until <= end and grants_last(add_on, grants, now, until)
    }
}

spec fn grants_last(title: Str, grants: [Grant], now: Moment, until: Moment) -> Bool {
  every grant in grants {
    if gives(grant, title, now) and grant.ground.end() is some(end) { until <= end }
  }
}

// A purchase stays within its limits, even if this many games are all charged to it.
spec fn allowance_lasts(position: Int, start: Holdings, games: Int, until: Moment) -> Bool {
  grant = start.grants.get(position) else return true
  if games <= 0 or not grant.is_standing_purchase() or not start.is_within_limits(position) {
    return true
  }

  share = (start.limits.minutes - start.minutes_of(position)) / games
  until.micros() <= grant.granted_at.micros() + start.limits.days * 24h.micros()
    and until.micros() <= start.now.micros() + (share + 1) * 1m.micros()
}

proof fn no_payer_changes(stretch: Stretch, runs: [Run], start: Holdings, instant: Moment) {
  require start.now <= instant < stretch.until and is_whole_minute(instant)
  require stretch.payers == runs.filter_map(run => start.payer(run.game, run.add_ons.keys()))
  require every run in runs { run_lasts(run, start.grants, start.now, stretch.until) }
  require every position in stretch.payers {
    allowance_lasts(position, start, stretch.payers.size, stretch.until)
  }

  claim stretch.keeps_payers(runs, start, instant)

  later = stretch.holdings_at(start, instant)
  prove every run in runs {
    later.payer(run.game, run.add_ons.keys()) == start.payer(run.game, run.add_ons.keys())
  } by {
    if start.add_on_payer(run.add_ons.keys()) is some(position) {
      prove start.payer(run.game, run.add_ons.keys()) != position
          or later.is_within_limits(position) by {
        if start.payer(run.game, run.add_ons.keys()) == position {
          stays_within_limits(stretch, start, position, instant)
        }
      }
    }

    same_payer(start, later, run.game, run.add_ons.keys(), run.add_ons.keys())
  }
}

proof fn stays_within_limits(stretch: Stretch, start: Holdings, position: Int, instant: Moment) {
  require start.now <= instant < stretch.until and is_whole_minute(instant)
  require start.grants.get(position) is some(grant) and grant.is_standing_purchase()
  require start.is_within_limits(position) and not stretch.payers.is_empty()
  require allowance_lasts(position, start, stretch.payers.size, stretch.until)
  claim stretch.holdings_at(start, instant).is_within_limits(position)

  // No game has yet played more than an equal share of what was left of the allowance.
  left = start.limits.minutes - start.minutes_of(position)
  prove 0 <= minutes_between(start.now, instant) <= left / stretch.payers.size
}

// The payer depends only on who gives the running titles, and on who is within the limits. A
// purchase that isn't the payer may pass them.
pub proof fn same_payer(a: Holdings, b: Holdings, game: Str, a_add_ons: [Text], b_add_ons: [Text]) {
  require every add_on: Text { a_add_ons.has(add_on) == b_add_ons.has(add_on) }
  require give_alike(a, b, game) and every add_on in a_add_ons { give_alike(a, b, add_on) }
  require every position in 0..a.grants.size {
    a.is_within_limits(position) or not b.is_within_limits(position)
  }

  require if a.payer(game, a_add_ons) is some(position) and a.is_within_limits(position) {
    b.is_within_limits(position)
  }

  claim b.payer(game, b_add_ons) == a.payer(game, a_add_ons)

  prove every add_on in a_add_ons { a.needed_purchase(add_on) == b.needed_purchase(add_on) }

  prove if b.add_on_payer(b_add_ons) is some(position) { a.can_pay_for_any(position, a_add_ons) }
  prove if a.add_on_payer(a_add_ons) is some(position) and b.is_within_limits(position) {
    b.can_pay_for_any(position, b_add_ons)
  }
}

pub spec fn give_alike(a: Holdings, b: Holdings, title: Str) -> Bool {
  a.grants.size == b.grants.size and every position, grant in a.grants {
    grant.ground == b.grants[position].ground
      and gives(grant, title, a.now) == gives(b.grants[position], title, b.now)
  }
}
