// Why the library's stretches add up to the minutes that `expected` counts one at a time.
part of library

// An event changes no minute that came before it.
proof fn earlier_minutes_stand(
  end: Moment,
  past: [Event],
  next: Event,
  catalog: Catalog,
  limits: Limits,
) {
  require end <= next.at()
  claim expected.minutes_before(end, past + [next], catalog, limits)
    == expected.minutes_before(end, past, catalog, limits)
  decreases end.micros() - Int.min_value()

  now = end - 1us
  if now < end { earlier_minutes_stand(now, past, next, catalog, limits) }
}

// Whether each minute from now until `end` should be charged to the payers that there are now.
spec fn Library.charges_evenly(self, past: [Event], end: Moment) -> Bool {
  counted = expected.minutes_before(end, past, @catalog, @limits)
  counted.size <= @ledger.grants.size and every position, grant in @ledger.grants {
    (counted.get(position) else 0)
      == grant.minutes_counted + @games_paid_by(position) * minutes_between(@now, end)
  }
}

// What's known of the library's next stretch.
spec fn Library.is_steady(self, stretch: Stretch) -> Bool {
  (every run in @sessions.runs {
    stretch.until <= run.until and every _, end in run.add_ons { stretch.until <= end }
  })
    and (every position in 0..@ledger.grants.size {
      stretch.payers.count(each => each == position) == @games_paid_by(position)
    })
    and every instant: Moment {
      if @now <= instant < stretch.until and is_whole_minute(instant) {
        stretch.keeps_payers(@sessions.runs, holdings_in(@ledger, @limits, @now), instant)
      }
    }
}

proof fn stretch_charges_evenly(library: Library, past: [Event], stretch: Stretch, end: Moment) {
  require library.reflects(past) and library.is_steady(stretch)
  require library.now <= end <= stretch.until
  claim library.charges_evenly(past, end)
  decreases end.micros() - library.now.micros()

  if library.now < end {
    now = end - 1us
    stretch_charges_evenly(library, past, stretch, now)
    if is_whole_minute(now) {
      one_more_minute(library, past, stretch, now, end)
    } else {
      prove minutes_between(library.now, end) == minutes_between(library.now, now)
    }
  }
}

proof fn one_more_minute(
  library: Library,
  past: [Event],
  stretch: Stretch,
  now: Moment,
  end: Moment,
) {
  require library.reflects(past) and library.is_steady(stretch)
  require library.now <= now < end <= stretch.until and now == end - 1us and is_whole_minute(now)
  require library.charges_evenly(past, now)
  claim library.charges_evenly(past, end)

  start = holdings_in(library.ledger, library.limits, library.now)
  holdings = library.expected_holdings(past, now)
  prove expected.minutes_before(end, past, library.catalog, library.limits)
    == expected.count_minute(holdings, past, library.catalog)
  prove minutes_between(library.now, end) == minutes_between(library.now, now) + 1
  prove every run in library.sessions.runs {
    expected.payer_for(run.game, holdings, past, library.catalog)
      == start.payer(run.game, run.add_ons.keys())
  } by {
    run_has_expected_payer(library, past, stretch, now, run)
  }

  prove every game: Text {
    expected.is_running(game, game, past, library.catalog, now)
      == library.sessions.is_running(game, game, now)
  }

  prove every position in 0..library.ledger.grants.size {
    library.catalog.ids()
        .count(game => expected.payer_for(game, holdings, past, library.catalog) == position)
      == library.games_paid_by(position)
  } by {
    games_are_counted_by_run(
      library.catalog.ids(),
      game => expected.payer_for(game, holdings, past, library.catalog) == position,
      library.sessions.runs,
      run => start.payer(run.game, run.add_ons.keys()) == position,
    )
  }
}

spec fn Library.expected_holdings(self, past: [Event], now: Moment) -> Holdings {
  counted = expected.minutes_before(now, past, @catalog, @limits)
  Holdings { grants: expected.grants_after(past, @catalog), counted, limits: @limits, now }
}

proof fn run_has_expected_payer(
  library: Library,
  past: [Event],
  stretch: Stretch,
  now: Moment,
  run: Run,
) {
  require library.has_grants_of(past)
    and library.has_sessions_of(past)
    and library.is_steady(stretch)
  require library.now <= now < stretch.until and is_whole_minute(now)
  require library.charges_evenly(past, now)
  require any each in library.sessions.runs { identical(each, run) }

  spec start = holdings_in(library.ledger, library.limits, library.now)
  spec holdings = library.expected_holdings(past, now)
  claim expected.payer_for(run.game, holdings, past, library.catalog)
    == start.payer(run.game, run.add_ons.keys())

  prove every title: Text {
    library.sessions.is_running(run.game, title, now) == run.is_running(title, now)
  }

  prove every title: Text {
    expected.is_running(run.game, title, past, library.catalog, now)
      == (title == run.game or run.add_ons.has(title))
  }

  prove stretch.keeps_payers(library.sessions.runs, start, now)
  add_ons = expected.running_add_ons(run.game, past, library.catalog, now)
  same_payer(stretch.holdings_at(start, now), holdings, run.game, run.add_ons.keys(), add_ons)
}

// A game has one id and at most one run, so either may be counted.
proof fn games_are_counted_by_run(
  ids: [Text],
  game_counts: fn(Text) -> Bool,
  runs: [Run],
  run_counts: fn(Run) -> Bool,
) {
  require every i in 0..ids.size, j in 0..i { ids[i] != ids[j] }
  require every i in 0..runs.size, j in 0..i { runs[i].game != runs[j].game }
  require every run in runs {
    ids.has(run.game) and game_counts(run.game) == run_counts(run)
  }

  require every id in ids {
    not game_counts(id) or any run in runs { run.game == id }
  }

  claim ids.count(game_counts) == runs.count(run_counts)

  pigeonhole(runs.filter(run_counts), run => run.game, ids.filter(game_counts))
  pigeonhole(ids.filter(game_counts), id => id, runs.filter(run_counts).map(run => run.game))
}
