// Lemmas that tie a library to the events that it has recorded.
part of library

// The library accepts the next event just when it makes sense after the earlier ones.
proof fn next_event_is_judged_alike(library: Library, events: [Event], done: Int) {
  require 0 <= done < events.size and library.has_grants_of(events[..done])
  require library.now <= events[done].at()
  claim library.makes_sense(events[done]) == expected.makes_sense(events, done, library.catalog)

  grants_come_from_events(library, events[..done])
}

proof fn owns_what_history_gives(library: Library, history: [Event], past: [Event], title: Str) {
  require is_permutation(past, history.filter(event => event.at() <= library.now))
  require library.has_grants_of(past)
  claim library.has_grant_for(title)
    == expected.is_owned(title, history, library.catalog, library.now)

  grants_come_from_events(library, past)
}

proof fn grants_come_from_events(library: Library, past: [Event]) {
  require library.has_grants_of(past)
  claim every grant in library.ledger.grants {
    grant.is_reversed == expected.is_reversed(past, grant.id)
      and any event in past { is_made_by(grant, event, library.catalog) }
  }

  claim every event in past {
    expected.terms_of(event) is none
      or any grant in library.ledger.grants { is_made_by(grant, event, library.catalog) }
  }
}

spec fn is_made_by(grant: Grant, event: Event, catalog: Catalog) -> Bool {
  expected.terms_of(event) is some(terms)
    and grant.id == terms.id
    and grant.ground == terms.ground
    and every title: Text {
      grant.titles.value.has(title) == catalog.includes(terms.product, title)
    }
}

proof fn payers_are_counted_by_game(
  holdings: Holdings,
  runs: [Run],
  payers: [Size],
  position: Int,
) {
  require payers == runs.filter_map(run => holdings.payer(run.game, run.add_ons.keys()))
  claim payers.count(each => each == position)
    == runs.count(run => holdings.payer(run.game, run.add_ons.keys()) == position)

  if runs.last() is some(last) {
    is_free = holdings.payer(last.game, last.add_ons.keys()) is none
    earlier = if is_free { payers } else { payers[..payers.size - 1] }
    payers_are_counted_by_game(holdings, runs[..runs.size - 1], earlier, position)
  }
}
