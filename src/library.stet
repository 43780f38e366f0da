// One player's game library. Build it with `replay`, or an event at a time with `record`, and then
// ask it questions. Its answers are for the moment `now`.
part proofs/library, proofs/minutes

import ./access { Access, access_to }
import ./catalog { Catalog }
import ./expected { Holdings }
import ./grants {
  Grant, Ground, Ledger, gives, has_same_terms, match_but_for_minutes, only_gained_minutes,
  picks_survivors,
}
import ./history { Event, Session, events_through }
import ./playtime { Stretch, holdings_in, next_stretch, same_payer }
import ./refunds { Limits, Refusal }
import ./sessions { Run, Sessions, each_run_plays, is_whole_minute, minutes_between, minutes_left }

pub type Library {
  pub readonly catalog: Catalog,
  pub readonly limits: Limits,
  pub readonly now: Moment,
  pub readonly ledger: Ledger,
  sessions: Sessions,
}
  claim every grant in @ledger.grants { grant.granted_at <= @now }
  claim every position, grant in @ledger.grants {
    every older in 0..position { @ledger.grants[older].granted_at <= grant.granted_at }
  }
  claim every run in @sessions.runs { run.is_current(@now) }
  claim every run in @sessions.runs {
    @catalog.has_product(run.game)
      and every add_on, _ in run.add_ons { @catalog.has_product(add_on) }
  }
  claim every pub method { identical(@catalog, old @catalog) and @limits == old @limits }
  // A minute that has counted against a purchase stays there.
  claim every pub method {
    every position, was in old @ledger.grants {
      @ledger.grants.get(position) is some(grant) and grant.minutes_counted >= was.minutes_counted
    }
  }
  // No minute ever counts against a gift, a subscription or a free weekend.
  claim every grant in @ledger.grants { grant.ground is :purchase or grant.minutes_counted == 0 }
  // A reversed grant never gains a minute, and never comes back.
  claim every pub method {
    every position, was in old @ledger.grants {
      if was.is_reversed {
        @ledger.grants.get(position) is some(grant) and identical(grant, was)
      }
    }
  }

pub data UnknownGrant { id: Text }

pub UnknownGrant is Shown {
  fn text(self) -> Text { "no grant so far has the id {@id}" }
}

pub type HistoryError =
  | out_of_order(at: Moment)
  | granted_twice(grant: Text)
  | unknown_product(grant: Text, product: Text)
  | unknown_title(title: Text)
  | reversal_without_grant(grant: Text)

pub HistoryError is Shown {
  fn text(self) -> Text {
    match self {
      :out_of_order(at) => "the library is already past {at}"
      :granted_twice(grant) => "two grants have the id {grant}"
      :unknown_product(grant, product) => "{grant} grants {product}, which isn't in the catalog"
      :unknown_title(title) => "{title} is played, but isn't a game or an add-on in the catalog"
      :reversal_without_grant(grant) => "{grant} is reversed, but hadn't been granted"
    }
  }
}

// The library as it stood at `at`. The history may be in any order, and its later events are left
// out.
pub fn replay(take catalog: Catalog, limits: Limits, history: [Event], at: Moment) -> Library {
  claim terminates
  claim succeeds == expected.is_valid(events_through(history, at), old catalog)

  // It answers for the moment that was asked about, with every event up to then and no other.
  claim if succeeds {
    result.now == at
      and identical(result.catalog, old catalog)
      and result.limits == limits
      and result.reflects(events_through(history, at))
  }

  // The player never loses a title that the history still gives, or keeps one that it doesn't.
  claim if succeeds {
    every title: Text {
      result.has_grant_for(title) == expected.is_owned(title, history, old catalog, at)
    }
  }

  // All the purchases together are never charged for more minutes than were played.
  claim if succeeds {
    result.ledger.minutes_counted() <= history.sum(event => event.minutes_played())
  }

  events = events_through(history, at)
  var library = Library.new(catalog, limits, events.first()?.at() else at)
  for done, event in events {
    invariant library.reflects(events[..done])
    invariant library.now <= at and every later in events[done..] { library.now <= later.at() }
    invariant every position in 0..done { expected.makes_sense(events, position, library.catalog) }
    invariant library.minutes_at_stake() <= events[..done].sum(past => past.minutes_played())

    proof next_event_is_judged_alike(library, events, done)
    library.record(event)
  }

  library.advance(at)
  prove every title: Text {
    library.has_grant_for(title) == expected.is_owned(title, history, library.catalog, at)
  } by {
    owns_what_history_gives(library, history, events, title)
  }

  library
}

pub fn Library.new(take catalog: Catalog, limits: Limits, now: Moment) -> Library {
  claim result.now == now and identical(result.catalog, old catalog) and result.limits == limits
  claim result.reflects([])

  Library { catalog, limits, now, ledger: Ledger.new(), sessions: Sessions.new() }
}

// Whether the library holds just what these events should have left in it by now. `new` makes this
// true of no events, and `advance` and `record` keep it true of those that have been recorded.
spec fn Library.reflects(self, past: [Event]) -> Bool {
  (every event in past { event.at() <= @now })
    and @has_grants_of(past)
    and @has_sessions_of(past)
    and @has_minutes_of(past)
}

// The ledger has the expected grants, and no grant or reversal named something unknown.
spec fn Library.has_grants_of(self, past: [Event]) -> Bool {
  match_but_for_minutes(@ledger.grants, expected.grants_after(past, @catalog))
    and (every event in past {
      expected.terms_of(event) is none or expected.grant_made_by(event, @catalog) is not none
    })
    and every event in past {
      if event is :reversal(reversal) {
        any grant in @ledger.grants { grant.id == reversal.grant }
      }
    }
}

spec fn Library.has_sessions_of(self, past: [Event]) -> Bool {
  every game: Text, title: Text, instant: Moment {
    if @now <= instant {
      @sessions.is_running(game, title, instant)
        == expected.is_running(game, title, past, @catalog, instant)
    }
  }
}

spec fn Library.has_minutes_of(self, past: [Event]) -> Bool {
  counted = expected.minutes_before(@now, past, @catalog, @limits)
  counted.size <= @ledger.grants.size and every position, grant in @ledger.grants {
    grant.minutes_counted == (counted.get(position) else 0)
  }
}

// The most that could ever be counted, if no other session began.
spec fn Library.minutes_at_stake(self) -> Int {
  @ledger.minutes_counted() + minutes_left(@sessions.runs, @now)
}

// Lets time pass with no event, and counts what is played meanwhile.
pub fn Library.advance(edit self, to: Moment) fails HistoryError {
  claim fails == (to < old @now)
  claim if fails { identical(self, old self) } else { @now == to }
  claim only_gained_minutes(@ledger, old @ledger)
  claim @minutes_at_stake() <= (old self).minutes_at_stake()
  claim every past: List<Event> {
    if (old self).reflects(past) { @reflects(past) }
  }

  if to < @now { fail HistoryError.out_of_order(to) }
  while @now < to { @play_stretch(to) }
}

fn Library.play_stretch(edit self, to: Moment) {
  proved require @now < to
  claim old @now < @now <= to
  claim only_gained_minutes(@ledger, old @ledger)
  claim @minutes_at_stake() <= (old self).minutes_at_stake()

  claim every past: List<Event> {
    if (old self).reflects(past) { @reflects(past) }
  }

  // Each running game's minutes go to its one payer, and no grant gains any others.
  claim every position, was in old @ledger.grants {
    @ledger.grants[position].minutes_counted - was.minutes_counted
      == (old self).games_paid_by(position) * minutes_between(old @now, @now)
  }

  // Whatever the rule for choosing payers, they're charged no more than was played.
  claim @ledger.minutes_counted() - (old @ledger).minutes_counted()
    <= (old @sessions).runs.size * minutes_between(old @now, @now)

  stretch = next_stretch(@sessions.runs, @ledger, @limits, @now, to)
  minutes = minutes_between(@now, stretch.until)
  proof each_run_plays(@sessions.runs, @now, stretch.until)
  prove every position in 0..@ledger.grants.size {
    stretch.payers.count(each => each == position) == @games_paid_by(position)
  } by {
    payers_are_counted_by_game(
      holdings_in(@ledger, @limits, @now),
      @sessions.runs,
      stretch.payers,
      position,
    )
  }

  prove every past: List<Event> {
    if @reflects(past) { @charges_evenly(past, stretch.until) }
  } by {
    stretch_charges_evenly(self, past, stretch, stretch.until)
  }

  for done, payer in stretch.payers {
    invariant @ledger.minutes_counted() == (old @ledger).minutes_counted() + done * minutes
    invariant only_gained_minutes(@ledger, old @ledger)
    invariant every position, was in old @ledger.grants {
      @ledger.grants[position].minutes_counted - was.minutes_counted
        == stretch.payers[..done].count(each => each == position) * minutes
    }

    @ledger.count_minutes(payer, minutes)
  }

  @sessions.drop_finished(stretch.until)
  @now = stretch.until
}

// How many of the running games have this grant as their payer.
spec fn Library.games_paid_by(self, position: Int) -> Int {
  holdings = holdings_in(@ledger, @limits, @now)
  @sessions.runs.count(run => holdings.payer(run.game, run.add_ons.keys()) == position)
}

// Moves on to the event's time, and applies it.
pub fn Library.record(edit self, event: Event) fails HistoryError {
  claim succeeds == (old self).makes_sense(event)
  claim if fails { identical(self, old self) }

  // No event drops or rewrites a grant, and only a reversal that names a grant reverses it.
  claim if succeeds {
    every position, was in old @ledger.grants {
      @ledger.grants.get(position) is some(grant)
        and has_same_terms(grant, was)
        and grant.is_reversed
          == (was.is_reversed or (event is :reversal(reversal) and reversal.grant == was.id))
    }
  }

  // Each event that grants something adds one grant of its own, and nothing else adds any.
  claim if succeeds {
    added = @ledger.grants[(old @ledger.grants).size..]
    match event {
      :purchase(e) => @is_one_grant(added, e.id, :purchase, e.product)
      :gift(e) => @is_one_grant(added, e.id, :gift, e.product)
      :subscription(e) => @is_one_grant(added, e.id, :subscription(e.until), e.product)
      :free_weekend(e) => @is_one_grant(added, e.id, :free_weekend(e.until), e.product)
      :play(_) | :reversal(_) => added.is_empty()
    }
  }

  // A refund stops exactly what `losses_without` said, at that moment, that it would.
  claim if succeeds and event is :reversal(reversal) and reversal.at == old @now {
    every title: Text {
      @access(title) == (old self).access_without(reversal.grant, title)
    }
  }

  claim if succeeds { @now == event.at() }
  claim @minutes_at_stake() <= (old self).minutes_at_stake() + event.minutes_played()
  claim every past: List<Event> {
    if succeeds and (old self).reflects(past) { @reflects(past + [event]) }
  } by {
    earlier_minutes_stand(event.at(), past, event, @catalog, @limits)
  }

  match event {
    :purchase(grant) => @add_grant(grant.id, :purchase, grant.product, grant.at)
    :gift(grant) => @add_grant(grant.id, :gift, grant.product, grant.at)
    :subscription(grant) =>
      @add_grant(grant.id, :subscription(grant.until), grant.product, grant.at)
    :free_weekend(grant) =>
      @add_grant(grant.id, :free_weekend(grant.until), grant.product, grant.at)
    :play(session) => @start_session(session)
    :reversal(reversal) => @reverse_grant(reversal.grant, reversal.at)
  }
}

spec fn Library.makes_sense(self, event: Event) -> Bool {
  @now <= event.at() and match event {
    :purchase(e) | :gift(e) => @can_grant(e.id, e.product)
    :subscription(e) | :free_weekend(e) => @can_grant(e.id, e.product)
    :play(session) => @catalog.has_title(session.title)
    :reversal(reversal) => any grant in @ledger.grants { grant.id == reversal.grant }
  }
}

spec fn Library.can_grant(self, id: Str, product: Str) -> Bool {
  @catalog.has_product(product) and every grant in @ledger.grants { grant.id != id }
}

spec fn Library.is_one_grant(self, added: [Grant], id: Str, ground: Ground, product: Str) -> Bool {
  added is [grant]
    and @catalog.titles_in(product) is some(titles)
    and identical(grant, Grant { id, ground, product, titles, granted_at: @now })
}

fn Library.add_grant(edit self, id: Str, ground: Ground, product: Str, at: Moment) {
  if @ledger.position_of(id) is not none { fail HistoryError.granted_twice(id) }
  titles = @catalog.titles_in(product) else fail HistoryError.unknown_product(id, product)
  @advance(at)
  @ledger.add(Grant { id, ground, product, titles, granted_at: at })
}

fn Library.start_session(edit self, session: Session) {
  if not @catalog.has_title(session.title) { fail HistoryError.unknown_title(session.title) }
  @advance(session.at)
  game = @catalog.base_of(session.title) else session.title
  until = session.at + 1m * session.minutes
  if @now < until { @sessions.start(game, session.title, until) }
}

fn Library.reverse_grant(edit self, id: Str, at: Moment) {
  position = @ledger.position_of(id) else fail HistoryError.reversal_without_grant(id)
  @advance(at)
  @ledger.mark_reversed(position)
}

spec fn Library.has_grant_for(self, title: Str) -> Bool {
  any grant in @ledger.grants { gives(grant, title, @now) }
}

pub fn Library.access(self, title: Str) -> Access {
  // A title is owned while any one grant for it survives, whatever has become of its base game.
  claim (result is not :not_owned) == @has_grant_for(title)

  // That's all that a game needs to be playable. An add-on needs a grant for its base game too.
  claim (result is :playable) == match @catalog.base_of(title) {
    none => @has_grant_for(title)
    some(base) => @has_grant_for(title) and @has_grant_for(base)
  }

  access_to(title, @catalog, @ledger, @now)
}

// Every grant by which the player still holds this title, oldest first.
pub fn Library.grants_for(self, title: Str) -> List<read Grant> {
  claim result == @ledger.grants.filter(grant => gives(grant, title, @now))

  positions = @ledger.surviving(title, @now)
  proof picks_survivors(@ledger.grants, positions, title, @now)

  var grants = List<read Grant>()
  for position in positions { grants.push(@ledger.grants[position]) }
  grants
}

// Why this grant can't be refunded, or none if it can.
pub fn Library.refund_refusal(self, id: Str) -> Refusal? fails UnknownGrant {
  claim succeeds == any grant in @ledger.grants { grant.id == id }

  // A refund is offered exactly when a purchase stands, and is within both limits.
  claim every grant in @ledger.grants {
    if succeeds and grant.id == id {
      (result is none)
        == (grant.ground is :purchase
          and not grant.is_reversed
          and @now.micros() < grant.granted_at.micros() + @limits.days * 24h.micros()
          and grant.minutes_counted <= @limits.minutes)
    }
  }

  // The reason that's given is the first one that applies.
  claim every grant in @ledger.grants {
    if succeeds and grant.id == id and result is some(reason) {
      stands = grant.ground is :purchase and not grant.is_reversed
      is_late = @now.micros() >= grant.granted_at.micros() + @limits.days * 24h.micros()
      match reason {
        :already_reversed => grant.is_reversed
        :not_a_purchase => not grant.is_reversed and grant.ground is not :purchase
        :too_late => stands and is_late
        :played_too_long => stands and not is_late and grant.minutes_counted > @limits.minutes
      }
    }
  }

  position = @ledger.position_of(id) else fail UnknownGrant { id }
  @limits.refusal(@ledger.grants[position], @now)
}

pub data Loss { title: Text, was: Access, becomes: Access }

// What would change if this grant were refunded or otherwise reversed now, in order of title.
pub fn Library.losses_without(self, id: Str) -> List<Loss> fails UnknownGrant {
  claim succeeds == any grant in @ledger.grants { grant.id == id }

  // Each loss that's listed really happens, and every other title is left as it was.
  claim if succeeds {
    every loss in result {
      loss.was == @access(loss.title)
        and loss.becomes == @access_without(id, loss.title)
        and loss.was != loss.becomes
    }
  }

  claim if succeeds {
    every title: Text {
      @access(title) == @access_without(id, title) or any loss in result { loss.title == title }
    }
  }

  claim if succeeds {
    every i in 0..result.size, j in 0..i { result[j].title < result[i].title }
  }

  position = @ledger.position_of(id) else fail UnknownGrant { id }
  prove every title: Text {
    @ledger.owns(title, @now, without: position) == @has_other_grant(id, title)
  }

  var losses = List<Loss>()
  titles = @catalog.with_add_ons(@ledger.grants[position].titles.value)
  prove every title: Text {
    titles.has(title) or @access(title) == @access_without(id, title)
  }

  for done, title in titles {
    invariant every seen in titles[..done] {
      @access(seen) == @access_without(id, seen) or any loss in losses { loss.title == seen }
    }

    invariant every loss in losses, later in done..titles.size { loss.title < titles[later] }

    was = @access(title)
    becomes = access_to(title, @catalog, @ledger, @now, without: position)
    if was != becomes { losses.push(Loss { title, was, becomes }) }
  }

  losses
}

spec fn Library.has_other_grant(self, id: Str, title: Str) -> Bool {
  any grant in @ledger.grants { grant.id != id and gives(grant, title, @now) }
}

spec fn Library.access_without(self, id: Str, title: Str) -> Access {
  if not @has_other_grant(id, title) { return :not_owned }
  if @has_other_grant(id, @catalog.base_of(title) else title) { :playable } else { :base_missing }
}
