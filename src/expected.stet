// What a history ought to leave in a library, written from NOTES.md. Only claims use this, so it's
// never run, and it has no indexes or running state. Each `events` is in the order that they
// happened.
import ./catalog { Catalog }
import ./grants { Grant, Ground, gives }
import ./history { Event }
import ./refunds { Limits }
import ./sessions { is_whole_minute }

pub spec fn is_valid(events: [Event], catalog: Catalog) -> Bool {
  every position in 0..events.size { makes_sense(events, position, catalog) }
}

// A grant needs a listed product and an id of its own, play a listed title, and a reversal an
// earlier grant.
pub spec fn makes_sense(events: [Event], position: Int, catalog: Catalog) -> Bool {
  require 0 <= position < events.size

  earlier = events[..position]
  match events[position] {
    :purchase(e) | :gift(e) => catalog.has_product(e.product) and not is_granted(earlier, e.id)
    :subscription(e) | :free_weekend(e) =>
      catalog.has_product(e.product) and not is_granted(earlier, e.id)
    :play(session) => catalog.has_title(session.title)
    :reversal(reversal) => is_granted(earlier, reversal.grant)
  }
}

pub spec fn is_granted(events: [Event], id: Str) -> Bool {
  any event in events { terms_of(event) is some(terms) and terms.id == id }
}

// Unlike the rest, this takes a whole history, in any order.
pub spec fn is_owned(title: Str, history: [Event], catalog: Catalog, now: Moment) -> Bool {
  past = history.filter(event => event.at() <= now)
  any event in past {
    terms_of(event) is some(terms)
      and catalog.includes(terms.product, title)
      and not (terms.ground.end() is some(end) and end <= now)
      and not is_reversed(past, terms.id)
  }
}

// One grant for each event that makes one. Their minutes are left at 0.
pub spec fn grants_after(events: [Event], catalog: Catalog) -> [Grant] {
  events
    .filter_map(event => grant_made_by(event, catalog))
    .map(grant => Grant { ..grant, is_reversed: is_reversed(events, grant.id) })
}

pub spec fn grant_made_by(event: Event, catalog: Catalog) -> Grant? {
  Terms { id, ground, product } = try terms_of(event)
  Grant { id, ground, product, titles: try catalog.titles_in(product), granted_at: event.at() }
}

pub data Terms { id: Text, ground: Ground, product: Text }

pub spec fn terms_of(event: Event) -> Terms? {
  match event {
    :purchase(e) => Terms { id: e.id, ground: :purchase, product: e.product }
    :gift(e) => Terms { id: e.id, ground: :gift, product: e.product }
    :subscription(e) => Terms { id: e.id, ground: :subscription(e.until), product: e.product }
    :free_weekend(e) => Terms { id: e.id, ground: :free_weekend(e.until), product: e.product }
    :play(_) | :reversal(_) => none
  }
}

pub spec fn is_reversed(events: [Event], id: Str) -> Bool {
  any event in events { event is :reversal(reversal) and reversal.grant == id }
}

// `title` is the game itself, or one of its add-ons. A session of an add-on runs its game too.
pub spec fn is_running(
  game: Str,
  title: Str,
  events: [Event],
  catalog: Catalog,
  now: Moment,
) -> Bool {
  any event in events {
    event is :play(session)
      and game == (catalog.base_of(session.title) else session.title)
      and (title == game or title == session.title)
      and session.at <= now < session.at + 1m * session.minutes
  }
}

// The minutes that have counted against each grant before `end`, found by going through every
// microsecond. It leaves off the grants that were made after the last whole minute.
pub spec fn minutes_before(
  end: Moment,
  events: [Event],
  catalog: Catalog,
  limits: Limits,
) -> [Int] {
  decreases end.micros() - Int.min_value()

  if not any event in events { event.at() < end } { return [] }
  now = end - 1us
  counted = minutes_before(now, events, catalog, limits)
  if not is_whole_minute(now) { return counted }

  past = events.filter(event => event.at() <= now)
  count_minute(
    Holdings { grants: grants_after(past, catalog), counted, limits, now },
    past,
    catalog,
  )
}

// Each game has one payer at most, and a grant gains a minute for each game whose payer it is.
pub spec fn count_minute(holdings: Holdings, past: [Event], catalog: Catalog) -> [Int] {
  range_list(0, holdings.grants.size).map(position => {
    games = catalog.ids().count(game => payer_for(game, holdings, past, catalog) == position)
    holdings.minutes_of(position) + games
  })
}

pub spec fn payer_for(game: Str, holdings: Holdings, past: [Event], catalog: Catalog) -> Int? {
  if not is_running(game, game, past, catalog, holdings.now) { return none }
  holdings.payer(game, running_add_ons(game, past, catalog, holdings.now))
}

pub spec fn running_add_ons(game: Str, past: [Event], catalog: Catalog, now: Moment) -> [Text] {
  catalog.ids().filter(title => title != game and is_running(game, title, past, catalog, now))
}

// What the player holds at one instant. `counted` has the minutes of each grant so far, and leaves
// off the newest grants if they have none.
pub spec data Holdings { grants: List<Grant>, counted: List<Int>, limits: Limits, now: Moment }

// The position of the one grant that pays for a minute of `game`, played with these add-ons.
pub spec fn Holdings.payer(self, game: Str, add_ons: [Text]) -> Int? {
  if not any grant in @grants { gives(grant, game, @now) } { return none }
  @add_on_payer(add_ons) else @needed_purchase(game)
}

pub spec fn Holdings.add_on_payer(self, add_ons: [Text]) -> Int? {
  claim if result is some(chosen) { @can_pay_for_any(chosen, add_ons) }
  claim every position in 0..@grants.size {
    if @can_pay_for_any(position, add_ons) { result is some(chosen) and chosen <= position }
  }

  range_list(0, @grants.size).find_where(position => @can_pay_for_any(position, add_ons))
}

pub spec fn Holdings.can_pay_for_any(self, position: Int, add_ons: [Text]) -> Bool {
  @is_within_limits(position) and any add_on in add_ons { @needed_purchase(add_on) == position }
}

// The oldest surviving grant of a title, if all of them are purchases.
pub spec fn Holdings.needed_purchase(self, title: Str) -> Int? {
  if any grant in @grants { gives(grant, title, @now) and grant.ground is not :purchase } {
    return none
  }

  @grants.find_where(grant => gives(grant, title, @now))
}

pub spec fn Holdings.is_within_limits(self, position: Int) -> Bool {
  @grants.get(position) is some(grant)
    and @now.micros() < grant.granted_at.micros() + @limits.days * 24h.micros()
    and @minutes_of(position) <= @limits.minutes
}

pub spec fn Holdings.minutes_of(self, position: Int) -> Int { @counted.get(position) else 0 }
