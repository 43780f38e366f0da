// What the storefront says has happened to one player.
import json { Json }
import ./catalog { Id }
import ./grants { Count }

pub data LastingGrant { at: Moment, id: Id, product: Id }

pub data TimedGrant { at: Moment, id: Id, product: Id, until: Moment }
  where at <= until, "can't end before it begins"

// A session of an add-on is also a session of its base game.
pub data Session { at: Moment, title: Id, minutes: Count }

// A refund, a chargeback or a revoked key. It has already happened, so no refund limit applies.
pub data Reversal { at: Moment, grant: Id }

pub type Event =
  | purchase(LastingGrant)
  | gift(LastingGrant)
  | subscription(TimedGrant)
  | free_weekend(TimedGrant)
  | play(Session)
  | reversal(Reversal)

pub Event is Json { tag = :member("type") }

pub fn Event.at(self) -> Moment {
  match self {
    :purchase(grant) | :gift(grant) => grant.at
    :subscription(grant) | :free_weekend(grant) => grant.at
    :play(session) => session.at
    :reversal(reversal) => reversal.at
  }
}

pub spec fn Event.minutes_played(self) -> Int {
  if self is :play(session) { session.minutes } else { 0 }
}

// The events up to and including `cutoff`, in the order that they happened. Those of one instant
// keep the history's order, except that reversals go last, so that each follows the grant that it
// names.
pub fn events_through(history: [Event], cutoff: Moment) -> List<Event> {
  claim is_permutation(result, history.filter(event => event.at() <= cutoff))
  claim every i in 0..result.size, j in 0..i { not comes_before(result[i], result[j]) }
  claim keeps_ties(result, history.filter(event => event.at() <= cutoff), comes_before)

  var events = history.filter(event => event.at() <= cutoff)
  events.sort_by(event => (event.at(), event is :reversal(_)))
  events
}

pub spec fn comes_before(a: Event, b: Event) -> Bool {
  a.at() < b.at() or (a.at() == b.at() and a is not :reversal(_) and b is :reversal(_))
}
