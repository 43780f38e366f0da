// What a history ought to leave in a library, written from NOTES.md. Only claims use this, so it's
// never run, and it has no indexes or running state. Each `events` is in the order that they
// happened.
import ./catalog { Catalog }
import ./grants { Grant, Ground }
import ./history { Event }

// One grant for each event that makes one. Their minutes are left at 0.
pub spec fn grants_after(events: [Event], catalog: Catalog) -> [Grant] {
  events
    .filter_map(event => grant_made_by(event, catalog))
    .map(grant => Grant { ..grant, is_reversed: is_reversed(events, grant.id) })
}

pub spec fn grant_made_by(event: Event, catalog: Catalog) -> Grant? {
  (id, ground, product) = match event {
    :purchase(e) => (e.id, Ground.purchase, e.product)
    :gift(e) => (e.id, Ground.gift, e.product)
    :subscription(e) => (e.id, Ground.subscription(e.until), e.product)
    :free_weekend(e) => (e.id, Ground.free_weekend(e.until), e.product)
    :play(_) | :reversal(_) => return none
  }

  Grant { id, ground, product, titles: try catalog.titles_in(product), granted_at: event.at() }
}

pub spec fn is_reversed(events: [Event], id: Str) -> Bool {
  any event in events { event is :reversal(reversal) and reversal.grant == id }
}
