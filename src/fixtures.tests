// What the tests of several modules share.
import ./catalog { AddOn, Bundle, Catalog, Game, Id, Product }
import ./grants { Count, Grant, Ground, Ledger }
import ./history { Event, LastingGrant, Reversal, Session, TimedGrant }
import ./library { Library, replay }
import ./refunds { Limits }

pub const sample_limits = Limits { days: 1, minutes: 120 }

pub fn game(id: Id) -> Product { :game(Game { id }) }
pub fn add_on(id: Id, base: Id) -> Product { :add_on(AddOn { id, base }) }
pub fn bundle(id: Id, titles: List<Id>) -> Product { :bundle(Bundle { id, titles }) }

pub fn sample_catalog() -> Catalog {
  Catalog.new([
    game("harbor"),
    add_on("storms", "harbor"),
    add_on("reefs", "harbor"),
    game("kiln"),
    bundle("both-games", ["harbor", "kiln"]),
    bundle("deluxe", ["harbor", "storms"]),
    bundle("sampler", ["kiln", "reefs"]),
  ])
}

// The tests' histories begin at minute 0.
pub fn minute(number: Int) -> Moment { Moment.epoch() + 1m * number }

// A grant that was made at minute 0.
pub fn grant(id: Str, ground: Ground, product: Str) -> Grant {
  titles = sample_catalog().titles_in(product) else panic("the sample catalog lists it")
  Grant { id, ground, product, titles, granted_at: minute(0) }
}

pub fn ledger_of(grants: [Grant]) -> Ledger {
  var ledger = Ledger.new()
  for granted in grants { ledger.add(granted) }
  ledger
}

pub fn purchase(at: Int, id: Id, product: Id) -> Event {
  :purchase(LastingGrant { at: minute(at), id, product })
}

pub fn gift(at: Int, id: Id, product: Id) -> Event {
  :gift(LastingGrant { at: minute(at), id, product })
}

pub fn subscription(at: Int, id: Id, product: Id, until: Int) -> Event {
  :subscription(TimedGrant { at: minute(at), id, product, until: minute(until) })
}

pub fn free_weekend(at: Int, id: Id, product: Id, until: Int) -> Event {
  :free_weekend(TimedGrant { at: minute(at), id, product, until: minute(until) })
}

pub fn play(at: Int, title: Id, minutes: Count) -> Event {
  :play(Session { at: minute(at), title, minutes })
}

pub fn reversal(at: Int, id: Id) -> Event { :reversal(Reversal { at: minute(at), grant: id }) }

pub fn library_at(at: Int, history: [Event]) -> Library {
  replay(sample_catalog(), sample_limits, history, minute(at))
}
