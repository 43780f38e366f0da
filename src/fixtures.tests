// What the tests of several modules share.
import ./catalog { AddOn, Bundle, Catalog, Game, Id, Product }
import ./grants { Grant, Ground, Ledger }

pub fn game(id: Id) -> Product { :game(Game { id }) }
pub fn add_on(id: Id, base: Id) -> Product { :add_on(AddOn { id, base }) }
pub fn bundle(id: Id, titles: List<Id>) -> Product { :bundle(Bundle { id, titles }) }

pub fn sample_catalog() -> Catalog {
  Catalog.new([
    game("harbor"),
    add_on("storms", "harbor"),
    add_on("reefs", "harbor"),
    game("kiln"),
    bundle("both-games", ["harbor", "kiln"]),
    bundle("deluxe", ["harbor", "storms"]),
    bundle("sampler", ["kiln", "reefs"]),
  ])
}

// The tests' histories begin at minute 0.
pub fn minute(number: Int) -> Moment { Moment.epoch() + 1m * number }

// A grant that was made at minute 0.
pub fn grant(id: Str, ground: Ground, product: Str) -> Grant {
  titles = sample_catalog().titles_in(product) else panic("the sample catalog lists it")
  Grant { id, ground, product, titles, granted_at: minute(0) }
}

pub fn ledger_of(grants: [Grant]) -> Ledger {
  var ledger = Ledger.new()
  for granted in grants { ledger.add(granted) }
  ledger
}
