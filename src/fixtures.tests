// What the tests of several modules share.
import ./catalog { AddOn, Bundle, Catalog, Game, Id, Product }

pub fn game(id: Id) -> Product { :game(Game { id }) }
pub fn add_on(id: Id, base: Id) -> Product { :add_on(AddOn { id, base }) }
pub fn bundle(id: Id, titles: List<Id>) -> Product { :bundle(Bundle { id, titles }) }

pub fn sample_catalog() -> Catalog {
  Catalog.new([
    game("harbor"),
    add_on("storms", "harbor"),
    add_on("reefs", "harbor"),
    game("kiln"),
    bundle("both-games", ["harbor", "kiln"]),
    bundle("deluxe", ["harbor", "storms"]),
    bundle("sampler", ["kiln", "reefs"]),
  ])
}
