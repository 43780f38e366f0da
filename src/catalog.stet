// What the storefront offers. A title is something that launches: a game or an add-on. A product is
// something that can be granted: a title or a bundle of titles.
import json { Json }

pub type Id = Text where not it.is_empty(), "can't be empty"

pub data Game { id: Id }
pub data AddOn { id: Id, base: Id }
pub data Bundle { id: Id, titles: List<Id> }
pub type Product = game(Game) | add_on(AddOn) | bundle(Bundle)

pub Product is Json { tag = :member("type") }

fn Product.id(self) -> Str {
  match self {
    :game(game) => game.id
    :add_on(add_on) => add_on.id
    :bundle(bundle) => bundle.id
  }
}

pub type CatalogError =
  | listed_twice(product: Text)
  | base_is_not_a_game(add_on: Text, base: Text)
  | member_is_not_a_title(bundle: Text, member: Text)

pub CatalogError is Shown {
  fn text(self) -> Text {
    match self {
      :listed_twice(product) => "{product} is listed twice"
      :base_is_not_a_game(add_on, base) => "{add_on} needs {base}, which isn't a listed game"
      :member_is_not_a_title(bundle, member) =>
        "{bundle} holds {member}, which isn't a listed game or add-on"
    }
  }
}

pub type Catalog { products: Map<Text, Product> }

// The products may come in any order.
pub fn Catalog.new(products: [Product]) -> Catalog {
  var by_id = Map<Text, Product>()
  for product in products {
    if by_id.has(product.id()) { fail CatalogError.listed_twice(product.id()) }
    by_id[product.id()] = product
  }

  for product in products { check_links(product, by_id) }
  Catalog { products: by_id }
}

fn check_links(product: Product, by_id: Map<Text, Product>) {
  match product {
    :game(_) => {}
    :add_on(add_on) => if by_id.get(add_on.base) is not some(:game(_)) {
      fail CatalogError.base_is_not_a_game(add_on.id, add_on.base)
    }
    :bundle(bundle) => for member in bundle.titles {
      if by_id.get(member) is none | some(:bundle(_)) {
        fail CatalogError.member_is_not_a_title(bundle.id, member)
      }
    }
  }
}

pub fn Catalog.has_title(self, id: Str) -> Bool { @products.get(id) is some(:game(_) | :add_on(_)) }

// Returns none for anything but an add-on.
pub fn Catalog.base_of(self, title: Str) -> Str? {
  if @products.get(title) is some(:add_on(add_on)) { add_on.base } else { none }
}

// Returns the titles that a grant of this product gives, or none if it isn't listed.
pub fn Catalog.titles_in(self, product: Str) -> Set<Text>? {
  var titles = Set<Text>()
  match try @products.get(product) {
    :game(_) | :add_on(_) => titles.add(product)
    :bundle(bundle) => for title in bundle.titles { titles.add(title) }
  }

  titles
}
