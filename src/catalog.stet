// What the storefront offers. A title is something that launches: a game or an add-on. A product is
// something that can be granted: a title or a bundle of titles.
import json { Json }

pub type Id = Text where not it.is_empty(), "can't be empty"

pub data Game { id: Id }
pub data AddOn { id: Id, base: Id }
pub data Bundle { id: Id, titles: List<Id> }
pub type Product = game(Game) | add_on(AddOn) | bundle(Bundle)

pub Product is Json { tag = :member("type") }

fn Product.id(self) -> Str {
  match self {
    :game(game) => game.id
    :add_on(add_on) => add_on.id
    :bundle(bundle) => bundle.id
  }
}

spec fn Product.includes(self, title: Str) -> Bool {
  match self {
    :game(game) => game.id == title
    :add_on(add_on) => add_on.id == title
    :bundle(bundle) => any member in bundle.titles { member == title }
  }
}

fn Product.titles(self) -> Frozen<Set<Text>> {
  claim every title: Text { result.value.has(title) == @includes(title) }

  var titles = Set<Text>()
  match self {
    :game(_) | :add_on(_) => titles.add(@id())
    :bundle(bundle) => for title in bundle.titles { titles.add(title) }
  }

  Frozen.of(titles)
}

pub type CatalogError =
  | listed_twice(product: Text)
  | base_is_not_a_game(add_on: Text, base: Text)
  | member_is_not_a_title(bundle: Text, member: Text)

pub CatalogError is Shown {
  fn text(self) -> Text {
    match self {
      :listed_twice(product) => "{product} is listed twice"
      :base_is_not_a_game(add_on, base) => "{add_on} needs {base}, which isn't a listed game"
      :member_is_not_a_title(bundle, member) =>
        "{bundle} holds {member}, which isn't a listed game or add-on"
    }
  }
}

pub type Catalog {
  products: Map<Text, Product>,
  bundle_titles: Map<Text, Frozen<Set<Text>>>,  // shared by all of a bundle's grants
  add_ons: Map<Text, List<Text>>,               // by base game
}
  claim has_every_add_on(@add_ons, @products)
  claim are_titles_of(@bundle_titles, @products)
  claim every id, product in @products { product.id() == id }
  // An add-on's base is a game, so it never needs a base of its own.
  claim every _, product in @products {
    if product is :add_on(add_on) { @products.get(add_on.base) is some(:game(_)) }
  }

// The products may come in any order.
pub fn Catalog.new(products: [Product]) -> Catalog fails CatalogError {
  claim succeeds == is_consistent(products)

  // Every lookup answers as the storefront's list does.
  claim if succeeds {
    every id: Text {
      result.has_product(id) == (any product in products { product.id() == id })
        and result.has_title(id) == lists_title(products, id)
    }
  }

  claim if succeeds {
    every title: Text, base: Text {
      (result.base_of(title) == base) == any product in products {
        product is :add_on(add_on) and add_on.id == title and add_on.base == base
      }
    }
  }

  claim if succeeds {
    every id: Text, title: Text {
      result.includes(id, title)
        == any product in products { product.id() == id and product.includes(title) }
    }
  }

  // Whoever buys a bundle gets each title in it. This doesn't rest on `Product.id`, as those do.
  claim every product in products {
    if succeeds and product is :bundle(bundle) {
      result.has_product(bundle.id)
        and every title in bundle.titles { result.includes(bundle.id, title) }
    }
  }

  var by_id = Map<Text, Product>()
  for done, product in products {
    invariant every i in 0..done, j in 0..i { products[j].id() != products[i].id() }
    invariant every position in 0..done { by_id.get(products[position].id()) == products[position] }

    invariant every id, listed in by_id {
      listed.id() == id and any position in 0..done { products[position] == listed }
    }

    if by_id.has(product.id()) { fail CatalogError.listed_twice(product.id()) }
    by_id[product.id()] = product
  }

  for product in products { check_links(product, by_id) }
  Catalog {
    bundle_titles: titles_by_bundle(by_id),
    add_ons: add_ons_by_base(by_id),
    products: by_id,
  }
}

fn titles_by_bundle(products: Map<Text, Product>) -> Map<Text, Frozen<Set<Text>>> {
  claim are_titles_of(result, products)

  var titles = Map<Text, Frozen<Set<Text>>>()
  for id, product in products {
    if product is :bundle(_) { titles[id] = product.titles() }
  }

  titles
}

spec fn are_titles_of(titles: Map<Text, Frozen<Set<Text>>>, products: Map<Text, Product>) -> Bool {
  every id, given in titles {
    products.get(id) is some(product)
      and every title: Text { given.value.has(title) == product.includes(title) }
  }
}

fn add_ons_by_base(products: Map<Text, Product>) -> Map<Text, List<Text>> {
  claim has_every_add_on(result, products)

  var add_ons = Map<Text, List<Text>>()
  for id, product in products {
    if product is :add_on(add_on) { add_ons.get_or_insert(add_on.base, []).push(id) }
  }

  add_ons
}

spec fn has_every_add_on(add_ons: Map<Text, List<Text>>, products: Map<Text, Product>) -> Bool {
  every id, product in products {
    if product is :add_on(add_on) { add_ons.get(add_on.base) is some(ids) and ids.has(id) }
  }
}

spec fn is_consistent(products: [Product]) -> Bool {
  every position, product in products {
    (every earlier in 0..position { products[earlier].id() != product.id() }) and match product {
      :game(_) => true
      :add_on(add_on) => any base in products { base is :game(game) and game.id == add_on.base }
      :bundle(bundle) => every member in bundle.titles { lists_title(products, member) }
    }
  }
}

spec fn lists_title(products: [Product], id: Str) -> Bool {
  any product in products { product.id() == id and product is not :bundle(_) }
}

fn check_links(product: Product, by_id: Map<Text, Product>) {
  match product {
    :game(_) => {}
    :add_on(add_on) => if by_id.get(add_on.base) is not some(:game(_)) {
      fail CatalogError.base_is_not_a_game(add_on.id, add_on.base)
    }
    :bundle(bundle) => for member in bundle.titles {
      if by_id.get(member) is none | some(:bundle(_)) {
        fail CatalogError.member_is_not_a_title(bundle.id, member)
      }
    }
  }
}

pub spec fn Catalog.ids(self) -> [Text] {
  claim every i in 0..result.size, j in 0..i { result[i] != result[j] }
  claim every id: Text { result.has(id) == @has_product(id) }

  @products.keys()
}

pub spec fn Catalog.has_product(self, id: Str) -> Bool { @products.has(id) }

// Whether a grant of this product gives this title.
pub spec fn Catalog.includes(self, product: Str, title: Str) -> Bool {
  @products.get(product) is some(listed) and listed.includes(title)
}

pub fn Catalog.has_title(self, id: Str) -> Bool { @products.get(id) is some(:game(_) | :add_on(_)) }

// Returns none for anything but an add-on.
pub fn Catalog.base_of(self, title: Str) -> Str? {
  if @products.get(title) is some(:add_on(add_on)) { add_on.base } else { none }
}

// These titles and the add-ons that need them, once each and in the order of their ids.
internal fn Catalog.with_add_ons(self, titles: Set<Text>) -> List<Text> {
  claim every title: Text {
    if titles.has(title) or (@base_of(title) is some(base) and titles.has(base)) {
      result.has(title)
    }
  }

  claim every i in 0..result.size, j in 0..i { result[j] < result[i] }

  var found = copy titles
  for title in titles {
    invariant every kept in titles { found.has(kept) }
    invariant every add_on: Text {
      if @base_of(add_on) is some(base) and titles.has(base) {
        _rest.has(base) or found.has(add_on)
      }
    }

    if @add_ons.get(title) is some(ids) { found.extend(ids) }
  }

  found.keys().sorted()
}

// Returns the titles that a grant of this product gives, or none if it isn't listed.
pub fn Catalog.titles_in(self, product: Str) -> Frozen<Set<Text>>? {
  claim (result is not none) == @has_product(product)
  claim if result is some(given) {
    every title: Text { given.value.has(title) == @includes(product, title) }
  }

  if @bundle_titles.get(product) is some(titles) { return titles }
  @products.get(product)?.titles()
}
