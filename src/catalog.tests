import ./fixtures { add_on, bundle, game, sample_catalog }

test "a title gives itself, and a bundle gives its titles" {
  catalog = sample_catalog()
  expect catalog.titles_in("storms")?.value.keys() == ["storms"]
  expect catalog.titles_in("deluxe")?.value.keys() == ["harbor", "storms"]
  expect catalog.titles_in("nothing") is none
  expect catalog.has_title(each("harbor", "storms"))
  expect not catalog.has_title(each("deluxe", "nothing"))
}

test "only an add-on has a base game" {
  catalog = sample_catalog()
  expect catalog.base_of("storms") == "harbor"
  expect catalog.base_of(each("harbor", "deluxe", "nothing")) is none
}

test "a product may come before those that it names, and may name one twice" {
  catalog = Catalog.new([bundle("all", ["b", "a", "b"]), add_on("b", "a"), game("a")])
  expect catalog.titles_in("all")?.value.keys() == ["b", "a"]
}

test "two products can't share an id" {
  expect Catalog.new([game("a"), bundle("a", [])]) fails :listed_twice("a")
}

test "an add-on's base has to be a game" {
  base: Id = each("missing", "self", "other", "pack")
  expect Catalog.new([
    game("a"),
    add_on("other", "a"),
    bundle("pack", ["a"]),
    add_on("self", base),
  ]) fails :base_is_not_a_game("self", _)
}

test "a bundle holds only titles" {
  expect Catalog.new([bundle("pack", ["missing"])]) fails :member_is_not_a_title("pack", "missing")
  expect Catalog.new([bundle("pack", ["pack"])]) fails :member_is_not_a_title("pack", "pack")
}

test "a broken link is reported by name" {
  expect "{CatalogError.base_is_not_a_game("a", "b")}" == "a needs b, which isn't a listed game"
  expect "{CatalogError.member_is_not_a_title("a", "b")}"
    == "a holds b, which isn't a listed game or add-on"
}
