import ./fixtures { free_weekend, gift, library_at, minute, purchase, reversal, subscription }

test "a gift keeps a game playable after its bundle is reversed" {
  library = library_at(9, [
    purchase(0, "order", "both-games"),
    gift(1, "present", "harbor"),
    reversal(2, "order"),
  ])
  expect library.access("harbor") == :playable
  expect library.access("kiln") == :not_owned
}

test "an add-on stays owned without its base game, and works again when that's back" {
  history = [
    free_weekend(0, "weekend", "harbor", until: 10),
    purchase(1, "order", "storms"),
    subscription(20, "pass", "both-games", until: 30),
  ]
  expect library_at(each(1, 9, 20, 29), history).access("storms") == :playable
  expect library_at(each(10, 19, 30), history).access("storms") == :base_missing
  expect library_at(0, history).access("storms") == :not_owned
}

test "a history may be empty, or in any order" {
  expect library_at(0, []).access("kiln") == :not_owned
  history = [reversal(each(3, 4), "order"), purchase(3, "order", "kiln")]
  expect library_at(4, history).access("kiln") == :not_owned
}

test "reversing a payment twice doesn't touch a later purchase of the same game" {
  library = library_at(9, [
    purchase(0, "first", "kiln"),
    reversal(1, "first"),
    purchase(2, "second", "kiln"),
    reversal(3, "first"),
  ])
  expect library.access("kiln") == :playable
}

test "an event that makes no sense is refused" {
  var library = library_at(5, [purchase(0, "order", "kiln")])
  expect library.record(gift(6, "order", "harbor")) fails :granted_twice("order")
  expect library.record(gift(6, "present", "moon")) fails :unknown_product("present", "moon")
  expect library.record(reversal(6, "other")) fails :reversal_without_grant("other")
  expect library.record(reversal(4, "order")) fails :out_of_order(_)
  expect library.now == minute(5)
  expect library_at(9, [
    purchase(2, "order", "kiln"),
    reversal(1, "order"),
  ]) fails HistoryError.reversal_without_grant("order")
}

test "nobody is refunded twice, and buying again opens a new window" {
  history = [purchase(0, "first", "kiln"), reversal(5, "first"), purchase(1000, "second", "kiln")]
  expect library_at(4, history).refund_refusal("first") is none
  expect library_at(5, history).refund_refusal("first") == :already_reversed
  expect library_at(5, history).refund_refusal("second") fails UnknownGrant { id: "second" }
  expect library_at(2439, history).refund_refusal("second") is none
  expect library_at(2440, history).refund_refusal("second") == :too_late
}

test "a chargeback takes effect even when it's too late for a refund" {
  library = library_at(9000, [purchase(0, "order", "kiln"), reversal(9000, "order")])
  expect library.access("kiln") == :not_owned
}
