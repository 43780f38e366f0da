import tasks
import ./catalog { Id, Product }
import ./fixtures {
  add_on, bundle, free_weekend, game, gift, library_at, minute, play, purchase, reversal,
  sample_limits, subscription,
}

test "a gift keeps a game playable after its bundle is reversed" {
  library = library_at(9, [
    purchase(0, "order", "both-games"),
    gift(1, "present", "harbor"),
    reversal(2, "order"),
  ])
  expect library.access("harbor") == :playable
  expect library.access("kiln") == :not_owned
}

test "an add-on stays owned without its base game, and works again when that's back" {
  history = [
    free_weekend(0, "weekend", "harbor", until: 10),
    purchase(1, "order", "storms"),
    subscription(20, "pass", "both-games", until: 30),
  ]
  expect library_at(each(1, 9, 20, 29), history).access("storms") == :playable
  expect library_at(each(10, 19, 30), history).access("storms") == :base_missing
  expect library_at(0, history).access("storms") == :not_owned
}

test "a history may be empty, or in any order" {
  expect library_at(0, []).access("kiln") == :not_owned
  history = [reversal(each(3, 4), "order"), purchase(3, "order", "kiln")]
  expect library_at(4, history).access("kiln") == :not_owned
}

test "reversing a payment twice doesn't touch a later purchase of the same game" {
  library = library_at(9, [
    purchase(0, "first", "kiln"),
    reversal(1, "first"),
    purchase(2, "second", "kiln"),
    reversal(3, "first"),
  ])
  expect library.access("kiln") == :playable
}

test "an event that makes no sense is refused" {
  var library = library_at(5, [purchase(0, "order", "kiln")])
  expect library.record(gift(6, "order", "harbor")) fails :granted_twice("order")
  expect library.record(gift(6, "present", "moon")) fails :unknown_product("present", "moon")
  expect library.record(reversal(6, "other")) fails :reversal_without_grant("other")
  expect library.record(reversal(4, "order")) fails :out_of_order(_)
  expect library.now == minute(5)
  expect library_at(9, [
    purchase(2, "order", "kiln"),
    reversal(1, "order"),
  ]) fails HistoryError.reversal_without_grant("order")
}

test "nobody is refunded twice, and buying again opens a new window" {
  history = [purchase(0, "first", "kiln"), reversal(5, "first"), purchase(1000, "second", "kiln")]
  expect library_at(4, history).refund_refusal("first") is none
  expect library_at(5, history).refund_refusal("first") == :already_reversed
  expect library_at(5, history).refund_refusal("second") fails UnknownGrant { id: "second" }
  expect library_at(2439, history).refund_refusal("second") is none
  expect library_at(2440, history).refund_refusal("second") == :too_late
}

test "a chargeback takes effect even when it's too late for a refund" {
  library = library_at(9000, [purchase(0, "order", "kiln"), reversal(9000, "order")])
  expect library.access("kiln") == :not_owned
}

// The minutes that have counted against each grant, oldest first.
fn counted_at(at: Int, history: [Event]) -> List<Int> {
  library_at(at, history).ledger.grants.map(grant => grant.minutes_counted)
}

test "a game that's bought twice uses one allowance, and its minutes stay there after a refund" {
  history = [
    purchase(0, "single", "harbor"),
    purchase(0, "bundle", "both-games"),
    play(10, "harbor", minutes: 200),
    reversal(160, "single"),
  ]
  expect counted_at(40, history) == [30, 0]
  expect counted_at(999, history) == [150, 50]
  expect library_at(130, history).refund_refusal("single") is none
  expect library_at(131, history).refund_refusal("single") == :played_too_long
  expect library_at(999, history).refund_refusal("bundle") is none
}

test "a session begins to count when the free weekend ends" {
  expect counted_at(999, [
    free_weekend(0, "weekend", "kiln", until: 300),
    play(0, "kiln", minutes: 345),
    purchase(100, "order", "kiln"),
  ]) == [0, 45]
}

test "play with no grant doesn't count against a later purchase" {
  expect counted_at(999, [play(0, "kiln", minutes: 200), purchase(190, "order", "kiln")]) == [10]
}

test "an add-on can't hide play from its base game's allowance" {
  orders: List<Event> = [purchase(0, "add-on", "storms"), purchase(100, "game", "harbor")]
  expect counted_at(999, orders + [play(100, "storms", minutes: 600)]) == [121, 479]

  // The add-on's window closes at minute 1440.
  expect counted_at(1500, orders + [play(1430, "storms", minutes: 60)]) == [10, 50]
}

test "a bought add-on pays even while a gift covers its game" {
  expect counted_at(99, [
    gift(0, "present", "harbor"),
    purchase(0, "add-on", "storms"),
    play(0, "storms", minutes: 50),
  ]) == [0, 50]
}

test "each bought add-on has an allowance of its own, on top of its game's" {
  library = library_at(999, [
    purchase(0, "game", "harbor"),
    purchase(0, "first", "storms"),
    purchase(0, "second", "reefs"),
    play(0, "storms", minutes: 120),
    play(120, "reefs", minutes: 120),
    play(240, "harbor", minutes: 120),
  ])
  expect library.refund_refusal(each("game", "first", "second")) is none
}

test "an add-on's purchase takes over when its free weekend ends" {
  expect counted_at(99, [
    purchase(0, "game", "harbor"),
    purchase(0, "add-on", "storms"),
    free_weekend(0, "weekend", "storms", until: 30),
    play(0, "storms", minutes: 50),
  ]) == [30, 20, 0]
}

test "two games at once use up their bundle's allowance in half the time" {
  expect counted_at(999, [
    purchase(0, "game", "harbor"),
    purchase(0, "bundle", "sampler"),
    play(0, "kiln", minutes: 200),
    play(0, "reefs", minutes: 200),
  ]) == [200 - 61, 200 + 61]
}

test "overlapping sessions count once for each game" {
  history: List<Event> = [purchase(0, "order", "both-games"), play(0, "harbor", minutes: 30)]
  expect counted_at(99, history + [play(20, each("harbor", "storms"), minutes: 30)]) == [50]
  expect counted_at(99, history + [play(20, "kiln", minutes: 30)]) == [60]
}

test "a session may be empty, or run for thousands of years" {
  order = purchase(0, "order", "kiln")
  expect counted_at(9, [order, play(0, "kiln", minutes: 0)]) == [0]
  expect counted_at(4_000_000_000, [order, play(0, "kiln", Int.max_value())]) == [4_000_000_000]

  // No time is left after the last Moment, so a session that starts there is empty too.
  expect counted_at(Int.max_value(), [order, play(Int.max_value(), "kiln", minutes: 3)]) == [0]
}

test "only a title can be played" {
  expect library_at(9, [play(0, each("deluxe", "moon"), minutes: 1)]) fails :unknown_title(_)
}

test "a preview names what the refund takes, and the add-ons that it strands" {
  library = library_at(9, [
    purchase(0, "bundle", "both-games"),
    gift(1, "present", "kiln"),
    purchase(2, "extra", "storms"),
  ])
  expect library.losses_without("bundle") == [
    Loss { title: "harbor", was: :playable, becomes: :not_owned },
    Loss { title: "storms", was: :playable, becomes: :base_missing },
  ]
  expect library.losses_without("present") == []
  expect library.losses_without("other") fails UnknownGrant { id: "other" }
}

test "a preview names an add-on that's lost while it's already stranded" {
  expect library_at(9, [purchase(0, "extra", "storms")]).losses_without("extra")
    == [Loss { title: "storms", was: :base_missing, becomes: :not_owned }]
}

test "a preview doesn't look past the end of a free weekend" {
  var library =
    library_at(9, [purchase(0, "order", "kiln"), free_weekend(0, "weekend", "kiln", until: 10)])
  expect library.losses_without("order") == []
  library.record(reversal(9, "order"))
  library.advance(minute(10))
  expect library.access("kiln") == :not_owned
}

test "play under a gift stays uncounted when the gift is reversed" {
  expect counted_at(999, [
    purchase(0, "order", "kiln"),
    gift(0, "present", "kiln"),
    play(0, "kiln", minutes: 900),
    reversal(900, "present"),
  ]) == [0, 0]
}

test "a session that's reported late needs a replay" {
  (order, session) = (purchase(0, "order", "kiln"), play(10, "kiln", minutes: 30))
  var library = library_at(40, [order])
  expect library.record(session) fails :out_of_order(_)
  expect counted_at(40, [order, session]) == [30]
}

// Replays a history of grants of "pass", which has 5,000 games, and lists the first game's grounds.
fn grounds_within_32_mb(history: [Event], at: Int) -> List<Text> {
  titles: List<Id> = List.filled_by(5000, number => "game-{number}")
  large = Catalog.new(titles.map(game) + [bundle("pass", titles)])
  tasks.isolated(limits: tasks.Limits { memory: 32 << 20 }, () => {
    replay(large, sample_limits, history, minute(at)).grants_for("game-0").map(grant => grant.id)
  })
}

test "20 years of a large monthly subscription take little memory" {
  history = List.filled_by(240, at => subscription(at, "pass-{at}", "pass", until: at + 1))
  expect grounds_within_32_mb(history, 239) == ["pass-239"]
}

test "no kind of grant keeps a copy of its bundle once it's gone" {
  kind = each(0..4)
  var history = List<Event>()
  for at in 0..240 {
    id: Id = "pass-{at}"
    kinds = [
      purchase(at, id, "pass"),
      gift(at, id, "pass"),
      subscription(at, id, "pass", until: 999),
      free_weekend(at, id, "pass", until: 999),
    ]
    history.extend([kinds[kind], reversal(at + 2, id)])
  }

  expect grounds_within_32_mb(history, 239) == ["pass-238", "pass-239"]
}

// This runs out of time if a preview so much as looks at every title.
test "every purchase in a collector's library can be previewed" {
  var products = List<Product>(), history = List<Event>()
  for number in 0..20_000 {
    products.extend([game("game-{number}"), add_on("extra-{number}", "game-{number}")])
    history.push(purchase(0, "game-order-{number}", "game-{number}"))
    history.push(purchase(0, "extra-order-{number}", "extra-{number}"))
  }

  library = replay(Catalog.new(products), sample_limits, history, minute(0))
  for number in 0..20_000 {
    expect library.losses_without("game-order-{number}").map(loss => loss.title)
      == ["extra-{number}", "game-{number}"]
    expect library.losses_without("extra-order-{number}").map(loss => loss.title)
      == ["extra-{number}"]
  }
}
