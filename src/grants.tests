import ./fixtures { grant, ledger_of, minute }

test "a game is owned until the last of its grants goes" {
  var ledger = ledger_of([
    grant("order", :purchase, "both-games"),
    grant("present", :gift, "harbor"),
    grant("pass", :subscription(minute(100)), "harbor"),
  ])
  expect ledger.surviving("harbor", minute(0)) == [0, 1, 2]

  ledger.mark_reversed(0)
  expect ledger.surviving("harbor", minute(0)) == [1, 2]
  expect not ledger.owns("kiln", minute(0))

  ledger.mark_reversed(1)
  expect ledger.owns("harbor", minute(99))
  expect not ledger.owns("harbor", minute(100))
}

test "a grant that runs out survives up to its end, but not at it" {
  timed = grant("g", each(Ground.subscription(minute(5)), Ground.free_weekend(minute(5))), "kiln")
  expect timed.survives(minute(5) - 1us)
  expect not timed.survives(minute(5))
}

test "a reversed grant is still on record" {
  var ledger = ledger_of([grant("a", :purchase, "kiln"), grant("b", :gift, "deluxe")])
  ledger.mark_reversed(1)
  expect ledger.position_of("b") == 1
  expect ledger.position_of("c") is none
  expect ledger.titles() == ["harbor", "kiln", "storms"]
}
