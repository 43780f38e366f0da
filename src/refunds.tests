import ./fixtures { grant, minute }
import ./grants { Ground }

const usual = Limits { days: 14, minutes: 120 }

test "the window closes at the deadline" {
  order = grant("order", :purchase, "kiln")
  expect usual.deadline(order) == minute(14 * 24 * 60)
  expect usual.refusal(order, usual.deadline(order) - 1us) is none
  expect usual.refusal(order, usual.deadline(order)) == :too_late
}

test "the whole allowance may be played, but no more" {
  order = grant("order", :purchase, "kiln")
  expect usual.refusal(Grant { ..order, minutes_counted: 120 }, minute(500)) is none
  expect usual.refusal(Grant { ..order, minutes_counted: 121 }, minute(500)) == :played_too_long
}

test "only a purchase can be refunded" {
  ground = each(Ground.gift, Ground.subscription(minute(9)), Ground.free_weekend(minute(9)))
  expect usual.refusal(grant("g", ground, "kiln"), minute(0)) == :not_a_purchase
}

test "limits may be zero or huge" {
  order = grant("order", :purchase, "kiln")
  expect Limits { days: 0, minutes: 9 }.refusal(order, minute(0)) == :too_late
  expect Limits { days: Int.max_value(), minutes: 0 }.refusal(order, minute(4_000_000_000)) is none
}
