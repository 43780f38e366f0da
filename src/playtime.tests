import ./fixtures { grant, ledger_of, minute, sample_limits }
import ./grants { Grant, Ground }

// The id of the grant that pays for playing harbor at minute 10.
fn payer_among(grants: [Grant], add_ons: [Text] = []) -> Text? {
  grants[try payer("harbor", add_ons, ledger_of(grants), sample_limits, minute(10))].id
}

fn bought(product: Str) -> Grant { grant(product, :purchase, product) }

test "the oldest purchase that stands pays" {
  expect payer_among([bought("kiln"), bought("harbor"), bought("deluxe")]) == "harbor"
  expect payer_among([Grant { ..bought("harbor"), is_reversed: true }, bought("deluxe")])
    == "deluxe"
}

test "no purchase pays while another kind of grant covers the game" {
  ground = each(Ground.gift, Ground.subscription(minute(11)), Ground.free_weekend(minute(11)))
  expect payer_among([bought("harbor"), grant("other", ground, "harbor")]) is none
  expect payer_among([bought("harbor"), grant("over", :free_weekend(minute(10)), "harbor")])
    == "harbor"
}

test "of the add-ons that are running, the one that was bought first pays" {
  grants = [bought("harbor"), bought("reefs"), bought("storms")]
  expect payer_among(grants) == "harbor"
  expect payer_among(grants, ["storms"]) == "storms"
  expect payer_among(grants, ["storms", "reefs"]) == "reefs"
}

test "the game pays for an add-on that can't be refunded" {
  storms =
    each(Grant { ..bought("storms"), minutes_counted: 121 }, grant("present", :gift, "storms"))
  expect payer_among([bought("harbor"), storms], ["storms"]) == "harbor"
}

test "nothing pays for an add-on whose game is gone" {
  expect payer_among([bought("storms")], ["storms"]) is none
}
