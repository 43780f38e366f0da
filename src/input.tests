import ./fixtures { free_weekend, gift, play, purchase, reversal, subscription }

test "a storefront has limits and a catalog" {
  text = `{"refund_limits": {"days": 14, "minutes": 120}, "catalog": [{"type": "game", "id": "a"}]}`
  storefront = parse_storefront(text)
  expect storefront.limits == Limits { days: 14, minutes: 120 }
  expect storefront.catalog.has_title("a")
  expect parse_storefront(text.replace("14", "-1")) fails json.Error {
    path: "refund_limits.days",
    ..,
  }
}

test "a storefront can't have a field that the format doesn't" {
  text = `{"refund_limits": {"days": 14, "minutes": 120}, "catalog": [{"type": "game", "id": "a"}]}`
  field = each(`"catalog"`, `"minutes"`, `"id"`)
  expect parse_storefront(text.replace(field, `"base": "a", ` + field)) fails json.Error { .. }
}

const sample_lines: List<Text> = [
  `{"type": "purchase", "at": "1970-01-01T00:01:00Z", "id": "p", "product": "a"}`,
  `{"type": "gift", "at": "1970-01-01T01:02:00+01:00", "id": "g", "product": "a"}`,
  `{"type": "subscription", "at": "1970-01-01T00:03:00Z", "id": "s", "product": "a", `
    + `"until": "1970-01-01T00:09:00Z"}`,
  `{"type": "free_weekend", "at": "1970-01-01T00:04:00Z", "id": "f", "product": "a", `
    + `"until": "1970-01-01T00:08:00Z"}`,
  "",
  `{"at": "1970-01-01T00:05:00Z", "type": "play", "title": "a", "minutes": 30}`,
  `{"type": "reversal", "at": "1970-01-01T00:06:00Z", "grant": "p"}`,
]

test "each kind of event is read" {
  expect parse_history(sample_lines.join(each("\n", "\r\n"))) == [
    purchase(1, "p", "a"),
    gift(2, "g", "a"),
    subscription(3, "s", "a", until: 9),
    free_weekend(4, "f", "a", until: 8),
    play(5, "a", minutes: 30),
    reversal(6, "p"),
  ]
}

test "a bad event is refused by its line number" {
  text = sample_lines.join("\n")
  expect parse_history(text.replace(`"g"`, `""`)) fails BadLine { number: 2, .. }
  expect parse_history(text.replace("00:09", "00:02")) fails BadLine { number: 3, .. }
  expect parse_history(text.replace("free_weekend", "gift")) fails BadLine { number: 4, .. }
  expect parse_history(text.replace("30", "-30")) fails BadLine { number: 6, .. }
  expect parse_history(text.trim_suffix("}")) fails BadLine { number: 7, .. }
}
