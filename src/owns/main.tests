// These tests run the real main on a simulated machine that holds the files in example/.
import json
import server/scenarios { CommandResult, run_command, write_file }

const storefront: Str = embed "../../example/storefront.json"
const history: Str = embed "../../example/history.jsonl"

fn with_tool(scene: fn()) {
  scenarios.run(main, autostart: false, files: [("store", storefront), ("log", history)], scene)
}

fn owns(command: Str, at: Str = "2027-01-08T12:00:00Z") -> CommandResult {
  run_command("--storefront store --history log --at {at} {command}")
}

fn printed(lines: Str) -> CommandResult { CommandResult { stdout: "{lines}\n" } }

fn refused(exit_code: u8, message: Str) -> CommandResult {
  CommandResult { exit_code, stderr: "owns: {message}\n" }
}

test "playable lists each title with its grounds" with scenarios {
  with_tool(() => {
    expect owns("playable") == printed("""
      TITLE          STATUS             GROUNDS
      harbor         playable           purchase order-1
      harbor-storms  playable           gift gift-1
      kiln           playable           purchase order-1, subscription pass-1 until 2027-02-06T00:00:00Z
      moth           not owned
      moth-lanterns  owned, needs moth  purchase order-2
      orbit          playable           subscription pass-1 until 2027-02-06T00:00:00Z
      """)
    expect owns("playable", at: "2027-01-03T00:00:00Z").stdout
      .contains("free weekend promo-1 until")
    expect owns("playable", at: "2026-12-31T00:00:00Z") == printed("Nothing has been granted.")
  })
}

test "refundable lists each purchase with its verdict" with scenarios {
  with_tool(() => {
    expect owns("refundable") == printed("""
      PURCHASE  PRODUCT        MINUTES     REFUNDABLE
      order-1   winter-bundle  45 of 120   yes, until 2027-01-15T10:00:00Z
      order-2   moth-lanterns  121 of 120  no, it has been played for too long
      order-3   moth           0 of 120    no, it has already been reversed
      """)
    expect owns("refundable", at: "2027-01-15T10:00:00Z").stdout
      .contains("45 of 120   no, its refund window")
    expect owns("refundable", at: "2026-12-31T00:00:00Z") == printed("Nothing has been bought.")
  })
}

test "what-if lists what a refund would stop" with scenarios {
  with_tool(() => {
    expect owns("what-if order-1") == printed("""
      order-1 can be refunded.
      TITLE          NOW       WITHOUT IT
      harbor         playable  not owned
      harbor-storms  playable  owned, needs harbor
      """)
    expect owns("what-if order-3") == printed("""
      order-3 can't be refunded: it has already been reversed.
      Without it, nothing would stop working.
      """)
    expect owns("what-if order-9") == refused(1, "no grant so far has the id order-9")
  })
}

test "the answer is for now, unless a time is given" with scenarios {
  with_tool(() => {
    gift = `{"type": "gift", "at": "WHEN", "id": "g", "product": "kiln"}`
    offset = each(-1h, 1h)
    write_file("log", gift.replace("WHEN", "{Clock.now() + offset}"))
    listing = run_command("playable --storefront store --history log").stdout
    expect listing.contains(if offset < 0s { "kiln" } else { "Nothing" })
  })
}

test "bad input is reported with the file's name" with scenarios {
  with_tool(() => {
    write_file("log", history.replace(`"grant": "order-3"`, `"grant": "order-9"`))
    expect owns("playable") == refused(1, "log: order-9 is reversed, but hadn't been granted")

    write_file("log", history.replace("45", "-45"))
    expect owns("playable") == refused(1, `log: line 2: "minutes": must be at least 0`)

    write_file("store", storefront.replace(`"id": "orbit"`, `"id": "kiln"`))
    expect owns("playable") == refused(1, "store: kiln is listed twice")
    expect run_command("--storefront gone --history log playable")
      == refused(2, "gone: no such file or folder")
    expect owns("playable", at: "tomorrow").exit_code == 2
  })
}

test "a history that makes no sense is told what's wrong" with scenarios {
  with_tool(() => {
    gift = `{"type": "gift", "at": "2027-01-01T00:00:00Z", "id": "g", "product": "kiln"}`
    write_file("log", "{gift}\n{gift}")
    expect owns("playable") == refused(1, "log: two grants have the id g")

    write_file("log", gift.replace("kiln", "moon"))
    expect owns("playable") == refused(1, "log: g grants moon, which isn't in the catalog")
    expect owns("playable", at: "2026-12-31T23:59:59Z") == printed("Nothing has been granted.")

    write_file(
      "log",
      `{"type": "play", "at": "2027-01-01T00:00:00Z", "title": "moon", "minutes": 1}`,
    )
    expect owns("playable")
      == refused(1, "log: moon is played, but isn't a game or an add-on in the catalog")
  })
}

test "a gift can't be refunded, but still has a preview" with scenarios {
  with_tool(() => {
    expect owns("what-if gift-1") == printed("""
      gift-1 can't be refunded: it isn't a purchase.
      TITLE          NOW       WITHOUT IT
      harbor-storms  playable  not owned
      """)
  })
}

test "no report lets an id start a line of its own, or control the terminal" with scenarios {
  with_tool(() => {
    id = "order" + each("\n", "\r", "\u{1b}", "\u{202e}") + "1"
    write_file("log", history.replace(each(`"order-1"`, `"order-2"`), json.quote(id)))
    command = each("playable", "refundable", "what-if '{id}'")
    expect owns(command).stdout.contains("order\u{fffd}1")
  })
}

test "a deadline after the year 9999 is printed as the end of that year" with scenarios {
  with_tool(() => {
    write_file("store", storefront.replace("14", "{each(3_000_000, Int.max_value())}"))
    expect owns("refundable").stdout.contains("yes, until 9999-12-31T23:59:59.999999999Z\n")
  })
}

// Changes one byte of the history, or cuts it off there.
test "a damaged history is answered or refused" (position: u16, new_byte: u8?) {
  var damaged = copy history.bytes
  index = Int(position) % damaged.size
  if new_byte is some(byte) { damaged[index] = byte } else { damaged.truncate(index) }

  shop = parse_storefront(storefront)
  at = Moment.from_seconds(1_800_000_000)
  events = parse_history(damaged.utf8_lossy()) catch _ { return }
  library = replay(shop.catalog, shop.limits, events, at) catch _ { return }
  expect report.playable(library).ends_with("\n")
  expect report.refundable(library).ends_with("\n")
}
