import ./fixtures { minute }

test "a minute is counted when the clock strikes it" {
  expect minutes_between(minute(0), minute(0)) == 0
  expect minutes_between(minute(0), minute(0) + 1s) == 1
  expect minutes_between(minute(0) + 1s, minute(1)) == 0
  expect minutes_between(minute(-2) + 30s, minute(3) + 30s) == 5
}

test "sessions of a game and its add-ons make one run, which lasts until the last of them ends" {
  var sessions = Sessions.new()
  sessions.start("harbor", "storms", minute(20))
  sessions.start("harbor", "harbor", minute(30))
  sessions.start("harbor", "storms", minute(10))
  sessions.start("kiln", "kiln", minute(20))
  expect sessions.runs == [
    Run { game: "harbor", until: minute(30), add_ons: Map.of_pairs([("storms", minute(20))]) },
    Run { game: "kiln", until: minute(20) },
  ]

  sessions.drop_finished(minute(20))
  expect sessions.runs == [Run { game: "harbor", until: minute(30) }]
}
