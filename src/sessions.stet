// The play sessions that are under way. Those of one game and its add-ons are merged into one run,
// so that a minute that's reported twice is only played once.

// A game that's running, and when each of its running add-ons stops.
pub data Run { game: Text, until: Moment, add_ons: Map<Text, Moment> = Map() }

pub spec fn Run.is_current(self, now: Moment) -> Bool {
  now < @until and every _, end in @add_ons { now < end }
}

// `title` is the game itself, or one of its add-ons.
pub spec fn Run.is_running(self, title: Str, instant: Moment) -> Bool {
  if title == @game { instant < @until } else { @add_ons.get(title) is some(end) and instant < end }
}

pub spec fn is_whole_minute(instant: Moment) -> Bool { instant.micros() % 1m.micros() == 0 }

// Play is counted as the clock strikes each whole minute, from `start` up to but not including
// `end`. So a session of n minutes counts n, whenever it starts and however it's cut up.
pub fn minutes_between(start: Moment, end: Moment) -> Int {
  claim if start <= end { result >= 0 }
  claim every n: Int {
    if end.micros() - start.micros() == n * 1m.micros() { result == n }
  }

  end.micros().ceil_div(1m.micros()) - start.micros().ceil_div(1m.micros())
}

pub type Sessions { pub readonly runs: List<Run> }
  // No game is running twice.
  claim every i in 0..@runs.size, j in 0..i { @runs[i].game != @runs[j].game }
  // An add-on never runs for longer than its game.
  claim every run in @runs {
    every add_on, end in run.add_ons { add_on != run.game and end <= run.until }
  }

pub fn Sessions.new() -> Sessions { Sessions { runs: [] } }

pub spec fn Sessions.is_running(self, game: Str, title: Str, instant: Moment) -> Bool {
  any run in @runs { run.game == game and run.is_running(title, instant) }
}

// The minutes that have been reported, but are still to be played at `now`.
pub spec fn minutes_left(runs: [Run], now: Moment) -> Int {
  runs.sum(run => max(0, minutes_between(now, run.until)))
}

// While no run ends, each minute that passes uses up one minute of each run.
pub proof fn each_run_plays(runs: [Run], start: Moment, end: Moment) {
  require start <= end, every run in runs { end <= run.until }
  claim minutes_left(runs, start)
    == minutes_left(runs, end) + runs.size * minutes_between(start, end)

  if not runs.is_empty() { each_run_plays(runs[..runs.size - 1], start, end) }
}

// `title` is the game itself, or one of its add-ons.
pub fn Sessions.start(edit self, game: Str, title: Str, until: Moment) {
  claim every now: Moment {
    minutes_left(@runs, now) <= minutes_left(old @runs, now) + max(0, minutes_between(now, until))
  }

  // The title and its game run until then, and no other session is lengthened or cut short.
  claim every any_game: Text, any_title: Text, instant: Moment {
    @is_running(any_game, any_title, instant)
      == ((old self).is_running(any_game, any_title, instant)
        or (any_game == game and (any_title == game or any_title == title) and instant < until))
  }

  position = @runs.find_where(run => run.game == game) else @runs.size
  if position == @runs.size { @runs.push(Run { game, until }) }

  edit run = @runs[position]
  run.until = max(run.until, until)
  if title != game {
    edit end = run.add_ons.get_or_insert(title, until)
    end = max(end, until)
  }
}

pub fn Sessions.drop_finished(edit self, now: Moment) {
  claim minutes_left(@runs, now) == minutes_left(old @runs, now)
  claim every run in @runs { run.is_current(now) }
  claim every game: Text, title: Text, instant: Moment {
    if now <= instant {
      @is_running(game, title, instant) == (old self).is_running(game, title, instant)
    }
  }

  @runs.retain(run => now < run.until)
  for edit run in @runs { run.add_ons.retain((_, until) => now < until) }
}
