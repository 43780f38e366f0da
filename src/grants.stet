// Every separate ground on which the player holds a title. Grants are never merged or removed, so
// losing one leaves the others as they were.

pub type Count = Int where it >= 0
pub type Ground = purchase | gift | subscription(until: Moment) | free_weekend(until: Moment)

// Returns none for a ground that doesn't run out.
pub fn Ground.end(self) -> Moment? {
  match self {
    :purchase | :gift => none
    :subscription(until) | :free_weekend(until) => until
  }
}

pub data Grant {
  id: Text,
  ground: Ground,
  product: Text,
  titles: Frozen<Set<Text>>,
  granted_at: Moment,
  is_reversed: Bool = false,
  minutes_counted: Count = 0,  // against its refund allowance
}

// `now` is no earlier than the grant, since grants are only added once they've happened.
pub fn Grant.survives(self, now: Moment) -> Bool {
  claim if @is_reversed { not result }
  claim if not @is_reversed {
    match @ground {
      :purchase | :gift => result
      :subscription(until) | :free_weekend(until) => result == (now < until)
    }
  }

  has_ended = @ground.end() is some(end) and end <= now
  not @is_reversed and not has_ended
}

pub spec fn Grant.is_standing_purchase(self) -> Bool { @ground is :purchase and not @is_reversed }

pub spec fn has_same_terms(a: Grant, b: Grant) -> Bool {
  identical(a, Grant { ..b, is_reversed: a.is_reversed, minutes_counted: a.minutes_counted })
}

pub spec fn match_but_for_minutes(a: [Grant], b: [Grant]) -> Bool {
  a.size == b.size and every position, grant in a {
    has_same_terms(grant, b[position]) and grant.is_reversed == b[position].is_reversed
  }
}

// A grant's position in `grants` never changes, and older grants come first.
pub type Ledger {
  pub readonly grants: List<Grant> = [],
  by_id: Map<Text, Size> = Map(),
  by_title: Map<Text, List<Size>> = Map(),
}
  // `by_id` holds all the grants, and nothing else.
  claim every id, position in @by_id { position < @grants.size and @grants[position].id == id }
  claim every position, grant in @grants { @by_id.get(grant.id) == position }
  // A title lists its own grants, but may leave out those that were gone when another was made.
  claim every title: Text, position: Size {
    if is_listed(@by_title, title, position) {
      position < @grants.size and @grants[position].titles.value.has(title)
    }
  }
  claim every position, grant in @grants, title in grant.titles.value {
    @by_title.has(title)
      and (is_listed(@by_title, title, position)
        or any other in @grants { not grant.survives(other.granted_at) })
  }
  claim every _, positions in @by_title { not positions.is_empty() and is_rising(positions) }

spec fn is_rising(positions: [Size]) -> Bool {
  every i in 0..positions.size, j in 0..i { positions[j] < positions[i] }
}

spec fn is_listed(by_title: Map<Text, List<Size>>, title: Str, position: Size) -> Bool {
  by_title.get(title) is some(positions) and positions.has(position)
}

internal fn Ledger.new() -> Ledger {
  claim result.grants.is_empty()

  Ledger {}
}

pub fn Ledger.position_of(self, id: Str) -> Size? {
  claim if result is some(position) { position < @grants.size and @grants[position].id == id }
  claim every position, grant in @grants {
    if grant.id == id { result == position }
  }

  try @by_id.get(id)
}

// Every title that was ever granted, in the order of their ids.
pub fn Ledger.titles(self) -> List<Text> {
  claim every grant in @grants, title in grant.titles.value { result.has(title) }
  claim every title in result {
    any grant in @grants { grant.titles.value.has(title) }
  }

  claim every i in 0..result.size, j in 0..i { result[j] < result[i] }

  @by_title.keys().sorted()
}

// A ledger can't answer for a time before its latest grant.
internal spec fn Ledger.can_answer_for(self, now: Moment) -> Bool {
  every grant in @grants { grant.granted_at <= now }
}

// The positions of the grants by which the player holds this title, oldest first.
internal fn Ledger.surviving(self, title: Str, now: Moment) -> List<Size> {
  claim every position in result {
    position < @grants.size and gives(@grants[position], title, now)
  }

  claim every position, grant in @grants {
    if @can_answer_for(now) and gives(grant, title, now) { result.has(position) }
  }

  claim is_rising(result)

  positions = @by_title.get(title) else return []
  positions.filter(position => @grants[position].survives(now))
}

pub spec fn gives(grant: Grant, title: Str, now: Moment) -> Bool {
  grant.titles.value.has(title) and grant.survives(now)
}

// The positions that `Ledger.surviving` returns pick out the same grants that a filter would.
pub proof fn picks_survivors(grants: [Grant], positions: [Size], title: Str, now: Moment) {
  require is_rising(positions)
  require every position in positions {
    position < grants.size and gives(grants[position], title, now)
  }

  require every position, grant in grants {
    if gives(grant, title, now) { positions.has(position) }
  }

  spec survivors = grants.filter(grant => gives(grant, title, now))
  claim survivors.size == positions.size
    and every i, position in positions { identical(survivors[i], grants[position]) }

  if grants.last() is some(last) {
    rest = if gives(last, title, now) { positions[..positions.size - 1] } else { positions }
    picks_survivors(grants[..grants.size - 1], rest, title, now)
  }
}

// `without` is the position of a grant to leave out.
internal fn Ledger.owns(self, title: Str, now: Moment, without: Size? = none) -> Bool {
  claim if @can_answer_for(now) {
    result == any position, grant in @grants { position != without and gives(grant, title, now) }
  }

  @surviving(title, now).any(position => position != without)
}

internal fn Ledger.add(edit self, take grant: Grant) {
  require @position_of(grant.id) is none
  claim identical(@grants, old @grants + [old grant])

  // A title never lists more grants than it has had at once, however long the history is.
  claim every title in (old grant).titles.value, older, was in old @grants {
    if is_listed(@by_title, title, older) { was.survives((old grant).granted_at) }
  }

  position = @grants.size
  for title in grant.titles.value {
    invariant every key: Text, listed: Size {
      was_listed = is_listed(old @by_title, key, listed)
      is_listed(@by_title, key, listed)
        == if grant.titles.value.has(key) and not _rest.has(key) {
          listed == position or (was_listed and @grants[listed].survives(grant.granted_at))
        } else {
          was_listed
        }
    }

    invariant every _, positions in @by_title { is_rising(positions) }

    edit positions = @by_title.get_or_insert(title, [])
    positions.retain(older => @grants[older].survives(grant.granted_at))
    positions.push(position)
  }

  @by_id[grant.id] = position
  @grants.push(grant)
}

internal fn Ledger.mark_reversed(edit self, position: Size) {
  require position < @grants.size

  @grants[position].is_reversed = true
}

pub spec fn Ledger.minutes_counted(self) -> Int { @grants.sum(grant => grant.minutes_counted) }

pub spec fn only_gained_minutes(later: Ledger, earlier: Ledger) -> Bool {
  later.grants.size == earlier.grants.size and every position, was in earlier.grants {
    grant = later.grants[position]
    has_same_terms(grant, was)
      and grant.is_reversed == was.is_reversed
      and grant.minutes_counted >= was.minutes_counted
      and (grant.minutes_counted == was.minutes_counted or was.is_standing_purchase())
  }
}

internal fn Ledger.count_minutes(edit self, position: Size, minutes: Count) {
  require position < @grants.size

  edit counted = @grants[position].minutes_counted
  counted = counted.checked_add(minutes) else panic("no purchase is played for 2^63 minutes")
}
