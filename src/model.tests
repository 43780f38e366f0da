// Compares the library with a slow model, written from SPEC.md and NOTES.md. The model has no
// indexes or running state for sessions: it looks through the whole history for each minute.
import ./access { Access }
import ./catalog { Id }
import ./fixtures { sample_catalog }
import ./history { Event, LastingGrant, Reversal, Session, TimedGrant }
import ./library { Loss, replay }
import ./refunds { Limits, Refusal }

table Title | id: Id   | game: Str {
  harbor    | "harbor" | "harbor"
  kiln      | "kiln"   | "kiln"
  reefs     | "reefs"  | "harbor"
  storms    | "storms" | "harbor"
}

table Product | id: Id       | titles: Str {
  harbor      | "harbor"     | "harbor"
  storms      | "storms"     | "storms"
  sampler     | "sampler"    | "kiln reefs"
  both_games  | "both-games" | "harbor kiln"
  deluxe      | "deluxe"     | "harbor storms"
}

// Times are in seconds, and fall on the half minute. They cluster at the start of two days, so that
// things overlap, and so that the first day's refund windows close during the second day's play.
const day = 86_400

type HalfMinutes = Int where 0 <= it <= 20
type Minutes = Int where 0 <= it <= 12
data Time { is_second_day: Bool, half_minutes: HalfMinutes }

fn Time.seconds(self) -> Int {
  (if @is_second_day { day } else { 0 }) + @half_minutes * 30
}

fn moment(seconds: Int) -> Moment { Moment.from_seconds(seconds) }

type Kind = purchase | gift | subscription(lasts: Time) | free_weekend(lasts: Time)
data Granted { at: Time, kind: Kind, product: Product, reversed_after: Time? }
data Played { at: Time, title: Title, minutes: Minutes }
data Story { grants: List<Granted>, plays: List<Played>, allowance: Minutes }

fn Granted.stands(self, now: Int) -> Bool {
  age = now - @at.seconds()
  if @reversed_after is some(delay) and age >= delay.seconds() { return false }
  if @kind is :subscription(lasts) | :free_weekend(lasts) and age >= lasts.seconds() {
    return false
  }

  age >= 0
}

// The numbers of the grants that give a title.
fn Story.grounds(self, title: Str, now: Int) -> List<Int> {
  List
    .filled_by(@grants.size, number => Int(number))
    .filter(
      number => @grants[number].stands(now) and @grants[number].product.titles.words().has(title)
    )
}

fn Story.oldest(self, numbers: [Int]) -> Int? {
  try numbers.min_by(number => (@grants[number].at.seconds(), number))
}

fn Story.access(self, title: Title, now: Int, without: Int? = none) -> Access {
  if @grounds(title.id, now).all(number => number == without) { return :not_owned }
  if @grounds(title.game, now).all(number => number == without) { :base_missing } else { :playable }
}

fn Story.is_refundable(self, number: Int, counted: [Int], now: Int) -> Bool {
  grant = @grants[number]
  grant.kind is :purchase
    and grant.stands(now)
    and now < grant.at.seconds() + day
    and counted[number] <= @allowance
}

// Every reason that applies, in the order of NOTES.md.
fn Story.refusals(self, number: Int, counted: [Int], now: Int) -> List<Refusal> {
  grant = @grants[number]
  age = now - grant.at.seconds()
  var reasons = List<Refusal>()
  if grant.reversed_after is some(delay) and age >= delay.seconds() {
    reasons.push(:already_reversed)
  }

  if grant.kind is not :purchase { reasons.push(:not_a_purchase) }
  if age >= day { reasons.push(:too_late) }
  if counted[number] > @allowance { reasons.push(:played_too_long) }
  reasons
}

fn Story.purchase_for(self, title: Str, now: Int) -> Int? {
  numbers = @grounds(title, now)
  if numbers.all(number => @grants[number].kind is :purchase) { @oldest(numbers) } else { none }
}

// The minutes that have counted against each grant before `end`.
fn Story.counted(self, end: Int) -> List<Int> {
  var counted = List.filled(@grants.size, 0)
  for midnight in [0, day] {
    // Every session is over within half an hour.
    for now in midnight..min(midnight + 1800, end) by 60 {
      for number in ["harbor", "kiln"].filter_map(game => @payer(game, counted, now)) {
        counted[number] += 1
      }
    }
  }

  counted
}

fn Story.payer(self, game: Str, counted: [Int], now: Int) -> Int? {
  running = @plays.filter(
    play => play.title.game == game and 0 <= now - play.at.seconds() < play.minutes * 60
  )
  if running.is_empty() or @grounds(game, now).is_empty() { return none }
  for_add_ons = running
    .filter(play => play.title.id != game)
    .filter_map(play => @purchase_for(play.title.id, now))
    .filter(number => @is_refundable(number, counted, now))
  @oldest(for_add_ons) else @purchase_for(game, now)
}

fn grant_id(number: Int) -> Id { "grant-{number}" }

// The events aren't in order of time, and a reversal is listed before its grant.
fn Story.history(self) -> List<Event> {
  var events = List<Event>()
  for play in @plays {
    events.push(:play(Session {
      at: moment(play.at.seconds()),
      title: play.title.id,
      minutes: play.minutes,
    }))
  }

  for number, grant in @grants {
    (at, id, product) = (moment(grant.at.seconds()), grant_id(number), grant.product.id)
    if grant.reversed_after is some(delay) {
      events.push(:reversal(Reversal { at: at + 1s * delay.seconds(), grant: id }))
    }

    events.push(match grant.kind {
      :purchase => :purchase(LastingGrant { at, id, product })
      :gift => :gift(LastingGrant { at, id, product })
      :subscription(lasts) =>
        :subscription(TimedGrant { at, id, product, until: at + 1s * lasts.seconds() })
      :free_weekend(lasts) =>
        :free_weekend(TimedGrant { at, id, product, until: at + 1s * lasts.seconds() })
    })
  }

  events
}

fn expect_agreement(story: Story, now: Int) {
  limits = Limits { days: 1, minutes: story.allowance }
  library = replay(sample_catalog(), limits, story.history(), moment(now))
  for title in Title.all {
    expect library.access(title.id) == story.access(title, now)

    grounds = story.grounds(title.id, now).sorted_by(number => story.grants[number].at.seconds())
    expect library.grants_for(title.id).map(grant => grant.id) == grounds.map(grant_id)
  }

  counted = story.counted(now)
  for number, grant in story.grants {
    id = grant_id(number)
    expect (library.ledger.position_of(id) is none) == (now < grant.at.seconds())
    position = library.ledger.position_of(id) else continue
    expect library.ledger.grants[position].minutes_counted == counted[number]
    expect (library.refund_refusal(id) is none) == story.is_refundable(number, counted, now)
    expect library.refund_refusal(id) == story.refusals(number, counted, now).first()

    changes = Title.all.map(title => Loss {
      title: title.id,
      was: story.access(title, now),
      becomes: story.access(title, now, without: number),
    })

    expect library.losses_without(id) == changes.filter(change => change.was != change.becomes)

    var refunded = copy library
    refunded.record(:reversal(Reversal { at: moment(now), grant: id }))
    for change in changes { expect refunded.access(change.title) == change.becomes }
  }
}

test "the library agrees with the model" (story: Story, now: Time) {
  expect_agreement(story, now.seconds())
  expect_agreement(story, 2 * day)
}

// In a mixed story, some gift usually covers the play. Here purchases compete for every minute.
test "the library agrees with the model when everything is bought" (story: Story, now: Time) {
  var grants = story.grants.map(grant => Granted { ..grant, kind: :purchase })
  start = Time { is_second_day: false, half_minutes: 0 }
  grants.push(Granted { at: start, kind: :purchase, product: :harbor, reversed_after: none })
  expect_agreement(Story { ..story, grants }, now.seconds())
}
