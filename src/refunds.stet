// Decides what can still be refunded.
import ./grants { Count, Grant }

// A purchase can be refunded until `days` have passed, if no more than `minutes` of play have
// counted against it. A bundle has one allowance for all of its titles.
pub data Limits { days: Count, minutes: Count }

pub table Refusal  | reason: Str {
  already_reversed | "it has already been reversed"
  not_a_purchase   | "it isn't a purchase"
  too_late         | "its refund window has closed"
  played_too_long  | "it has been played for too long"
}

// The first moment at which it's too late.
pub fn Limits.deadline(self, grant: Grant) -> Moment {
  // The deadline that a player is shown is the one that's enforced, if a Moment can hold it.
  claim every end: Moment {
    if end.micros() == grant.granted_at.micros() + @days * 24h.micros() { result == end }
  }

  grant.granted_at + 24h * @days
}

// Returns none if the grant can be refunded.
pub fn Limits.refusal(self, grant: Grant, now: Moment) -> Refusal? {
  if grant.is_reversed { return :already_reversed }
  if grant.ground is not :purchase { return :not_a_purchase }
  if (now - grant.granted_at) / 24h >= @days { return :too_late }
  if grant.minutes_counted > @minutes { return :played_too_long }
  none
}
