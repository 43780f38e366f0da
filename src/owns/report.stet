// Words the library's answers for a person.
import owns { Access, Grant, Library, Loss }
import printf
import time
import unicode

// Each title that the player has ever held, and the grants for it that survive.
pub fn playable(library: Library) -> Text {
  rows = library.ledger.titles().map(title => title_row(library, title))
  if rows.is_empty() { return "Nothing has been granted.\n" }
  format_table(["TITLE", "STATUS", "GROUNDS"], rows)
}

fn title_row(library: Library, title: Str) -> List<Text> {
  grounds = library.grants_for(title).map(describe_grant)
  [title, describe_access(library, title, library.access(title)), grounds.join(", ")]
}

// Each purchase, oldest first, and whether it can be refunded.
pub fn refundable(library: Library) -> Text {
  rows = library.ledger.grants
    .filter(grant => grant.ground is :purchase)
    .map(purchase => purchase_row(library, purchase))
  if rows.is_empty() { return "Nothing has been bought.\n" }
  format_table(["PURCHASE", "PRODUCT", "MINUTES", "REFUNDABLE"], rows)
}

fn purchase_row(library: Library, purchase: Grant) -> List<Text> {
  refusal = library.refund_refusal(purchase.id) catch _ {
    panic("the purchase is the library's own")
  }

  verdict = match refusal {
    none => "yes, until {time.Timestamp.of(library.limits.deadline(purchase))}"
    some(refused) => "no, {refused.reason}"
  }

  [purchase.id, purchase.product, "{purchase.minutes_counted} of {library.limits.minutes}", verdict]
}

// What would stop working without a grant. One that can't be refunded may still be charged back, so
// it gets an answer too.
pub fn what_if(library: Library, id: Str) -> Text {
  name = printf.replace_control_chars(id)
  verdict = match library.refund_refusal(id) {
    none => "{name} can be refunded."
    some(refused) => "{name} can't be refunded: {refused.reason}."
  }

  rows = library.losses_without(id).map(loss => loss_row(library, loss))
  if rows.is_empty() {
    return "{verdict}\nWithout it, nothing would stop working.\n"
  }

  "{verdict}\n" + format_table(["TITLE", "NOW", "WITHOUT IT"], rows)
}

fn loss_row(library: Library, loss: Loss) -> List<Text> {
  [
    loss.title,
    describe_access(library, loss.title, loss.was),
    describe_access(library, loss.title, loss.becomes),
  ]
}

fn describe_access(library: Library, title: Str, access: Access) -> Text {
  match access {
    :playable => "playable"
    :not_owned => "not owned"
    :base_missing => {
      base = library.catalog.base_of(title) else panic("only an add-on can lack its base game")
      "owned, needs {base}"
    }
  }
}

fn describe_grant(grant: Grant) -> Text {
  match grant.ground {
    :purchase => "purchase {grant.id}"
    :gift => "gift {grant.id}"
    :subscription(until) => "subscription {grant.id} until {time.Timestamp.of(until)}"
    :free_weekend(until) => "free weekend {grant.id} until {time.Timestamp.of(until)}"
  }
}

fn format_table(headings: List<Text>, take rows: List<List<Text>>) -> Text {
  rows.insert(0, headings)
  unicode.format_table(rows, [])
}
