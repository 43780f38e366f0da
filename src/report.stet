// Words the library's answers for a person.
import time
import unicode
import ./access { Access }
import ./grants { Grant }
import ./library { Library }

// Each title that the player has ever held, and the grants for it that survive.
pub fn playable(library: Library) -> Text {
  rows = library.ledger.titles().map(title => title_row(library, title))
  if rows.is_empty() { return "Nothing has been granted.\n" }
  format_table(["TITLE", "STATUS", "GROUNDS"], rows)
}

fn title_row(library: Library, title: Str) -> List<Text> {
  grounds = library.grants_for(title).map(describe_grant)
  [title, describe_access(library, title, library.access(title)), grounds.join(", ")]
}

fn describe_access(library: Library, title: Str, access: Access) -> Text {
  match access {
    :playable => "playable"
    :not_owned => "not owned"
    :base_missing => {
      base = library.catalog.base_of(title) else panic("only an add-on can lack its base game")
      "owned, needs {base}"
    }
  }
}

fn describe_grant(grant: Grant) -> Text {
  match grant.ground {
    :purchase => "purchase {grant.id}"
    :gift => "gift {grant.id}"
    :subscription(until) => "subscription {grant.id} until {time.Timestamp.of(until)}"
    :free_weekend(until) => "free weekend {grant.id} until {time.Timestamp.of(until)}"
  }
}

fn format_table(headings: List<Text>, take rows: List<List<Text>>) -> Text {
  rows.insert(0, headings)
  unicode.format_table(rows, [])
}
