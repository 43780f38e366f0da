// The `owns` command, which replays a history and prints one of the library's answers.

// This covers the library too. In owns.stet, it would have each program that adds the library prove
// its claims again.
must only panic explicitly

import cli
import io
import owns { Library, parse_history, parse_storefront, replay }
import system
import time
import ./report

// Replays a player's history, and says what still launches and what can still be refunded.
data Options {
  storefront: cli.File,  // the catalog and the refund limits, as JSON
  history: cli.File,     // one JSON event on each line
  at: time.Timestamp?,   // answer for a time such as 2027-01-08T12:00:00Z, and not for now
  command: Command,
}

type Command =
  | playable              // list each title, whether it launches, and on what grounds
  | refundable            // list each purchase, and whether it can be refunded
  | what_if(grant: Text)  // list what would stop working if this grant were refunded

Options is cli.Cli { at as "--at TIME", command as "COMMAND" }

// The message for input that was read, but makes no sense.
type Invalid { message: Text }

fn load_library(options: Options) -> Library {
  storefront_text = io.read_text(options.storefront.path())
  storefront = parse_storefront(storefront_text) catch e {
    fail Invalid { message: "{options.storefront.text()}: {e}" }
  }

  history_text = io.read_text(options.history.path())
  at = options.at?.moment() else Clock.now()
  replay(storefront.catalog, storefront.limits, parse_history(history_text), at) catch e {
    fail Invalid { message: "{options.history.text()}: {e}" }
  }
}

fn answer(command: Command, library: Library) -> Text {
  match command {
    :playable => report.playable(library)
    :refundable => report.refundable(library)
    :what_if(grant) => report.what_if(library, grant) catch e { fail Invalid { message: "{e}" } }
  }
}

fn main() -> u8 {
  options = cli.read<Options>("owns") catch e { return cli.report(e) }
  output = answer(options.command, load_library(options)) catch e {
    return match e {
      Invalid(invalid) => io.report(1, "owns: {system.unquoted_line(invalid.message)}")
      io.Error(reason) => io.report(2, "owns: {system.unquoted_line(reason.unquoted())}")
    }
  }

  io.with_stdout(add => add(output)) catch e { return io.report(3, "owns: output was lost: {e}") }
  0
}
