import cli
import io
import settings
import ./messages { say }
import ./sizes { Amount }
import ./store { Damaged, Store }

// Keeps jobs that run at the same time from all counting on the same free disk space.
type Command =
  | margin(size: Amount?)  // show or set the space to keep free on each disk

Command is cli.Cli

// This follows env and timeout, whose own exit codes are ones that commands seldom use.
const own_failure: u8 = 125

fn main() -> u8 {
  command = cli.read<Command>("diskpromise") catch e { return cli.report(e) }
  perform(Store.open(), command) catch failure {
    match failure {
      io.Error(e) => report(own_failure, e.unquoted())
      Damaged(e) => report(own_failure, "{e}")
      settings.Invalid(e) => report(2, "{e}")
    }
  }
}

fn perform(records: Store, command: Command) -> u8 {
  match command {
    :margin(some(size)) => records.change((edit book) => book.margin = size.bytes)
    :margin(none) => Console.print(sizes.show(records.read().margin))
  }

  0
}

fn report(exit_code: u8, message: Str) -> u8 {
  say(message)
  exit_code
}
