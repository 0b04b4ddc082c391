// Runs an admitted job to its end, and records how it ended.
import ./ledger { JobId }
import ./messages { say }
import ./processes { Processes }
import ./promises { Ticket }
import ./store { Store }

// Returns the command's exit code.
pub fn run(records: Store, ticket: Ticket, program: Str, arguments: [Text]) -> u8 {
  running = Processes.start(program, arguments, [], ticket.lock) catch e {
    record_end(records, ticket.job.id, died: false)
    fail e
  }

  exit_code = running.wait() else panic("nothing cancels this wait")
  record_end(records, ticket.job.id, died: exit_code != 0)
  exit_code
}

// The promise ends with its lock even if this fails, so the caller still gets the command's code.
fn record_end(records: Store, id: JobId, died: Bool) {
  records.change((edit book) => if died {
    book.mark_dead(id, Clock.now())
  } else {
    book.remove(id)
  }) catch e {
    say("job {id} will be listed as dead, because its end couldn't be recorded: {e}")
  }
}
