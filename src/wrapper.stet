// Runs an admitted job to its end, and records how it ended.
import exec
import sockets
import ./disks
import ./ledger { JobId }
import ./messages { say }
import ./processes { Processes }
import ./promises { Ticket }
import ./store { Store }

// Returns the command's exit code.
pub fn run(records: Store, ticket: Ticket, program: Str, arguments: [Text]) -> u8 {
  // With these, the job can ask for more from any working folder.
  variables = [
    exec.Variable { name: "DISKPROMISE_JOB", value: "{ticket.job.id}" },
    exec.Variable { name: "DISKPROMISE_DIR", value: disks.real_path(records.folder) },
  ]

  exit_code = sockets.receive_signals(processes.forwarded_signals, signals => {
    var running = Processes.start(program, arguments, variables, ticket.lock)
    running.wait(signals)
  }) catch not_started {
    record_end(records, ticket.job.id, died: false)
    fail not_started
  }

  record_end(records, ticket.job.id, died: exit_code != 0)
  processes.pass_on_interrupt(exit_code)
  exit_code
}

// The promise ends with its lock even if this fails, so the caller still gets the command's code.
fn record_end(records: Store, id: JobId, died: Bool) {
  records.change((edit book) => if died {
    book.mark_dead(id, Clock.now())
  } else {
    book.remove(id)
  }) catch e {
    say("job {id} will be listed as dead, because its end couldn't be recorded: {e}")
  }
}
