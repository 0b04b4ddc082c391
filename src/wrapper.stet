// Runs an admitted job to its end, and records how it ended.
import exec
import sockets
import tasks
import ./disks
import ./growth { Tally }
import ./ledger { Job, JobId }
import ./linking { LastLook }
import ./measuring
import ./messages { say }
import ./processes { Processes }
import ./promises { Ticket }
import ./sizes
import ./store { Store }
import ./waiting

// The job that this program was started from, if any.
pub fn innermost_job() -> JobId? { job_named(try Env.get("DISKPROMISE_JOB")) }

// That job, and each one that it's inside in turn.
pub fn enclosing_jobs() -> List<JobId> {
  ids = "{Env.get("DISKPROMISE_OUTER_JOBS") else ""} {Env.get("DISKPROMISE_JOB") else ""}"
  ids.words().filter_map(job_named)
}

fn job_named(id: Str) -> JobId? { JobId.of(try id.to_int()) }

// Returns the command's exit code.
pub fn run(records: Store, ticket: Ticket, program: Str, arguments: [Text]) -> u8 {
  // With these, the job knows its peak, and can ask for more or run another job from any folder.
  outer_jobs = enclosing_jobs().map(id => "{id}").join(" ")
  variables = [
    exec.Variable { name: "DISKPROMISE_JOB", value: "{ticket.job.id}" },
    exec.Variable { name: "DISKPROMISE_SIZE", value: "{ticket.job.peak}" },
    exec.Variable { name: "DISKPROMISE_OUTER_JOBS", value: outer_jobs },
    exec.Variable { name: "DISKPROMISE_DIR", value: disks.real_path(records.folder) },
  ]

  ending = sockets.receive_signals(processes.forwarded_signals, signals => {
    var running = Processes.start(program, arguments, variables, ticket.lock.file)
    tasks.race(() => running.wait(signals), () => watch(records, ticket.job)).0
  }) catch not_started {
    record_end(records, ticket.job, died: false)
    fail not_started
  }

  died = ending.exit_code != 0
  record_end(records, ticket.job, died)
  if died {
    forget_cleared_jobs(records, ticket.job.folder) catch e {
      say("couldn't update the record: {e}")
    }
  }

  ending.pass_on_interrupt()
  ending.exit_code
}

// Measures the job's files until it's canceled. Each warning is given once.
fn watch(records: Store, job: Job) {
  var given = Set<Text>(), worked = 0s, last = LastLook.none_since(job.started)
  while tasks.sleep(waiting.pause_after(worked)) is :woke {
    began = Clock.monotonic()
    warning = check_growth(records, job, edit last) catch e { some("can't be measured: {e}") }
    worked = Clock.monotonic() - began
    if warning is some(text) and not given.has(text) and not tasks.is_canceled() {
      say("job {job.id} {text}")
      given.add(text)
    }
  }
}

fn check_growth(records: Store, job: Job, edit last: LastLook) -> Text? {
  measured = measuring.follow(records, job, edit last)

  // A peak only rises, so the record isn't needed until the first one has been passed.
  if measured.written > job.peak {
    book = records.read()
    if book.job(job.id) is some(latest) and measured.written > latest.peak {
      return "has outgrown its promise of {sizes.show(latest.peak)}"
    }
  }

  measured.problem.map(problem => "can't be measured in full: {problem}")
}

// The promise ends with its lock even if this fails, so the caller still gets the command's code.
fn record_end(records: Store, job: Job, died: Bool) {
  records.change((edit book) => {
    // If the record's whole folder was removed, a new one may have given this id to another job.
    if book.job(job.id)?.started != job.started { return }
    if died { book.mark_dead(job.id, Clock.now()) } else { book.remove(job.id) }
  }) catch e {
    say("job {job.id} will be listed as dead, because its end couldn't be recorded: {e}")
  }
}

// Drops the folder's dead jobs that have no files left, so that a job that's tried again and again
// doesn't fill the record.
fn forget_cleared_jobs(records: Store, folder: Str) {
  book = records.read()
  var tally = Tally.new()
  for job in book.jobs {
    if job.state is :running or job.folder != folder { continue }
    if measuring.measure(records, job, edit tally, measuring.in_full).is_surely_empty() {
      records.change((edit latest) => latest.remove(job.id))
    }
  }
}
