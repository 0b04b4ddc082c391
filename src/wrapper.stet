// Runs an admitted job to its end, and records how it ended.
import exec
import sockets
import tasks
import ./disks
import ./ledger { Job, JobId }
import ./leftovers
import ./linking { PreviousLook }
import ./measuring
import ./messages { say }
import ./patience
import ./processes { Processes }
import ./promises { Ticket }
import ./sizes
import ./store { Store }

// The job that this program was started from, if any.
pub fn innermost_job() -> JobId? { job_named(try Env.get("DISKPROMISE_JOB")) }

// That job, and each one that it's inside in turn.
pub fn enclosing_jobs() -> List<JobId> {
  ids = "{Env.get("DISKPROMISE_OUTER_JOBS") else ""} {Env.get("DISKPROMISE_JOB") else ""}"
  ids.words().filter_map(job_named)
}

fn job_named(id: Str) -> JobId? { JobId.of(try id.to_int()) }

// Returns the command's exit code.
pub fn run(records: Store, ticket: Ticket, program: Str, arguments: [Text]) -> u8 {
  trim_after_killed_job(records, ticket.job.folder) catch e {
    say("couldn't update the record: {e}")
  }

  // With these, the job knows its peak, and can ask for more or run another job from any folder.
  outer_jobs = enclosing_jobs().map(id => "{id}").join(" ")
  variables = [
    exec.Variable { name: "DISKPROMISE_JOB", value: "{ticket.job.id}" },
    exec.Variable { name: "DISKPROMISE_SIZE", value: "{ticket.job.peak}" },
    exec.Variable { name: "DISKPROMISE_OUTER_JOBS", value: outer_jobs },
    exec.Variable { name: "DISKPROMISE_DIR", value: disks.real_path(records.folder) },
  ]

  var (ending, watched) = sockets.receive_signals(processes.forwarded_signals, signals => {
    var running = Processes.start(program, arguments, variables, ticket.lock.file)
    var (ended, seen) = tasks.race(() => running.wait(signals), () => watch(records, ticket.job))

    // The last look is only for an overrun, so it doesn't say what it couldn't measure.
    _ = seen.look(records) catch _ { none }
    (ended, seen)
  }) catch not_started {
    _ = record_end(records, ticket.job, died: false)
    fail not_started
  }

  died = ending.exit_code != 0
  if record_end(records, ticket.job, died) is some(peak) { watched.warn_if_over(peak) }
  if died {
    tidy_after_failure(records, ticket.job.folder) catch e {
      say("couldn't update the record: {e}")
    }
  }

  ending.pass_on_interrupt()
  ending.exit_code
}

// A wrapper that's killed can't trim its job's baseline, so the next one in its folder does.
fn trim_after_killed_job(records: Store, folder: Str) {
  book = records.peek()
  if not leftovers.needs_trimming(records, book, folder) { return }
  leftovers.save_trimmed_baselines(records, leftovers.measure_folder(records, book, folder))
}

// Does what status would for the jobs that died in this folder, in case nobody runs it.
fn tidy_after_failure(records: Store, folder: Str) {
  found = leftovers.measure_folder(records, records.read(), folder)
  if found.any(left => left.is_gone()) { leftovers.drop_jobs_with_no_files(records, found) }
  leftovers.save_trimmed_baselines(records, found)
}

// What a wrapper has seen of its job's files, and said about them.
type Watch {
  job: Job,
  previous: PreviousLook,
  written: Size = 0,
  outgrown_peaks: Set<Int> = Set(),
  problems: Set<Text> = Set(),
}

// Measures the job's files until it's canceled.
fn watch(records: Store, job: Job) -> Watch {
  var watched = Watch { job, previous: PreviousLook.none_since(job.started) }, worked = 0s
  while tasks.sleep(patience.pause_after(worked)) is :woke {
    began = Clock.monotonic()
    watched.check_growth(records) catch e { watched.report("can't be measured: {e}") }
    worked = Clock.monotonic() - began
  }

  watched
}

// Returns what kept it from measuring in full, if anything did.
fn Watch.look(edit self, records: Store) -> Text? {
  @written = 0

  // The next look goes by what this one found, so it isn't cut short when the job ends.
  measured = tasks.uncanceled(forever, () => measuring.follow(records, @job, edit @previous))
  @written = measured.written
  measured.problem
}

fn Watch.check_growth(edit self, records: Store) {
  problem = @look(records)

  // A peak only rises, so the record isn't needed until the first one has been passed.
  if @written > @job.peak and records.read().job(@job.id)?.peak is some(peak) {
    @warn_if_over(peak)
  }

  if problem is some(text) { @report("can't be measured in full: {text}") }
}

fn Watch.warn_if_over(edit self, peak: Size) {
  if @written <= peak or @outgrown_peaks.has(peak) { return }
  say("job {@job.id} has outgrown its promise of {sizes.show(peak)}")
  @outgrown_peaks.add(peak)
}

fn Watch.report(edit self, problem: Str) {
  if @problems.has(problem) or tasks.is_canceled() { return }
  say("job {@job.id} {problem}")
  @problems.add(problem)
}

// Returns the job's latest peak, if it's still in the record. The promise ends with its lock even
// if this fails, so the caller still gets the command's code.
fn record_end(records: Store, job: Job, died: Bool) -> Size? {
  var peak: Size? = none
  records.change((edit book) => {
    if not book.has(job) { return }
    peak = book.job(job.id)?.peak
    if died { book.mark_dead(job.id, Clock.now()) } else { book.remove(job.id) }
  }) catch e {
    say("job {job.id} will be listed as dead, because its end couldn't be recorded: {e}")
  }

  peak
}
