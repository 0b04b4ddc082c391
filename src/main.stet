import cli
import exec
import io
import settings
import ./disks
import ./keeper
import ./ledger { JobId, Refusal, Request, Volume }
import ./messages { say }
import ./processes { NotStarted }
import ./promises
import ./signs
import ./sizes { Amount }
import ./status
import ./store { Busy, Damaged, Store }
import ./surveying
import ./waiting
import ./wrapper

// Keeps jobs that run at the same time from all counting on the same free disk space.
type Command =
  // wait until a promise fits, and then run a command
  | run(command: Text, arguments: cli.Rest, Run)
  // add to a running job's promise
  | more(size: Amount, More)
  // show where the space has gone, on the folder's disk or on each one that has jobs
  | status(folder: cli.File?, Status)
  // take a waiting job out of the line, so that its command never starts
  | cancel(job: JobId)
  // take a dead job off the status table, and leave its files where they are
  | forget(job: JobId)
  | margin(size: Amount?)  // show or set the space to keep free on each disk

data Run {
  out: cli.File,    // the folder that the job writes in, which is made if it's missing
  size: Amount,     // the most that the job's files will occupy there, such as 10G
  up_to: Amount?,   // take more than SIZE, up to this, if it's available as the job starts
  wait: Duration?,  // give up if it still doesn't fit after this long
  name: Text?,      // what to call the job, if not by its command
} where size.bytes <= (up_to else size).bytes, "--up-to is less than --size"

data More {
  job: JobId?,          // the job to add to, if not the one that's asking
  wait: Duration = 0s,  // how long to wait for it to fit
}

data Status {
  bytes: Bool,  // show exact numbers of bytes
}

Command is cli.Cli
More is cli.Cli { job as "--job ID" }

Run is cli.Cli {
  out as "-o --out FOLDER", size as "-s --size SIZE", up_to as "--up-to MAX", name as "--name NAME"
}

// This follows env and timeout, whose own exit codes are ones that commands seldom use.
const own_failure: u8 = 125
const try_again_later: u8 = 75  // EX_TEMPFAIL

// No command is started unless the ledger has admitted a job, or this is a keeper, which is itself
// only started once it has.
claim before exec.start_detached(_, _) { ledger.Ledger.admit returned _ }

claim before exec.start(_, _) {
  ledger.Ledger.admit returned _ or keeper.is_this_process returned true
}

// A keeper takes a lock of its own before it starts the command.
claim before processes.Processes.start_as_keeper(_, _) {
  keeper.is_this_process returned true and any signs.hold(_, sign) returned _ { sign is :alive(_) }
}

// A job is in the record as it was last saved, and the lock that the command is given is the one
// that was taken for it. That's still open, since it's lent to the call, and nothing unlocks one.
claim before processes.Processes.start(_, _, _, lock) {
  any ledger.Ledger.admit(_, _, _, _, _) returned job {
    job.state is :running
      and (last store.Store.save(_, book) returned _ and book.jobs.has(job))
      and (any store.Store.keep_alive(_, id) returned held {
        id == job.id and held.file.handle == lock.handle
      })
  }
}

// The command is told the peak that was saved for its job, and no other.
claim before processes.Processes.start(_, _, variables, _) {
  any ledger.Ledger.admit(_, _, _, _, _) returned job {
    (last store.Store.save(_, book) returned _ and book.jobs.has(job))
      and variables.any(variable => variable.name == "DISKPROMISE_SIZE")
      and every variable in variables {
        if variable.name == "DISKPROMISE_SIZE" { variable.value == "{job.peak}" }
      }
  }
}

claim never uses exec.start except [processes.Processes.start, processes.Processes.start_as_keeper]
claim never uses exec.start_detached except [processes.Processes.start]
claim never uses io.File.unlock
claim never uses FileControl.flock except [io.lock, io.File.lock]

claim never uses Disk.lock except [signs.lock_bytes]

// The ledger is only saved in a turn at the record.
claim before store.Store.save(_, _) inside store.Store.change { store.Store.take_turn returned _ }

// Each promise is decided in a turn at the record, on the ledger and a survey from that same turn.
claim before ledger.Ledger.admit(book, request, survey, _, _) inside store.Store.change {
  promises.is_fresh(book, survey, request.volume.pool, request.peak, request)
}

claim before ledger.Ledger.extend(book, _, extra, pool, survey) inside store.Store.change {
  promises.is_fresh(book, survey, pool, extra, none)
}

// A folder is only made again for a job whose turn has come, and before the survey that admits it.
claim before disks.restore_folder(_, _) inside store.Store.change {
  last ledger.Ledger.refusal_of(_, _, _) returned none
}

claim before ledger.Ledger.admit(_, request, _, _, _) inside store.Store.change {
  disks.restore_folder(request.folder, request.volume) returned _
    and after disks.restore_folder(_, _) returned true { surveying.survey returned _ }
}

// A user's files are never changed or removed. Apart from making folders, taking locks and running
// the command, this program only writes by three functions that keep to the record's own files.
claim never uses files except [
  files.read,
  io.make_folders,
  io.File.lock,
  Disk.lock,
  exec.start,
  exec.start_detached,
  store.Store.take_turn,
  store.Store.write,
  store.Store.open_lock,
  store.Store.remove,
]

fn main() -> u8 {
  dispatch() catch failure {
    match failure {
      Refusal(e) => report(if e.may_pass() { try_again_later } else { own_failure }, "refused: {e}")
      NotStarted(e) => report(e.exit_code, e.message)
      io.Error(e) => report(own_failure, e.unquoted())
      Busy(e) => report(try_again_later, "gave up: {e}")
      Damaged(e) => report(own_failure, "{e}")
      settings.Invalid(e) => report(2, "{e}")
    }
  }
}

fn dispatch() -> u8 {
  if keeper.is_this_process() { return keeper.run(Store.open()) }
  command = cli.read<Command>("diskpromise") catch e { return cli.report(e) }
  perform(Store.open(), command)
}

fn perform(records: Store, command: Command) -> u8 {
  match command {
    :run(program, arguments, options) =>
      return run_job(records, options, program, arguments.texts())
    :more(size, options) => ask_for_more(records, size.bytes, options)
    :status(folder, options) =>
      status.show(records, folder?.path(), if options.bytes { :bytes } else { :rounded })
    :cancel(id) => records.change((edit book) => book.cancel(id))
    :forget(id) => records.change((edit book) => book.forget(id))
    :margin(some(size)) => records.change((edit book) => book.margin = size.bytes)
    :margin(none) => Console.print(sizes.show(records.read().margin))
  }

  0
}

fn run_job(records: Store, options: Run, program: Str, arguments: [Text]) -> u8 {
  (folder, volume) = make_output_folder(options.out.path())
  request = Request {
    name: options.name else program,
    folder,
    volume,
    peak: options.size.bytes,
    up_to: options.up_to?.bytes,
    enclosing: wrapper.enclosing_jobs(),
    waits_forever: options.wait is none,
  }

  ticket = waiting.until_admitted(records, request, options.wait else forever)
  wrapper.run(records.waiting_for(forever), ticket, program, arguments)
}

const max_tries_at_folder = 3

// Returns its real path and its disk. A job that's running there may remove it at any moment.
fn make_output_folder(path: Path) -> (Text, Volume) {
  var tries = 0
  loop {
    tries += 1
    return ({
      io.make_folders(path)
      folder = disks.real_path(path)
      volume = disks.volume_of(folder)
      (folder, volume)
    }) catch e {
      if e.reason is :missing and tries < max_tries_at_folder { continue }
      fail e
    }
  }
}

fn ask_for_more(records: Store, extra: Size, options: More) {
  id = options.job
    else wrapper.innermost_job()
    else fail settings.invalid("DISKPROMISE_JOB", "it doesn't name a job, so --job is needed")
  waiting.until_extended(records, id, extra, options.wait)
}

fn report(exit_code: u8, message: Str) -> u8 {
  say(message)
  exit_code
}
