// Keeps the ledger in a folder that all the jobs share. A lock on that folder guards it.
//
// Each job also has a lock of its own, which the kernel releases when the job ends, however it
// ends. So losing a promise takes no write to a disk that may be full, and no process ID is kept.
import bytes
import io
import json
import settings
import system
import tasks
import ./disks
import ./growth { Baseline }
import ./ledger { Job, JobId, Ledger, Volume }
import ./messages { say }
import ./signs { Sign }

pub const min_patience = 30s
const silent_wait = 10s

// Long enough for a command that's waiting for a turn to try again, which it does every 64 ms.
const head_start = 150ms

// `patience` is how long to wait for each turn. If it `gives_way`, other commands go first.
pub type Store {
  pub readonly folder: Path,
  patience: Duration = min_patience,
  gives_way: Bool = false,
}

pub data Busy {}

pub Busy is Shown {
  fn text(self) -> Text { "the record is busy" }
}

// Even a request that won't wait for room has to outlast the turns of others that ask.
pub fn Store.waiting_for(self, wait: Duration) -> Store {
  Store { ..self, patience: max(wait, min_patience) }
}

// For a run whose turn measures other jobs. A crowd of those would keep the record from the rest.
pub fn Store.giving_way(self) -> Store { Store { ..self, gives_way: true } }

pub type Damaged = unreadable(path: Text) | removed(path: Text)

pub Damaged is Shown {
  fn text(self) -> Text {
    match self {
      :unreadable(path) => "{path} is damaged, or is from a newer version"
      :removed(path) => "{path} was removed while jobs were running, so they have to end first"
    }
  }
}

// XDG_STATE_HOME is ignored on purpose. Cron and a login shell often disagree about it, and their
// jobs would then not see each other's promises.
pub fn Store.open() -> Store {
  folder = settings.path("DISKPROMISE_DIR")
    else settings.path("HOME/.local/state/diskpromise")
    else fail settings.invalid("DISKPROMISE_DIR", "it has to be set if HOME isn't")
  io.make_folders(folder)
  Store { folder }
}

type RecordFile = ledger | lock(JobId) | baseline(JobId)

fn Store.path_of(self, file: RecordFile) -> Path {
  match file {
    :ledger => "{@folder}/ledger.json"
    :lock(id) => "{@folder}/job-{id}.lock"
    :baseline(id) => "{@folder}/job-{id}.baseline"
  }
}

fn Store.write(self, file: RecordFile, contents: [u8]) {
  claim never uses files except [io.save]
  claim before io.save(path, _, _) { path == @path_of(file) }
  claim if succeeds { io.save(_, contents, true) returned _ }

  io.save(@path_of(file), contents)
}

fn Store.remove(self, file: RecordFile) {
  claim never uses files except [io.remove]
  claim before io.remove(path, _) { path == @path_of(file) }

  io.remove(@path_of(file), durable: false)
}

fn Store.open_lock(self, id: JobId, create: Bool) -> io.File {
  claim never uses files except [io.open_to_write]
  claim before io.open_to_write(path, _, _) { path == @path_of(:lock(id)) }

  io.open_to_write(@path_of(:lock(id)), create, durable: false)
}

fn Store.take_turn(self) -> io.Lock {
  claim never uses files except [io.lock, files.read, signs.lock_bytes]

  _asking = if @gives_way { none } else { some(signs.hold(@folder, :asking_for_turn)) }
  began = Clock.monotonic()
  var has_said_why = false
  loop {
    // An endless wait would log advice of its own, so this takes many short ones.
    wait = min(max(@patience - (Clock.monotonic() - began), 0s), silent_wait)
    return @lock_record(wait) catch io.Error { reason: :busy, .. } {
      waited = Clock.monotonic() - began
      if waited >= @patience { fail Busy {} }
      if waited >= silent_wait and not has_said_why {
        say("waiting: {Busy {}}")
        has_said_why = true
      }

      continue
    }
  }
}

fn Store.lock_record(self, wait: Duration) -> io.Lock {
  turn = io.lock("{@folder}/", wait)
  if not @gives_way or not signs.Reader(@folder).sees(:asking_for_turn) { return turn }

  // If the record is still free after this, whoever is asking has had a turn or is frozen.
  _ = take turn
  _ = tasks.sleep(head_start)
  io.lock("{@folder}/", 0s)
}

// Fails as a turn would, if the record stays busy.
pub fn Store.wait_until_free(self) { _turn = @take_turn() }

pub fn Store.read(self) -> Ledger {
  _turn = @take_turn()
  @load()
}

// The only way to change the record. Nobody else can read or change it while `f` runs. It's saved
// if `f` succeeds.
pub fn Store.change<T: Owned, E>(self, f: fn(edit Ledger) -> T fails E) -> T {
  _turn = @take_turn()
  before = @load()
  var after = copy before
  answer = f(edit after)
  @save(after)
  for job in before.jobs {
    if after.job(job.id) is none { @remove_files_about(job.id) }
  }

  answer
}

// Only call this inside `change`, to keep what `f` has done so far even if it then fails.
pub fn Store.save(self, book: Ledger) {
  claim if succeeds {
    Store.write(self, RecordFile.ledger, json.encode(book)) returned _
  }

  @write(:ledger, json.encode(book))
}

fn Store.saved_ledger(self) -> Ledger {
  saved = io.read(@path_of(:ledger)) catch io.Error { reason: :missing, .. } {
    if signs.Reader(@folder).sees_any_alive() { fail Damaged.removed(@path_of(:ledger).display()) }
    return Ledger.new()
  }

  book = json.decode_saved<Ledger>(saved) catch _ {
    fail Damaged.unreadable(@path_of(:ledger).display())
  }

  if book.is_out_of_ids() { fail Damaged.unreadable(@path_of(:ledger).display()) }
  book
}

// The record as it is, for a command that has the turn.
fn Store.load(self) -> Ledger {
  // A job only loses its promise here if its lock was just found to be free.
  claim before Ledger.mark_dead(_, id, _) { last Store.is_alive(_, id) returned false }

  // And it only keeps it if its lock was found to be held.
  claim if succeeds {
    every job in result.jobs {
      if job.state is :running { Store.is_alive(_, job.id) returned true }
    }
  }

  var book = @saved_ledger()
  for job in copy book.jobs {
    if job.state is :running and not @is_alive(job.id) { book.mark_dead(job.id, Clock.now()) }
  }

  // A job has files here if it was stopped as it started.
  for id in @update_line(edit book) { @remove_files_about(id) }
  book
}

// The record as it seems without a turn, which is safe to read since a save replaces the ledger
// whole. Only a turn can settle that a job is dead, so one that seems to be is just left out.
pub fn Store.peek(self) -> Ledger {
  var book = @saved_ledger()
  for job in copy book.jobs {
    if job.state is :running and not @seems_alive(job.id) { book.remove(job.id) }
  }

  _ = @update_line(edit book)
  book
}

// The running jobs that `peek` would show, without the cost of testing the whole line.
pub fn Store.peek_at_running_jobs(self) -> List<Job> {
  @saved_ledger().jobs.filter(job => job.state is :running and @seems_alive(job.id))
}

// Returns the jobs that have left it. A waiting job has no processes yet, so its sign settles that.
fn Store.update_line(self, edit book: Ledger) -> List<JobId> {
  // A job only loses its place here if its lock was just found to be free.
  claim before Ledger.leave_line(_, id) {
    last Disk.is_locked(_, Sign.alive(id).byte(), 1) returned :unlocked
  }

  if book.line.is_empty() { return [] }

  reader = signs.Reader(@folder)
  has_suspended = reader.sees_any_suspended()
  var gone = List<JobId>()
  for id in book.line.map(waiter => waiter.id) {
    if not reader.sees(:alive(id)) {
      book.leave_line(id)
      gone.push(id)
    } else if has_suspended {
      book.set_suspended(id, reader.sees(:suspended(id)))
    }
  }

  gone
}

// A job counts as alive while either part is held. Its processes share `file`, which may outlive
// the wrapper. But a file can be removed, so the wrapper also holds a sign. That isn't shared too,
// because a wrapper inside the job couldn't pass on a folder's descriptor.
pub type JobLock { pub readonly file: io.File, sign: signs.Held }

pub fn Store.keep_alive(self, id: JobId) -> JobLock {
  claim if succeeds {
    result.file.name == @path_of(:lock(id)).display()
      and (last io.File.lock(file, _, is_shared) returned _
        and file.handle == result.file.handle
        and not is_shared)
      and Disk.lock(_, Sign.alive(id).byte(), 1, :shared) returned :done
  }

  file = @open_lock(id, create: true)
  file.lock(wait: 0s)
  JobLock { file, sign: signs.hold(@folder, :alive(id)) }
}

// All that can be told without a turn. It misses a job whose processes have outlived its wrapper.
fn Store.seems_alive(self, id: JobId) -> Bool { signs.Reader(@folder).sees(:alive(id)) }

// Only call this in a turn. The lock file is tested by taking its lock for a moment, so another
// command that tested it just then would take a dead job for a live one.
fn Store.is_alive(self, id: JobId) -> Bool {
  // A missing lock file isn't enough to count as dead.
  claim if succeeds and not result {
    Disk.is_locked(_, Sign.alive(id).byte(), 1) returned :unlocked
  }

  if @seems_alive(id) { return true }
  file = @open_lock(id, create: false) catch io.Error { reason: :missing, .. } { return false }

  file.lock(wait: 0s) catch io.Error { reason: :busy, .. } { return true }
  false
}

const usual_block = 4096

// How much of `volume` the record takes as a job starts: its baseline, and a block of the ledger.
pub fn Store.growth_on(self, volume: Volume, baseline: Baseline) -> Size {
  if disks.volume_of(disks.real_path(@folder)).pool != volume.pool { return 0 }
  bytes.encode(baseline).size.round_up(usual_block) + usual_block
}

pub fn Store.save_baseline(self, id: JobId, baseline: Baseline) {
  @write(:baseline(id), bytes.encode(baseline))
}

// For dead jobs, which may have left the record since they were measured.
pub fn Store.replace_baselines(self, replacements: [(Job, Baseline)]) {
  _turn = @take_turn()
  book = @saved_ledger()
  for (job, baseline) in replacements {
    if book.has(job) { @save_baseline(job.id, baseline) }
  }
}

pub fn Store.baseline(self, id: JobId) -> Baseline {
  path = @path_of(:baseline(id))
  bytes.try_decode<Baseline>(io.read(path)) else fail Damaged.unreadable(path.display())
}

// The change has been saved by now, so a failure here mustn't be reported as its failure.
fn Store.remove_files_about(self, id: JobId) {
  for file in [RecordFile.baseline(id), :lock(id)] {
    @remove(file) catch e { say("couldn't remove {e.unquoted()}") }
  }
}

expect Store { folder: "/record" }.path_of(:ledger).display() == "/record/ledger.json"
expect Store { folder: "/record" }.path_of(:lock(3)).display() == "/record/job-3.lock"
expect Store { folder: "/record" }.path_of(:baseline(3)).display() == "/record/job-3.baseline"
