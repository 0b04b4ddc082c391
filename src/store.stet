// Keeps the ledger in a folder that all the jobs share. A lock on that folder guards it.
//
// Each job also has a lock of its own, which the kernel releases when the job ends, however it
// ends. So losing a promise takes no write to a disk that may be full, and no process ID is kept.
import bytes
import io
import json
import settings
import ./growth { Baseline }
import ./ledger { JobId, Ledger }
import ./messages { say }

pub type Store { pub readonly folder: Path }

pub type Damaged = unreadable(path: Text) | removed(path: Text)

pub Damaged is Shown {
  fn text(self) -> Text {
    match self {
      :unreadable(path) => "{path} is damaged, or is from a newer version"
      :removed(path) => "{path} was removed while jobs were running, so they have to end first"
    }
  }
}

// XDG_STATE_HOME is ignored on purpose. Cron and a login shell often disagree about it, and their
// jobs would then not see each other's promises.
pub fn Store.open() -> Store {
  folder = settings.path("DISKPROMISE_DIR")
    else settings.path("HOME/.local/state/diskpromise")
    else fail settings.invalid("DISKPROMISE_DIR", "it has to be set if HOME isn't")
  io.make_folders(folder)
  Store { folder }
}

pub fn Store.read(self) -> Ledger {
  _lock = io.lock("{@folder}/")
  @load()
}

// The only way to change the record. Nobody else can read or change it while `f` runs, and nothing
// is saved if `f` fails.
pub fn Store.change<T: Owned, E>(self, f: fn(edit Ledger) -> T fails E) -> T {
  _lock = io.lock("{@folder}/")
  before = @load()
  var after = copy before
  answer = f(edit after)
  @save(after)
  for job in before.jobs {
    if after.job(job.id) is none { @remove_files_about(job.id) }
  }

  answer
}

fn Store.ledger_path(self) -> Path { "{@folder}/ledger.json" }

fn Store.save(self, book: Ledger) {
  claim if succeeds { io.save(@ledger_path(), json.encode(book)) returned _ }

  io.save(@ledger_path(), json.encode(book))
}

fn Store.load(self) -> Ledger {
  saved = io.read(@ledger_path()) catch io.Error { reason: :missing, .. } {
    if @is_folder_locked(0, lockable_bytes) { fail Damaged.removed(@ledger_path().display()) }
    return Ledger.new()
  }

  var book = json.decode_saved<Ledger>(saved) catch _ {
    fail Damaged.unreadable(@ledger_path().display())
  }

  for job in copy book.jobs {
    if job.state is :running and not @is_alive(job.id) { book.mark_dead(job.id, Clock.now()) }
  }

  book
}

fn Store.lock_path(self, id: JobId) -> Path { "{@folder}/job-{id}.lock" }

// A job counts as alive while either part is held. Its processes share `file`, which may outlive
// the wrapper. But a file can be removed, so the wrapper also locks a byte of the record's folder.
// That isn't shared too, because a wrapper inside the job couldn't pass on a folder's descriptor.
pub type JobLock { pub readonly file: io.File, folder: io.Folder }

const lockable_bytes = 1 << 61

fn byte_of(id: JobId) -> Int { id % lockable_bytes }

pub fn Store.keep_alive(self, id: JobId) -> JobLock {
  claim if succeeds {
    result.file.name == @lock_path(id).display()
      and (last io.File.lock(file, _, is_shared) returned _
        and file.handle == result.file.handle
        and not is_shared)
      and Disk.lock(_, byte_of(id), 1, :shared) returned :done
  }

  file = io.open_to_write(@lock_path(id), durable: false)
  file.lock(wait: 0s)
  folder = io.Folder.open_to_read(@folder)
  if Disk.lock(folder.handle, byte_of(id), 1, :shared) is :failed(reason) {
    fail io.error(@folder, reason)
  }

  JobLock { file, folder }
}

// These locks on ranges of bytes are independent of the one that guards the record.
fn Store.is_folder_locked(self, at: Int, count: Int) -> Bool {
  folder = io.Folder.open_to_read(@folder)
  match Disk.is_locked(folder.handle, at, count) {
    :locked => true
    :unlocked => false
    :failed(reason) => fail io.error(@folder, reason)
  }
}

fn Store.is_alive(self, id: JobId) -> Bool {
  if @is_folder_locked(byte_of(id), 1) { return true }
  file = io.open_to_write(@lock_path(id), create: false) catch io.Error { reason: :missing, .. } {
    return false
  }

  file.lock(wait: 0s) catch io.Error { reason: :busy, .. } { return true }
  false
}

fn Store.baseline_path(self, id: JobId) -> Path { "{@folder}/job-{id}.baseline" }

pub fn Store.save_baseline(self, id: JobId, baseline: Baseline) {
  io.save(@baseline_path(id), bytes.encode(baseline))
}

pub fn Store.baseline(self, id: JobId) -> Baseline {
  path = @baseline_path(id)
  bytes.try_decode<Baseline>(io.read(path)) else fail Damaged.unreadable(path.display())
}

// The change has been saved by now, so a failure here mustn't be reported as its failure.
fn Store.remove_files_about(self, id: JobId) {
  for path in [@baseline_path(id), @lock_path(id)] {
    io.remove(path, durable: false) catch e { say("couldn't remove {e.unquoted()}") }
  }
}
