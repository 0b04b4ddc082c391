// Commands tell each other things by locking bytes of the record's folder. Such a sign takes no
// turn at the record and no write, so it works on a full disk, and it goes when its holder does.
// These locks are independent of the one that guards the record.
import io
import ./ledger { JobId }

pub type Sign =
  | alive(JobId)        // held by a running or waiting job's wrapper, and by its keeper
  | suspended(JobId)    // held by a waiting job that's suspended by Ctrl-Z
  | due(JobId)          // held by a lookout, for a waiting job that its survey would start
  | crowded_out(JobId)  // the same, for one that can't fit beside the job that it's inside
  | asking_for_turn     // held by each command that's waiting for a turn, unless it gives way

// The 2^62 bytes that can be locked are laid out as follows. Jobs that an earlier version started
// may be holding any of them, so no byte may change its meaning.
//
//   the first half       alive, a byte for each job
//   four sixteenths      suspended, due, crowded_out and asking_for_turn, one of them in each
//   the last quarter     fresh surveys, a timeline for each job
const lockable_bytes = 1 << 62
const alive_bytes = lockable_bytes / 2
const area_bytes = lockable_bytes / 16
const suspended_area = alive_bytes
const due_area = suspended_area + area_bytes
const crowded_out_area = due_area + area_bytes
const asking_area = crowded_out_area + area_bytes
const first_timeline = asking_area + area_bytes

pub fn Sign.byte(self) -> Int {
  match self {
    :alive(id) => id % alive_bytes
    :suspended(id) => suspended_area + id % area_bytes
    :due(id) => due_area + id % area_bytes
    :crowded_out(id) => crowded_out_area + id % area_bytes
    :asking_for_turn => asking_area
  }
}

// A timeline has a byte for each millisecond, and starts again after about 35 years. It's twice
// that long, so that a lock which begins near the end stays out of the next job's.
const cycle_ms = 1 << 40
const timeline_bytes = 2 * cycle_ms
const timelines = (lockable_bytes - first_timeline) / timeline_bytes

fn timeline_byte(id: JobId, time: Moment) -> Int {
  first_timeline + id % timelines * timeline_bytes + time.ms().floor_mod(cycle_ms)
}

// Signs that stand until this is dropped.
pub type Held { folder: io.Folder }

// `record` is the record's folder.
pub fn hold(record: Path, sign: Sign) -> Held {
  claim if succeeds { Disk.lock(_, sign.byte(), 1, :shared) returned :done }

  folder = io.Folder.open_to_read(record)
  lock_bytes(record, folder, sign.byte(), 1)
  Held { folder }
}

pub fn hold_all(record: Path, all: [Sign]) -> Held {
  folder = io.Folder.open_to_read(record)
  for sign in all { lock_bytes(record, folder, sign.byte(), 1) }
  Held { folder }
}

// Shows that the disk where job `id` runs needs no other survey for this long. It locks that
// stretch of the job's timeline, so it runs out by itself, even if its holder is frozen.
pub fn hold_fresh_survey(record: Path, id: JobId, time: Duration) -> Held {
  folder = io.Folder.open_to_read(record)
  lock_bytes(record, folder, timeline_byte(id, Clock.now()), time.ms() + 1)
  Held { folder }
}

fn lock_bytes(record: Path, folder: io.Folder, at: Int, count: Int) {
  claim before Disk.lock(_, _, _, mode) { mode is :shared }

  if Disk.lock(folder.handle, at, count, :shared) is :failed(reason) {
    fail io.error(record, reason)
  }
}

// Tells which signs are held now. Each test, and each drop of a reader, goes through all the
// folder's locks, so use one reader for a whole line.
pub type Reader { record: Path, folder: io.Folder }

pub fn Reader.new(record: Path) -> Reader {
  Reader { record, folder: io.Folder.open_to_read(record) }
}

pub fn Reader.sees(self, sign: Sign) -> Bool { @is_locked(sign.byte(), 1) }

pub fn Reader.sees_any_alive(self) -> Bool { @is_locked(0, alive_bytes) }

pub fn Reader.sees_any_suspended(self) -> Bool { @is_locked(suspended_area, area_bytes) }

pub fn Reader.sees_fresh_survey(self, id: JobId) -> Bool {
  @is_locked(timeline_byte(id, Clock.now()), 1)
}

fn Reader.is_locked(self, at: Int, count: Int) -> Bool {
  match Disk.is_locked(@folder.handle, at, count) {
    :locked => true
    :unlocked => false
    :failed(reason) => fail io.error(@record, reason)
  }
}
