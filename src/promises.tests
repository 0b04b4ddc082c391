import file_details
import io
import sim
import system { FakeDisk, FakeEnv, FileTime }

const block = 4096

with Fs, Disk, FileInfo, FileControl = FakeDisk.new(),
  Env = FakeEnv { vars: Map.of_pairs([("DISKPROMISE_DIR", "/record")]), arguments: [] }

fn request_for(folder: Str, blocks: Size) -> Request {
  io.make_folders(system.any_path(folder))
  Request { name: "export", folder, volume: disks.volume_of(folder), peak: blocks * block }
}

fn admit_now(records: Store, request: Request) -> Ticket {
  var applicant = Applicant.new(request, 0s)
  admit(records, edit applicant)
}

fn start(folder: Str, blocks: Size) -> Ticket {
  records = Store.open()
  records.change((edit book) => book.margin = 0)
  admit_now(records, request_for(folder, blocks))
}

fn write(path: Path, blocks: Size) { io.save(path, List.filled(blocks * block, u8(1))) }

fn promised_blocks() -> Int {
  records = Store.open()
  book = records.read()
  volume = disks.volume_of("/")
  book.promised(volume.pool, survey(records, book, volume, 0)) / block
}

test "a promise shrinks as files grow, and comes back when they're removed" {
  _ticket = start("/a", 10)
  expect promised_blocks() == 10
  write("/a/part", 4)
  expect promised_blocks() == 6
  io.remove_tree("/a")
  expect promised_blocks() == 10
}

test "files that were there before neither spend the promise nor add to it" {
  io.make_folders("/a")
  write("/a/old", 7)
  _ticket = start("/a", 10)
  expect promised_blocks() == 10
  write("/a/new", 4)
  io.remove("/a/old")
  expect promised_blocks() == 6
}

test "hard links count once, within a job and between jobs" {
  _tickets = (start("/a", 10), start("/b", 10))
  write("/a/part", 4)
  file_details.make_hard_link("/a/part", "/a/again")
  file_details.make_hard_link("/a/part", "/b/again")
  expect promised_blocks() == 16
}

test "a promise ends when its lock is closed" {
  ticket = start("/a", 10)
  write("/a/part", 4)
  _ = take ticket
  expect promised_blocks() == 0
  expect io.read("/a/part").size == 4 * block
}

test "a job that can't be measured keeps its whole promise" {
  _ticket = start("/a", 10)
  write("/a/part", 4)
  if each(true, false) {
    file_details.chmod("/a", 0)
  } else {
    io.save("/record/job-1.baseline", "?")
  }

  expect promised_blocks() == 10
}

test "a job's first file counts, though the files' clock is a tick behind" {
  records = Store.open()
  request = request_for("/a", 10)
  records.change((edit book) => book.margin = 0)

  // The admission's two saves are instant, as on tmpfs, or they'd outlast the tick by themselves.
  for _ in 0..4 { Disk.sync_yielding.answer_next(:done) }
  _ticket = admit_now(records, request)
  lagging = FileTime.of(Clock.now() - 10ms)
  write("/a/part", 4)
  file_details.set_times("/a/part", lagging, lagging)
  expect promised_blocks() == 6
}

// Adds 4 blocks to a file in a folder, or removes it.
type Change = grow(Path, name: Text) | remove(Path, name: Text)

// It can't use io.save or io.remove, which wait.
fn Change.make(self) {
  match self {
    :grow(folder, name) =>
      io.Folder.open_to_edit(folder).open_to_write(name).add(List.filled(4 * block, u8(1)))
    :remove(folder, name) =>
      expect FileControl.remove_in(io.Folder.open_to_edit(folder).handle, name) is :done
  }
}

// Plays jobs that keep working while they're measured. Each change is made just before the
// reading of a file, or of the free space, that has its number.
type BusyJobs { changes: List<(Int, Change)>, readings: Int = 0 }

fn BusyJobs.before_reading(edit self) {
  @readings += 1
  for (reading, change) in @changes {
    if reading == @readings {
      change.make() catch e { panic("{e}") }
    }
  }
}

BusyJobs is FileInfo {
  fn stat(edit self, at: system.At, follow: Bool) -> FileInfo.stat {
    @before_reading()
    FileInfo.stat(at, follow)
  }

  fn disk_space(edit self, path: Path) -> FileInfo.disk_space {
    @before_reading()
    FileInfo.disk_space(path)
  }

  forward stat_of,
    id_of,
    open_parent,
    read_folder,
    read_names,
    read_link_in,
    get_attribute,
    read_attributes,
    check_access,
    has_writer_in,
    real_path_of,
    take_cause,
    forget_causes,
    are_new_files_private
}

const max_readings = 30

// Jobs 1 and 2 are promised 10 blocks each, and job 1 has written 4. That leaves 10 available.
fn start_two_jobs() -> List<Ticket> {
  tickets: List<Ticket> = [start("/a", 10), start("/b", 10)]
  write("/a/part", 4)
  _ = tasks.sleep(1s)
  Fs.free_bytes = 26 * block + block / 2  // The half is for the record.
  tickets
}

// Asks for a new job, or for more for job 2.
fn is_granted(as_new_job: Bool, blocks: Size, changes: [(Int, Change)]) -> Bool {
  records = Store.open()
  request = request_for("/c", blocks)
  var jobs = BusyJobs { changes }
  granted = with FileInfo = edit jobs {
    if as_new_job { _ = admit_now(records, request) } else { extend(records, 2, request.peak) }
    true
  } catch Refusal(_) {
    false
  }

  expect jobs.readings <= max_readings  // So a test that tries each reading leaves none out.
  granted
}

test "a file that grows or is removed during a measurement doesn't make room" {
  _tickets = start_two_jobs()
  change = each(Change.grow("/a", "part"), :grow("/b", "part"), :remove("/a", "part"))
  changes = [(each(1..=max_readings), change)]
  expect not is_granted(each(true, false), 11, changes)
}

test "a file that grows or is removed during a measurement hides no more than its size" {
  _tickets = start_two_jobs()
  change = each(Change.grow("/a", "part"), :grow("/b", "part"), :remove("/a", "part"))
  changes = [(each(1..=max_readings), change)]
  expect is_granted(each(true, false), 6, changes)
}

test "with nothing changing, all that's available is granted" {
  _tickets = start_two_jobs()
  expect is_granted(each(true, false), 10, [])
}

// One pass then counts blocks that were free at both of its readings of the free space.
test "a file that grows and one that's removed during a measurement don't make room" {
  set_time_limit(120s)
  _tickets = start_two_jobs()
  (grown, removed) = each(("/a", "/a"), ("/b", "/a"), ("/b", "/b"))
  grows_at = each(1..=max_readings)
  changes = [
    (grows_at, Change.grow(system.any_path(grown), "part")),
    (each(grows_at..=max_readings), Change.remove(system.any_path(removed), "part")),
  ]

  expect not is_granted(each(true, false), 11, changes)
}

test "a file that was written a moment ago still counts, even in a close call" {
  _tickets = start_two_jobs()
  Change.grow("/b", "part").make()
  expect is_granted(each(true, false), 10, [])
}

test "the folders are only scanned twice in a close call" {
  _tickets = start_two_jobs()
  Change.grow("/b", "part").make()
  (blocks, readings) = each((6, 2), (7, 4), (11, 2))
  before = FileInfo.disk_space.calls.size
  _ = is_granted(false, blocks, [])
  expect FileInfo.disk_space.calls.size - before == readings
}

test "files that change during a measurement don't give away a waiting job's room" {
  set_time_limit(120s)
  _tickets = start_two_jobs()
  var waiter = Applicant.new(request_for("/a", 10), 1h)
  expect admit(Store.open(), edit waiter) fails Refusal.folder_in_use(1)
  grows_at = each(1..=max_readings)
  changes = [
    (grows_at, Change.grow("/b", "part")),
    (each(grows_at..=max_readings), Change.remove("/a", "part")),
  ]

  expect not is_granted(true, 1, changes) and waiter.standing.place()?.id == 3
}

// Starts a job that takes what it can, and returns its peak in whole blocks.
fn blocks_taken(least: Size, most: Size, changes: [(Int, Change)] = []) -> Int {
  request = Request { ..request_for("/c", least), up_to: most * block }
  var jobs = BusyJobs { changes }
  ticket = with FileInfo = edit jobs { admit_now(Store.open(), request) }
  expect jobs.readings <= max_readings
  ticket.job.peak / block
}

test "files that change during a measurement don't add to a job's extra" {
  set_time_limit(120s)
  _tickets = start_two_jobs()
  (grown, removed) = each(("/a", "/a"), ("/b", "/a"), ("/b", "/b"))
  grows_at = each(1..=max_readings)
  changes = [
    (grows_at, Change.grow(system.any_path(grown), "part")),
    (each(grows_at..=max_readings), Change.remove(system.any_path(removed), "part")),
  ]

  expect blocks_taken(1, 100, changes) <= 10
}

// Job 1's file counts for nothing in a second pass, if it only began to change after the first.
test "a second pass for the extra never stops a job, and costs no more than was changing" {
  sim.set_max_delay(0ms)  // So job 2's file is still fresh after the readings have been counted.
  _tickets = start_two_jobs()
  write("/a/part", 6)
  _ = tasks.sleep(1s)
  Change.grow("/b", "part").make()
  too_large = request_for("/c", 11)
  var first_pass = BusyJobs { changes: [] }
  with FileInfo = edit first_pass {
    expect admit_now(Store.open(), too_large) fails Refusal.no_room(_)
  }

  changes = [(first_pass.readings + 1, Change.grow("/a", "part"))]
  expect blocks_taken(each(1, 6), 100, changes) == 6
}

test "a job's extra is all that's available, and only takes a second pass in a close call" {
  _tickets = start_two_jobs()
  (is_changing, most, readings) = each((false, 100, 2), (true, 6, 2), (true, 7, 4), (true, 100, 4))
  if is_changing { Change.grow("/b", "part").make() }
  before = FileInfo.disk_space.calls.size
  expect blocks_taken(1, most) == min(most, 10)
  expect FileInfo.disk_space.calls.size - before == readings
}

test "a job's folder isn't made again on another disk" {
  request = request_for("/tmp/a", 1)
  Store.open().change((edit book) => book.margin = 0)
  expect admit_now(Store.open(), Request { ..request, folder: "/gone/a" }) fails io.Error {
    reason: :missing,
    ..,
  }

  expect not io.exists("/gone")
}
