import file_details
import system { FakeDisk, FakeEnv }

const block = 4096

with Fs, Disk, FileInfo, FileControl = FakeDisk.new(),
  Env = FakeEnv { vars: Map.of_pairs([("DISKPROMISE_DIR", "/record")]), arguments: [] }

fn start(folder: Str, blocks: Size) -> Ticket {
  records = Store.open()
  records.change((edit book) => book.margin = 0)
  io.make_folders(system.any_path(folder))
  request = Request {
    name: "export",
    folder,
    volume: disks.volume_of(folder),
    peak: blocks * block,
  }

  admit(records, request)
}

fn write(path: Path, blocks: Size) { io.save(path, List.filled(blocks * block, u8(1))) }

fn promised_blocks() -> Int {
  records = Store.open()
  book = records.read()
  volume = disks.volume_of("/")
  book.promised(volume.pool, survey(records, book, volume)) / block
}

test "a promise shrinks as files grow, and comes back when they're removed" {
  _ticket = start("/a", 10)
  expect promised_blocks() == 10
  write("/a/part", 4)
  expect promised_blocks() == 6
  io.remove_tree("/a")
  expect promised_blocks() == 10
}

test "files that were there before neither spend the promise nor add to it" {
  io.make_folders("/a")
  write("/a/old", 7)
  _ticket = start("/a", 10)
  expect promised_blocks() == 10
  write("/a/new", 4)
  io.remove("/a/old")
  expect promised_blocks() == 6
}

test "hard links count once, within a job and between jobs" {
  _tickets = (start("/a", 10), start("/b", 10))
  write("/a/part", 4)
  file_details.make_hard_link("/a/part", "/a/again")
  file_details.make_hard_link("/a/part", "/b/again")
  expect promised_blocks() == 16
}

test "a promise ends when its lock is closed" {
  ticket = start("/a", 10)
  write("/a/part", 4)
  _ = take ticket
  expect promised_blocks() == 0
  expect io.read("/a/part").size == 4 * block
}

test "a job that can't be measured keeps its whole promise" {
  _ticket = start("/a", 10)
  write("/a/part", 4)
  if each(true, false) {
    file_details.chmod("/a", 0)
  } else {
    io.save("/record/job-1.baseline", "?")
  }

  expect promised_blocks() == 10
}
