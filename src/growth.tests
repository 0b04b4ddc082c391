const started = Moment.from_seconds(100)
const before = started - 10s
const after = started + 10s

fn file(inode: Int, allocated: Size, created: Moment?, written: Moment = after) -> File {
  File { id: FileId { device: 1, inode }, allocated, created, modified: written, changed: written }
}

// The folder began with inode 1, which had 50 bytes.
fn baseline() -> Baseline {
  var found = Baseline {}
  found.add(file(1, 50, before, written: before))
  found
}

fn written(seen: File) -> Size { baseline().written(seen, started) }

test "a new file counts whole" { expect written(file(2, 30, after)) == 30 }

test "an old file counts by how much it has grown" {
  expect written(file(1, 80, before)) == 30
  expect written(file(1, 50, before)) == 0
  expect written(file(1, 20, before)) == 0
}

test "a new file that has a removed file's inode counts whole" {
  expect written(file(1, 50, after)) == 50
}

test "an old file that's moved or linked in doesn't count" {
  expect written(file(2, 30, each(before, started))) == 0
}

test "an old file with dates in the future doesn't count" {
  misdated = file(1, 50, started + 1000h, written: started + 1000h)
  var found = Baseline {}
  found.add(misdated)
  expect found.written(misdated, started) == 0
}

test "without a creation time, a file is new if it's unknown and was written since" {
  expect written(file(2, 30, none)) == 30
  expect written(file(2, 30, none, written: before)) == 0
  expect written(File { ..file(2, 30, none), changed: before }) == 0
  expect written(file(1, 80, none)) == 30
}

test "an old file that's emptied or moved in counts from the size that it was seen at" {
  var followed = baseline()
  inode = each(1, 2)
  expect followed.follow(file(inode, 10, before), started)
  expect followed.written(file(inode, 10, before), started) == 0
  expect not followed.follow(file(inode, 40, before), started)
  expect followed.written(file(inode, 40, before), started) == 30
}

test "a new file never joins the baseline" {
  var followed = baseline()
  expect not followed.follow(file(each(1, 2), 10, after), started)
}

test "each file counts once, whatever names it's met under" (names: List<u8>) {
  var tally = Tally.new(), total = 0
  for name in names {
    total += tally.count(FileId { device: name % 2, inode: name % 3 }, 7)
  }

  expect total == 7 * Set.of(names.map(name => name % 6)).size
}

test "a job that wrote none of a file leaves it for the one that did" {
  var tally = Tally.new()
  id = FileId { device: 1, inode: 1 }
  expect tally.count(id, 0) == 0
  expect tally.count(id, 9) == 9
}

test "a changing file counts by the less that two passes saw, unless its inode was used again" {
  var changing = Changing.new()
  changing.add(file(2, 30, after), 30)
  expect changing.confirm(file(2, 40, after), 40) == 30
  expect changing.confirm(file(2, 20, after), 20) == 20
  expect changing.confirm(file(3, 30, after), 30) == 0
  expect changing.confirm(file(2, 30, after + 1s), 30) == 0
}
