const started = Moment.from_seconds(100)
const looked = started + 10s
const id = FileId { device: 1, inode: 7 }

// A file with two names, one of which was put in this job's folder at `named`.
fn linked(created: Moment, named: Moment, names_here: Int = 1) -> Linked {
  changed = looked + 5s
  file = File { id, allocated: 80, created, modified: changed, changed, links: 2 }
  Linked { file, written: 80, names_here, named_by: named }
}

fn previous_look() -> PreviousLook {
  PreviousLook { began: looked - 500ms, ended: looked, own: Tally.new() }
}

fn origin(file: Linked, was_counted: Bool = false) -> Origin {
  var previous = previous_look()
  if was_counted { _ = previous.own.count(id, 80) }
  file.origin(Baseline {}, started, previous)
}

test "a file that the previous look counted is the job's, unless its inode was used again" {
  expect origin(linked(looked - 1s, looked + 2s), was_counted: true) == :here
  expect origin(linked(looked + 1s, looked + 2s), was_counted: true) == :unknown(looked + 2s, 2)
}

test "a file that was somewhere else at the previous look isn't the job's" {
  expect origin(linked(looked - 1s, looked + 2s)) == :elsewhere
}

test "a file that was made during the previous look may only have been missed" {
  expect origin(linked(looked - 100ms, looked + 2s)) == :unknown(looked + 2s, 2)
}

test "a file is the job's if its folder hasn't changed since it was made" {
  expect origin(linked(looked + 1s, looked + 1s)) == :here
}

test "a link that's made in the tick that its file was says nothing" {
  expect origin(linked(looked + 5s, looked + 5s)) == :unknown(looked + 5s, 2)
}

test "a verdict outlasts the file's other names, but not the file" {
  borrowed = linked(looked - 1s, looked + 2s)
  verdict = borrowed.verdict(:elsewhere, Baseline {}) else panic("it needs one")
  baseline = Baseline { verdicts: Map.of_pairs([(id.inode, verdict)]) }
  previous = previous_look()
  expect Linked { ..borrowed, names_here: 2 }.origin(baseline, started, previous) == :elsewhere
  expect linked(looked + 3s, looked + 4s, 2).origin(baseline, started, previous) == :here
}

test "a file of unknown origin is only awarded if several jobs have all its names" {
  (early, late) = (linked(looked, looked + 1s), linked(looked, looked + 2s))
  expect award([(1, late), (2, early)]) == [(2, early)]
  expect award([(1, Linked { ..late, names_here: each(1, 2) })]).is_empty()
  expect award([(1, late), (2, Linked { ..early, file: File { ..early.file, links: 3 } })])
    .is_empty()
}
