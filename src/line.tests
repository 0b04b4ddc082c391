import json
import ./ledger { Space }

const now = Moment.epoch()

fn ask(folder: Str, peak: Size, enclosing: [JobId] = [], pool: Str = "a") -> Request {
  Request { name: "export", folder, volume: Volume { pool, mount_point: "/" }, peak, enclosing }
}

// A disk that had 250 bytes available, before `taken` were written. Job 1 wrote `by_first` of them.
fn seen(taken: Size = 0, by_first: Size = 0) -> Survey {
  space = Space { total: 1000, used: 740 + taken, free: 260 - taken }
  Survey { space, written: Map.of_pairs([(1, by_first)]) }
}

fn running(request: Request) -> Ledger {
  var book = Ledger.new()
  book.margin = 10
  _ = book.admit(request, seen(), now)
  book
}

fn join(edit book: Ledger, request: Request) -> Request {
  Request { ..request, place: book.join(request, now) }
}

test "jobs start in line order, with the numbers that they joined with" {
  var book = running(ask("/a", 100))
  second = join(edit book, ask("/b", 200))
  third = join(edit book, ask("/c", 80))
  expect book.available("a", seen()) == 150
  expect book.admit(second, seen(), now) fails :no_room(150)
  expect book.admit(ask("/d", 1), seen(), now) fails :held_back(2)
  expect book.admit(ask("/b/mounted", 200, pool: "b"), seen(), now).id == 4
  book.remove(1)
  expect book.admit(third, seen(), now) fails :held_back(2)
  expect book.admit(second, seen(), now).id == 2
  expect book.admit(third, seen(), now) fails :no_room(50)
  book.remove(2)
  expect book.admit(third, seen(), now).id == 3
  expect book.line.is_empty()
}

test "a later run may have the room and the folders that the line doesn't need" {
  var book = running(ask("/a/x", 50))
  _ = join(edit book, ask("/a", 100))
  expect book.admit(each(ask("/b", 101), ask("/a/y", 0)), seen(), now) fails :held_back(2)
  expect book.admit(ask("/b", 100), seen(), now).id == 3
}

test "a stuck job keeps its place, and holds nobody back meanwhile" {
  var book = running(ask("/a", 150))
  _ = join(edit book, ask("/b", 200))
  expect book.admit(ask("/c", 10), seen(120, by_first: 120), now) fails :held_back(2)
  if each(true, false) { book.remove(1) } else { book.mark_dead(1, now) }
  expect book.admit(ask("/b/c", 100), seen(120, by_first: 120), now).id == 3
  expect book.admit(ask("/d", 10), seen(50), now) fails :held_back(2)
  expect book.admit(ask("/d", 10), seen(51), now).id == 4
}

test "a suspended job keeps its place, and holds nobody back until it's resumed" {
  var book = running(ask("/a", 100))
  _ = join(edit book, ask("/b", 200))
  book.set_suspended(2, true)
  expect book.admit(ask("/b", 80), seen(), now).id == 3
  fourth = join(edit book, ask("/d", 200))
  book.set_suspended(2, false)
  for id in [1, 3] { book.remove(id) }
  expect book.admit(fourth, seen(), now) fails :held_back(2)
}

test "the reason for a wait is the first that applies" {
  var book = running(ask("/a", 100))
  for (folder, peak) in [("/a", 251), ("/a", 251), ("/a", 250), ("/b", 151), ("/b", 150)] {
    _ = join(edit book, ask(folder, peak))
  }

  book.set_suspended(2, true)
  expect book.line.map(waiter => waiter.why(book, seen())) == Why.all
}

test "a job isn't stuck for the room that a survey may have missed" {
  var book = running(ask("/a", 100))
  _ = join(edit book, ask("/b", 250))
  expect book.admit(
    ask("/c", 1),
    Survey { ..seen(30, by_first: 20), doubt: 10 },
    now,
  ) fails :held_back(2)
}

test "a nested job is stuck if its outer job's promise leaves it no room" {
  var book = running(ask("/a", 100))
  _ = join(edit book, ask("/b", 151, enclosing: [1]))
  expect book.admit(ask("/c", 1), seen(), now).id == 3
  _ = join(edit book, ask("/d", 150, enclosing: [1]))
  expect book.admit(ask("/e", 1), seen(), now) fails :held_back(4)
}

test "the line doesn't hold back more, or a run inside a job that's running on any disk" {
  var book = running(ask("/a", 100))
  _ = join(edit book, ask("/b", 200))
  _ = book.admit(ask("/other", 1, pool: "b"), seen(), now)
  book.extend(1, 20, "a", seen())
  outer = each(1, 3)
  expect book.admit(ask("/b", 60, enclosing: [outer]), seen(), now).id == 4
  book.mark_dead(outer, now)
  expect book.admit(ask("/d", 1, enclosing: [outer, 2, 9]), seen(), now) fails :held_back(2)
}

test "a record with nobody waiting is saved as it was before there was a line" {
  saved = `{"margin":5,"jobs":[],"next_id":7}`
  expect json.encode(json.decode_saved<Ledger>(saved)) == saved
}

test "a line of the largest jobs can be added up, on a disk that claims to be endless" {
  var book = running(ask("/a", 100))
  space = Space { total: Int.max_value(), used: 0, free: Int.max_value() }
  endless = Survey { ..seen(50, by_first: 50), space }
  for _ in 0..130 { _ = join(edit book, ask("/a", 1 << 56)) }
  expect book.admit(ask("/b", 1), endless, now) fails :held_back(2)
}
