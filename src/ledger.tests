const now = Moment.epoch()

fn ledger_with_margin(margin: Size) -> Ledger { Ledger { ..Ledger.new(), margin } }

fn ask(folder: Str, peak: Size, pool: Str = "a") -> Request {
  Request { name: "export", folder, volume: Volume { pool, mount_point: "/" }, peak }
}

// A disk of 1,000 bytes.
fn seen(free: Int, written: [(Int, Size)] = []) -> Survey {
  Survey { space: Space { total: 1000, used: 1000 - free, free }, written: Map.of_pairs(written) }
}

test "the third export is refused, though each would fit alone" {
  var ledger = ledger_with_margin(10)
  expect ledger.admit(ask("/a", 40), seen(100), now).id == 1
  expect ledger.admit(ask("/b", 40), seen(100), now).id == 2
  expect ledger.admit(ask("/c", 40), seen(100), now) fails :no_room(10)
  expect ledger.admit(ask("/c", 11), seen(100), now) fails :no_room(10)
  expect ledger.admit(ask("/c", 10), seen(100), now).id == 3
}

test "writing what was promised leaves as much available as before" {
  var ledger = ledger_with_margin(10)
  _ = ledger.admit(ask("/a", 40), seen(100), now)
  written = each(0, 1, 39, 40)
  expect ledger.available("a", seen(100 - written, [(1, written)])) == 50
}

test "a job that outgrows its promise doesn't shrink the others'" {
  var ledger = ledger_with_margin(10)
  for folder in ["/a", "/b"] { _ = ledger.admit(ask(folder, 40), seen(100), now) }
  expect ledger.promised("a", seen(30, [(1, 70)])) == 40
  expect ledger.admit(ask("/c", 0), seen(30, [(1, 70)]), now) fails :no_room(-20)
}

test "a dead job frees its promise and its folder" {
  var ledger = ledger_with_margin(10)
  _ = ledger.admit(ask("/a", 90), seen(100), now)
  ledger.mark_dead(1, now)
  expect ledger.admit(ask("/a", 61), seen(70, [(1, 30)]), now) fails :no_room(60)
  expect ledger.admit(ask("/a", 60), seen(70, [(1, 30)]), now).id == 2
}

test "each disk has its own promises" {
  var ledger = ledger_with_margin(10)
  _ = ledger.admit(ask("/a", 90), seen(100), now)
  expect ledger.admit(ask("/a/mounted", 90, pool: "b"), seen(100), now).id == 2
}

test "a promise that an empty disk couldn't keep is told apart" {
  var ledger = ledger_with_margin(10)
  expect ledger.admit(ask("/a", 990), seen(100), now) fails :no_room(90)
  expect ledger.admit(ask("/a", 991), seen(100), now) fails :larger_than_disk
}

test "jobs take turns in folders that overlap" {
  var ledger = ledger_with_margin(0)
  _ = ledger.admit(ask("/data/out", 1), seen(100), now)
  folder = each("/", "/data", "/data/out", "/data/out/part")
  expect ledger.admit(ask(folder, 1), seen(100), now) fails :folder_in_use(1)
  expect ledger.admit(ask("/data/out2", 1), seen(100), now).id == 2
}

test "an id isn't used again" {
  var ledger = ledger_with_margin(0)
  _ = ledger.admit(ask("/a", 1), seen(100), now)
  ledger.remove(1)
  expect ledger.job(1) is none
  expect ledger.admit(ask("/a", 1), seen(100), now).id == 2
}

test "a job takes what's available, up to its most, and is refused as for its size alone" {
  var ledger = ledger_with_margin(10)
  _ = ledger.admit(ask("/a", 40), seen(100), now)
  survey = seen(70, [(1, 30)])
  (up_to, peak) = each((20, 20), (49, 49), (50, 50), (51, 50), (1 << 56, 50))
  expect ledger.admit(Request { ..ask("/b", 51), up_to: 1 << 56 }, survey, now) fails :no_room(50)
  expect ledger.admit(Request { ..ask("/b", 20), up_to }, survey, now).peak == peak
  expect ledger.available("a", survey) == 50 - peak
}

test "more is granted up to what's available" {
  var ledger = ledger_with_margin(10)
  for folder in ["/a", "/b"] { _ = ledger.admit(ask(folder, 40), seen(100), now) }
  expect ledger.extend(2, 11, "a", seen(100)) fails :no_room(10)
  ledger.extend(2, 10, "a", seen(100))
  expect ledger.jobs.map(job => job.peak) == [40, 50]
}

test "a job that has outgrown its peak still gets all that it asks for" {
  var ledger = ledger_with_margin(0)
  _ = ledger.admit(ask("/a", 40), seen(100), now)
  ledger.extend(1, 20, "a", seen(30, [(1, 70)]))
  expect ledger.promised("a", seen(30, [(1, 70)])) == 20
}

test "a dead or unknown job gets no more" {
  var ledger = ledger_with_margin(0)
  _ = ledger.admit(ask("/a", 40), seen(100), now)
  ledger.mark_dead(1, now)
  expect ledger.extend(each(1, 2), 1, "a", seen(100)) fails :not_running
}

test "the largest promise fits on a disk that claims to be endless, and can't grow" {
  var ledger = ledger_with_margin(0)
  endless = Survey {
    space: Space { total: Int.max_value(), used: 0, free: Int.max_value() },
    written: Map(),
  }

  request = each(ask("/a", 1 << 56), Request { ..ask("/a", 0), up_to: 1 << 56 })
  expect ledger.admit(request, endless, now).peak == 1 << 56
  expect ledger.extend(1, 1, "a", endless) fails :too_large
}
