import json
import ./ledger { Space }

const now = Moment.epoch()

fn ask(folder: Str, peak: Size, enclosing: [JobId] = [], pool: Str = "a") -> Request {
  Request { name: "export", folder, volume: Volume { pool, mount_point: "/" }, peak, enclosing }
}

// A disk that had 250 bytes available, before `taken` were written. Job 1 wrote `by_first` of them.
fn seen(taken: Size = 0, by_first: Size = 0) -> Survey {
  space = Space { total: 1000, used: 740 + taken, free: 260 - taken }
  Survey { space, written: Map.of_pairs([(1, by_first)]) }
}

fn running(request: Request) -> Ledger {
  var book = Ledger.new()
  book.margin = 10
  _ = book.admit(request, seen(), now)
  book
}

fn join(edit book: Ledger, request: Request) -> Request {
  Request { ..request, place: book.join(request, now) }
}

test "jobs start in line order, with the numbers that they joined with" {
  var book = running(ask("/a", 100))
  second = join(edit book, ask("/b", 200))
  third = join(edit book, ask("/c", 80))
  expect book.available("a", seen()) == 150
  expect book.admit(second, seen(), now) fails :no_room(150)
  expect book.admit(ask("/d", 1), seen(), now) fails :held_back(2)
  expect book.admit(ask("/b/mounted", 200, pool: "b"), seen(), now).id == 4
  book.remove(1)
  expect book.admit(third, seen(), now) fails :held_back(2)
  expect book.admit(second, seen(), now).id == 2
  expect book.admit(third, seen(), now) fails :no_room(50)
  book.remove(2)
  expect book.admit(third, seen(), now).id == 3
  expect book.line.is_empty()
}

test "a later run may have the room and the folders that the line doesn't need" {
  var book = running(ask("/a/x", 50))
  _ = join(edit book, ask("/a", 100))
  expect book.admit(each(ask("/b", 101), ask("/a/y", 0)), seen(), now) fails :held_back(2)
  expect book.admit(ask("/b", 100), seen(), now).id == 3
}

test "a stuck job keeps its place, and holds nobody back meanwhile" {
  var book = running(ask("/a", 150))
  _ = join(edit book, ask("/b", 200))
  expect book.admit(ask("/c", 10), seen(120, by_first: 120), now) fails :held_back(2)
  if each(true, false) { book.remove(1) } else { book.mark_dead(1, now) }
  expect book.admit(ask("/b/c", 100), seen(120, by_first: 120), now).id == 3
  expect book.admit(ask("/d", 10), seen(50), now) fails :held_back(2)
  expect book.admit(ask("/d", 10), seen(51), now).id == 4
}

test "a suspended job keeps its place, and holds nobody back until it's resumed" {
  var book = running(ask("/a", 100))
  _ = join(edit book, ask("/b", 200))
  book.set_suspended(2, true)
  expect book.admit(ask("/b", 80), seen(), now).id == 3
  fourth = join(edit book, ask("/d", 200))
  book.set_suspended(2, false)
  for id in [1, 3] { book.remove(id) }
  expect book.admit(fourth, seen(), now) fails :held_back(2)
}

test "the reason for a wait is the first that applies" {
  var book = running(ask("/a", 100))
  for (folder, peak) in [("/a", 251), ("/a", 251), ("/a", 250), ("/b", 151), ("/b", 150)] {
    _ = join(edit book, ask(folder, peak))
  }

  book.set_suspended(2, true)
  expect book.line.map(waiter => waiter.why(book, seen())) == Why.all
}

test "a job isn't stuck for the room that a survey may have missed" {
  var book = running(ask("/a", 100))
  _ = join(edit book, ask("/b", 250))
  expect book.admit(
    ask("/c", 1),
    Survey { ..seen(30, by_first: 20), doubt: 10 },
    now,
  ) fails :held_back(2)
}

test "a nested job is stuck if its outer job's promise leaves it no room" {
  var book = running(ask("/a", 100))
  _ = join(edit book, ask("/b", 151, enclosing: [1]))
  expect book.admit(ask("/c", 1), seen(), now).id == 3
  _ = join(edit book, ask("/d", 150, enclosing: [1]))
  expect book.admit(ask("/e", 1), seen(), now) fails :held_back(4)
}

test "the line doesn't hold back more, or a run inside a job that's running on any disk" {
  var book = running(ask("/a", 100))
  _ = join(edit book, ask("/b", 200))
  _ = book.admit(ask("/other", 1, pool: "b"), seen(), now)
  book.extend(1, 20, "a", seen())
  outer = each(1, 3)
  expect book.admit(ask("/b", 60, enclosing: [outer]), seen(), now).id == 4
  book.mark_dead(outer, now)
  expect book.admit(ask("/d", 1, enclosing: [outer, 2, 9]), seen(), now) fails :held_back(2)
}

fn Request.taking_all(self) -> Request { Request { ..self, up_to: 1000 } }

test "a job's extra leaves the room of those ahead of it, and not of those behind" {
  var book = running(ask("/a/x", 50))
  _ = join(edit book, ask("/a", 100).taking_all())
  third = join(edit book, ask("/b", 10).taking_all())
  _ = join(edit book, ask("/c", 20))
  expect book.admit(third, seen(), now).peak == 100
  expect book.line.map(waiter => waiter.why(book, seen())) == [Why.folder, :turn]
}

test "a job's extra leaves nothing for a job that doesn't hold it back" {
  var book = running(ask("/a/x", 50))
  (size, is_suspended, outer) = each((251, false, 9), (100, true, 9), (100, false, 1))
  _ = join(edit book, ask("/a", size))
  book.set_suspended(2, is_suspended)
  expect book.admit(ask("/b", 10, enclosing: [outer]).taking_all(), seen(), now).peak == 200
}

test "a job's extra leaves room for its own start only if a job is ahead of it" {
  var book = running(ask("/a/x", 50))
  (ahead, peak) = each((none, 200), (some(0), 195), (some(100), 95), (some(190), 10))
  if ahead is some(size) { _ = join(edit book, ask("/a", size)) }
  expect book.admit(ask("/b", 10).taking_all(), seen(), now, overhead: 5).peak == peak
}

test "a record with nobody waiting is saved as it was before there was a line" {
  saved = `{"margin":5,"jobs":[],"next_id":7}`
  expect json.encode(json.decode_saved<Ledger>(saved)) == saved
}

test "a line of the largest jobs can be added up, on a disk that claims to be endless" {
  var book = running(ask("/a", 100))
  space = Space { total: Int.max_value(), used: 0, free: Int.max_value() }
  endless = Survey { ..seen(50, by_first: 50), space }
  for _ in 0..130 { _ = join(edit book, ask("/a", 1 << 56)) }
  expect book.admit(ask("/b", 1), endless, now) fails :held_back(2)
}

// A plain model of the line, as README.md describes it. Sizes are in steps of 50, so that ties are
// common.
type Few = Int where 0 <= it <= 5

const model_folders: List<Text> = ["/a", "/a/x", "/a/y", "/b", "/c", "/d"]

type Step =
  | run(folder: Few, size: Few, inside: Few, extra: Few?)
  | ask_again(Few)
  | write(Few, size: Few)
  | end(Few)
  | remove_left_files
  | suspend_or_resume(Few)
  | cancel(Few)

data Modeled { id: JobId, request: Request, written: Size = 0, is_suspended: Bool = false }

data Model {
  running: List<Modeled> = [],
  waiting: List<Modeled> = [],
  left: Int = 0,
  next: JobId = 1,
}

fn Model.room_beside(self, jobs: [Modeled]) -> Int {
  250 - @left - jobs.sum(job => max(job.request.peak, job.written))
}

// Returns none if it can't start.
fn Model.starting_peak(self, request: Request, ahead: [Modeled]) -> Int? {
  is_nested = @running.any(job => request.enclosing.has(job.id))
  holding = ahead.filter(waiter => {
    outer = @running.filter(job => waiter.request.enclosing.has(job.id))
    not is_nested and not waiter.is_suspended and waiter.request.peak <= @room_beside(outer)
  })

  own = "{request.folder}/"
  taken = (@running + holding).map(job => "{job.request.folder}/")
  if taken.any(other => other.starts_with(own) or own.starts_with(other)) { return none }
  for peak in reverse request.peak..=(request.up_to else request.peak) {
    if peak + holding.sum(job => job.request.peak) <= @room_beside(@running) { return peak }
  }

  none
}

// Asks the ledger, which has to agree with the model. Returns the job as it runs, if it starts.
fn Model.admit(self, edit book: Ledger, job: Modeled, ahead: [Modeled]) -> Modeled? {
  survey = Survey {
    ..seen(@left + @running.sum(other => other.written)),
    written: Map.of(@running, other => (Int(other.id), other.written)),
  }

  expected = @starting_peak(job.request, ahead)
  admitted = book.admit(job.request, survey, now) catch _ {
    expect expected is none
    return none
  }

  expect admitted.id == job.id and expected == admitted.peak
  Modeled { ..job, request: Request { ..job.request, peak: admitted.peak } }
}

fn Model.follow(edit self, edit book: Ledger, step: Step) {
  match step {
    :run(folder, size, inside, extra) => {
      enclosing: List<JobId> = if @running.get(inside) is some(outer) { [outer.id] } else { [] }
      up_to = extra.map(steps => Size((size + steps) * 50))
      request = Request { ..ask(model_folders[folder], size * 50, enclosing), up_to }
      job = Modeled { id: @next, request }
      @next += 1
      if @admit(edit book, job, @waiting) is some(started) {
        @running.push(started)
      } else {
        @waiting.push(Modeled { ..job, request: join(edit book, job.request) })
      }
    }
    :ask_again(at) => if at < @waiting.size
        and @admit(edit book, @waiting[at], @waiting[..at]) is some(started) {
      @running.push(started)
      _ = @waiting.remove(at)
    }
    :write(at, size) => if at < @running.size { @running[at].written = size * 50 }
    :end(at) => if at < @running.size {
      job = @running.remove(at)
      @left += job.written
      book.mark_dead(job.id, now)
    }
    :remove_left_files => @left = 0
    :suspend_or_resume(at) => if edit @waiting.get(at) is some(job) {
      job.is_suspended = not job.is_suspended
      book.set_suspended(job.id, job.is_suspended)
    }
    :cancel(at) => if at < @waiting.size {
      job = @waiting.remove(at)
      book.cancel(job.id)
      expect book.admit(job.request, seen(), now) fails :canceled
    }
  }
}

test "the line agrees with a plain model" (steps: List<Step>) {
  var book = Ledger.new(), model = Model {}
  book.margin = 10
  for step in steps {
    model.follow(edit book, step)
    expect book.line.map(waiter => waiter.id) == model.waiting.map(job => job.id)
    for at, job in model.waiting {
      var trial = copy book
      _ = model.admit(edit trial, job, model.waiting[..at])
    }
  }
}
