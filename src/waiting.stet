// Repeats a request until it's granted or gives up, and keeps a run's place in line meanwhile.
import io
import sockets { SignalQueue }
import ./ledger { Ledger, Place, Refusal, Request }
import ./lookout { Lookout }
import ./messages { say }
import ./signs
import ./store { Store }
import ./suspending

const min_pause = 250ms
const max_pause = 1m

// How long to rest after measuring for `worked`, so that a huge folder isn't scanned nonstop.
pub fn pause_after(worked: Duration) -> Duration { min(max(min_pause, worked * 10), max_pause) }

// A job stays in the line for as long as `lock` is open.
pub data HeldPlace { place: Place, request: Request, lock: signs.Held }

fn HeldPlace.placed_request(self) -> Request { Request { ..@request, place: @place } }

// Those far back peek less often once that is slow, or a long line would keep the machine
// busy.
fn time_to_next_peek(book: Ledger, request: Request, took: Duration) -> Duration {
  ahead = book.line.count(waiter => waiter.is_ahead_of(request))
  max(min_pause, min(50ms * ahead, took * book.line.size))
}

// What a request carries from one attempt to the next.
pub type Wait {
  began: MonotonicTime,
  patience: Duration,
  held: HeldPlace? = none,
  suspension: signs.Held? = none,  // the lock that shows it as suspended
  lookout: Lookout = Lookout.new(),
  was_called: Bool = false,  // by a lookout, to its last attempt
  last_refusal: Refusal? = none,
  free_while_stuck: List<Int> = [],
  has_said_why: Bool = false,
  has_reported_unsaved_place: Bool = false,
}

pub fn Wait.new(patience: Duration) -> Wait { Wait { began: Clock.monotonic(), patience } }

fn Wait.time_left(self) -> Duration { @patience - (Clock.monotonic() - @began) }

pub fn Wait.place(self) -> Place? { @held?.place }

pub fn Wait.keep(edit self, take held: HeldPlace) { @held = held }

pub fn Wait.leave_line(edit self) { @held = none }

pub fn Wait.report_unsaved_place(edit self, error: io.Error) {
  if not @has_reported_unsaved_place { say("can't join the line yet: {error.unquoted()}") }
  @has_reported_unsaved_place = true
}

// Notes a survey that found `free` bytes, and a job ahead stuck. Returns whether enough of them in
// a row have. That's two, or four if the free space is changing, as when a job keeps removing
// files.
pub fn Wait.confirm_stuck_job(edit self, free: Int) -> Bool {
  if @last_refusal is not some(:passing_stuck_job) { @free_while_stuck.clear() }
  is_steady = @free_while_stuck.last() == free
  @free_while_stuck.push(free)
  is_steady or @free_while_stuck.size >= 4
}

// A removed file's name goes before its blocks are free, so one survey can't settle that a job
// won't fit, whether it's this one or one ahead of it.
pub fn Wait.gives_up_on(self, refusal: Refusal) -> Bool {
  match refusal {
    :passing_stuck_job => false
    :no_room_beside_own_job if @last_refusal == refusal => true
    else => not refusal.may_pass() or @time_left() <= 0s
  }
}

// Repeats `attempt` while it's refused for a reason that may pass, for up to `patience`. It's given
// a store that waits no longer for its turn.
pub fn keep_trying<T: Owned, E>(
  records: Store,
  patience: Duration,
  attempt: fn(Store, edit Wait) -> T fails E | Refusal,
) -> T {
  var wait = Wait.new(patience)
  loop {
    // An attempt keeps the record locked while it measures every job, and between attempts the
    // line has to be told first.
    granted = suspending.put_off_during(ctrl_z => {
      wait.suspension = none
      loop {
        tried = Clock.monotonic()
        return some(
          attempt(records.waiting_for(wait.time_left()), edit wait)
        ) catch Refusal(refusal) {
          pause = wait.pause_for(refusal, worked: Clock.monotonic() - tried) else fail refusal
          if wait.rest(records, pause, ctrl_z) { continue }
          wait.lookout = Lookout.new()
          if wait.place() is some(place) {
            wait.suspension = signs.hold(records.folder, :suspended(place.id))
          }

          none
        }
      }
    })

    if take granted is some(answer) { return answer }
  }
}

// Returns none if it's time to give up. A job that's in the line only does so in an attempt.
fn Wait.pause_for(edit self, refusal: Refusal, worked: Duration) -> Duration? {
  if @held is none and @gives_up_on(refusal) { return none }
  @last_refusal = refusal
  if @awaits_second_survey() { return min_pause }

  if not @has_said_why { say("waiting: {refusal}") }
  @has_said_why = true
  min(pause_after(worked), max(@time_left(), 0s))
}

fn Wait.awaits_second_survey(self) -> Bool {
  @last_refusal is some(:no_room_beside_own_job | :passing_stuck_job)
}

// Returns false at a Ctrl-Z. A job in the line rests until its wait seems to be over, however long
// that is, and any other request for `pause`.
fn Wait.rest(edit self, records: Store, pause: Duration, ctrl_z: SignalQueue) -> Bool {
  in_line = if @awaits_second_survey() { none } else { @held.map(held => held.placed_request()) }
  request = in_line else return ctrl_z.next(pause) is none

  // A call that came to nothing may still be standing.
  heeds_calls_at = Clock.monotonic() + if replace(edit @was_called, false) { pause } else { 0s }
  var step = min_pause
  while ctrl_z.next(min(step, max(@time_left(), 0s))) is none {
    if @time_left() <= 0s { return true }

    // If the record stays locked from now on, it's too busy by the time that the wait has passed.
    if @time_left() <= store.min_patience { records.waiting_for(0s).wait_until_free() }

    began = Clock.monotonic()
    book = records.peek()
    if lookout.is_plainly_over(book, request) { return true }
    step = time_to_next_peek(book, request, took: Clock.monotonic() - began)
    @was_called = began >= heeds_calls_at and @lookout.is_called(records, book, request)
    if @was_called { return true }
  }

  false
}
