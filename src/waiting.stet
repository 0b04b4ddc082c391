// Repeats a request until it's granted or gives up, and keeps a run's place in line meanwhile.
import io
import sockets { SignalQueue }
import ./disks
import ./ledger { Place, Refusal, Request, Survey }
import ./messages { say }
import ./store { Store }
import ./suspending

const min_pause = 250ms
const max_pause = 1m

// How long to rest after measuring for `worked`, so that a huge folder isn't scanned nonstop.
pub fn pause_after(worked: Duration) -> Duration { min(max(min_pause, worked * 10), max_pause) }

// A job stays in the line for as long as `lock` is open.
pub data HeldPlace { place: Place, request: Request, lock: io.Folder }

// Returns none if it's plain, with no turn taken and no folder scanned, that the job's wait is
// over. Those far back look less often, or a long line would keep the machine busy.
fn HeldPlace.time_to_next_glimpse(self, records: Store) -> Duration? {
  book = records.glimpse()
  space = disks.space(@request.volume)
  unmeasured = Survey { space, written: Map(), doubt: space.used }
  refusal = try book.refusal_of(Request { ..@request, place: @place }, unmeasured)
  if refusal is :canceled { return none }

  ahead =
    book.line.count(waiter => waiter.id < @place.id and waiter.volume.pool == @request.volume.pool)
  max(min_pause, 50ms * ahead)
}

// What a request carries from one attempt to the next.
pub type Wait {
  began: MonotonicTime,
  patience: Duration,
  held: HeldPlace? = none,
  suspension: io.Folder? = none,  // the lock that shows it as suspended
  last_refusal: Refusal? = none,
  free_while_stuck: List<Int> = [],
  has_said_why: Bool = false,
  has_reported_unsaved_place: Bool = false,
}

pub fn Wait.new(patience: Duration) -> Wait { Wait { began: Clock.monotonic(), patience } }

fn Wait.time_left(self) -> Duration { @patience - (Clock.monotonic() - @began) }

pub fn Wait.place(self) -> Place? { @held?.place }

pub fn Wait.keep(edit self, take held: HeldPlace) { @held = held }

pub fn Wait.leave_line(edit self) { @held = none }

pub fn Wait.report_unsaved_place(edit self, error: io.Error) {
  if not @has_reported_unsaved_place { say("can't join the line yet: {error.unquoted()}") }
  @has_reported_unsaved_place = true
}

// Notes a survey that found `free` bytes, and a job ahead stuck. Returns whether enough of them in
// a row have. That's two, or four if the free space is changing, as when a job keeps removing
// files.
pub fn Wait.confirm_stuck_job(edit self, free: Int) -> Bool {
  if @last_refusal is not some(:passing_stuck_job) { @free_while_stuck.clear() }
  is_steady = @free_while_stuck.last() == free
  @free_while_stuck.push(free)
  is_steady or @free_while_stuck.size >= 4
}

// A removed file's name goes before its blocks are free, so one survey can't settle that a job
// won't fit, whether it's this one or one ahead of it.
pub fn Wait.gives_up_on(self, refusal: Refusal) -> Bool {
  match refusal {
    :passing_stuck_job => false
    :no_room_beside_own_job if @last_refusal == refusal => true
    else => not refusal.may_pass() or @time_left() <= 0s
  }
}

// Repeats `attempt` while it's refused for a reason that may pass, for up to `patience`. It's given
// a store that waits no longer for its turn.
pub fn keep_trying<T: Owned, E>(
  records: Store,
  patience: Duration,
  attempt: fn(Store, edit Wait) -> T fails E | Refusal,
) -> T {
  var wait = Wait.new(patience)
  loop {
    // An attempt keeps the record locked while it measures every job, and between attempts the
    // line has to be told first.
    granted = suspending.put_off_during(ctrl_z => {
      wait.suspension = none
      loop {
        tried = Clock.monotonic()
        return some(
          attempt(records.waiting_for(wait.time_left()), edit wait)
        ) catch Refusal(refusal) {
          pause = wait.pause_for(refusal, worked: Clock.monotonic() - tried) else fail refusal
          if wait.rest(records, pause, ctrl_z) { continue }
          if wait.place() is some(place) { wait.suspension = records.hold(place.id, :suspended) }
          none
        }
      }
    })

    if take granted is some(answer) { return answer }
  }
}

// Returns none if it's time to give up. A job that's in the line only does so in an attempt.
fn Wait.pause_for(edit self, refusal: Refusal, worked: Duration) -> Duration? {
  if @held is none and @gives_up_on(refusal) { return none }
  @last_refusal = refusal
  if refusal is :no_room_beside_own_job | :passing_stuck_job { return min_pause }

  if not @has_said_why { say("waiting: {refusal}") }
  @has_said_why = true
  min(pause_after(worked), max(@time_left(), 0s))
}

// Returns false at a Ctrl-Z. A job in the line cuts a long rest short when it's due, since all
// those behind it are waiting too.
fn Wait.rest(self, records: Store, pause: Duration, ctrl_z: SignalQueue) -> Bool {
  end = Clock.monotonic() + pause
  var step = min_pause
  while ctrl_z.next(min(step, max(end - Clock.monotonic(), 0s))) is none {
    if Clock.monotonic() >= end { return true }
    if @held is some(held) { step = held.time_to_next_glimpse(records) else return true }
  }

  false
}
