// Keeps one run's place in its disk's line, and lets it rest there until a turn is worth taking.
import io
import sockets { SignalQueue }
import ./ledger { Ledger, Place, Request }
import ./lookout { Lookout }
import ./messages { say }
import ./patience { Patience, min_pause }
import ./signs
import ./store { Store }

// `request` has its place. The run stays in the line for as long as `alive` is held.
type InLine {
  request: Request,
  alive: signs.Held,
  suspended: signs.Held? = none,
  lookout: Lookout = Lookout.new(),
  was_called: Bool = false,  // by a lookout, to its previous turn
}

// Whether a run is in the line, and if it couldn't join, why not.
pub type Standing {
  in_line: InLine? = none,
  failed_join: io.Error? = none,
  has_reported_failed_join: Bool = false,
}

pub fn Standing.new() -> Standing { Standing {} }

pub fn Standing.place(self) -> Place? { @in_line?.request.place }

// This saves the record at once, since the turn that refuses a run saves nothing as it ends. If
// that fails, the run stays out of the line.
pub fn Standing.join(edit self, records: Store, edit book: Ledger, request: Request) {
  place = book.join(request, Clock.now())
  {
    alive = signs.hold(records.folder, :alive(place.id))
    records.save(book)
    @in_line = InLine { request: Request { ..request, place }, alive }
  } catch e {
    @failed_join = e
  }
}

// Call this after the turn, so that a stalled standard error can't keep the record locked.
pub fn Standing.report_failed_join(edit self) {
  if @failed_join is some(error) and not @has_reported_failed_join {
    say("can't join the line yet: {error.unquoted()}")
    @has_reported_failed_join = true
  }
}

pub fn Standing.leave(edit self) { @in_line = none }

// Tells the line that the run holds nobody back for now, and isn't its lookout.
pub fn Standing.suspend(edit self, records: Store) {
  place = @place() else return
  edit own = @in_line else return
  own.lookout = Lookout.new()
  own.suspended = signs.hold(records.folder, :suspended(place.id))
}

pub fn Standing.resume(edit self) {
  if edit @in_line is some(own) { own.suspended = none }
}

// Returns false at a Ctrl-Z. A run that's in the line rests until its wait seems to be over,
// however long that is, and any other for `pause`.
pub fn Standing.rest(
  edit self,
  records: Store,
  patience: Patience,
  pause: Duration,
  ctrl_z: SignalQueue,
) -> Bool {
  edit own = @in_line else return ctrl_z.next(pause) is none

  // A call that came to nothing may still be standing.
  heeds_calls_at = Clock.monotonic() + if replace(edit own.was_called, false) { pause } else { 0s }
  var step = min_pause
  while ctrl_z.next(min(step, max(patience.time_left(), 0s))) is none {
    if patience.time_left() <= 0s { return true }

    // If the record stays locked from now on, it's too busy by the time that the wait has passed.
    if patience.time_left() <= store.min_patience { records.waiting_for(0s).wait_until_free() }

    began = Clock.monotonic()
    book = records.peek()
    if lookout.is_plainly_over(book, own.request) { return true }
    step = time_to_next_peek(book, own.request, took: Clock.monotonic() - began)
    own.was_called = began >= heeds_calls_at and own.lookout.is_called(records, book, own.request)
    if own.was_called { return true }
  }

  false
}

// Those far back peek less often once that is slow, or a long line would keep the machine busy.
fn time_to_next_peek(book: Ledger, request: Request, took: Duration) -> Duration {
  ahead = book.line.count(waiter => waiter.is_ahead_of(request))
  max(min_pause, min(50ms * ahead, took * book.line.size))
}
