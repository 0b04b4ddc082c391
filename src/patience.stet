// How long a refused request goes on trying, and how long it rests between tries.
import ./ledger { Refusal }
import ./messages { say }

pub const min_pause = 250ms
const max_pause = 1m

// How long to rest after measuring for `worked`, so that a huge folder isn't scanned nonstop.
pub fn pause_after(worked: Duration) -> Duration { min(max(min_pause, worked * 10), max_pause) }

pub type Patience { began: MonotonicTime, limit: Duration, has_said_why: Bool = false }

pub fn Patience.new(limit: Duration) -> Patience { Patience { began: Clock.monotonic(), limit } }

// It's negative once the limit has passed.
pub fn Patience.time_left(self) -> Duration { @limit - (Clock.monotonic() - @began) }

pub fn Patience.gives_up_on(self, refusal: Refusal) -> Bool {
  not refusal.may_pass() or @time_left() <= 0s
}

// Returns how long to rest after a try that took `worked`. The first time, it says why it waits.
pub fn Patience.put_up_with(edit self, refusal: Refusal, worked: Duration) -> Duration {
  if not @has_said_why { say("waiting: {refusal}") }
  @has_said_why = true
  min(pause_after(worked), max(@time_left(), 0s))
}
