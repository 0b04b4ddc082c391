// Makes promises. Each is decided and saved in one turn at the record, on a survey from that turn.
import tasks
import ./disks
import ./growth { Baseline }
import ./ledger { Job, JobId, Refusal, Request }
import ./measuring { survey }
import ./messages { say }
import ./store { JobLock, Store }
import ./suspending

// An admitted job. Its promise lasts for as long as `lock` is open.
pub type Ticket { pub readonly job: Job, pub readonly lock: JobLock }

const min_pause = 250ms
const max_pause = 1m

// How long to rest after measuring for `worked`, so that a huge folder isn't scanned nonstop.
pub fn pause_after(worked: Duration) -> Duration { min(max(min_pause, worked * 10), max_pause) }

// Repeats `attempt` while it's refused for a reason that may pass, for up to `patience`. It's given
// the time that's left.
pub fn keep_trying<T: Owned, E>(
  patience: Duration,
  attempt: fn(Duration) -> T fails E | Refusal,
) -> T {
  began = Clock.monotonic()
  var has_said_why = false, seemed_hopeless = false
  loop {
    tried = Clock.monotonic()

    // An attempt keeps the record locked while it measures every job.
    return suspending.put_off_during(
      () => attempt(patience - (tried - began))
    ) catch Refusal(refusal) {
      now = Clock.monotonic()
      time_left = patience - (now - began)
      if time_left <= 0s or not refusal.may_pass() { fail refusal }

      // A removed file's name goes before its blocks are free, so one survey can't settle this.
      is_hopeless = refusal is :no_room_beside_own_job
      if is_hopeless and (seemed_hopeless or tasks.sleep(min_pause) is not :woke) { fail refusal }
      seemed_hopeless = is_hopeless
      if is_hopeless { continue }

      if not has_said_why { say("waiting: {refusal}") }
      has_said_why = true
      if tasks.sleep(min(pause_after(now - tried), time_left)) is not :woke { fail refusal }
      continue
    }
  }
}

// Fails with a `Refusal` if the job can't start now.
pub fn admit(records: Store, request: Request) -> Ticket {
  ticket = records.change((edit book) => {
    job = book.admit(request, survey(records, book, request.volume, request.peak), Clock.now())
    records.save_baseline(job.id, baseline_of(job.folder))
    Ticket { job, lock: records.keep_alive(job.id) }
  })

  // Without this, the job's first files could look older than the job.
  _ = tasks.sleep(disks.file_clock_lag)
  ticket
}

// Fails with a `Refusal` if the job can't have `extra` more bytes now.
pub fn extend(records: Store, id: JobId, extra: Size) {
  records.change((edit book) => {
    volume = book.job(id)?.volume else fail Refusal.not_running
    book.extend(id, extra, volume.pool, survey(records, book, volume, extra))
  })
}

fn baseline_of(folder: Str) -> Baseline {
  var baseline = Baseline {}

  // A file that can't be read now does no harm if it turns up later, since its age gives it away.
  _ = disks.scan(folder, none, none, file => baseline.add(file))
  baseline
}
