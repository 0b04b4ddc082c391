// Tells a waiting job when a turn at the record is worth taking, since a turn keeps the record
// locked while it measures every running job. Only that turn decides whether the job starts.
//
// Any job in the line can be its lookout, which surveys the disk with the record unlocked, and
// calls those that could start. The others make no survey until that one is stale, so a long line
// scans no more than a short one. It's all said by signs, which work on a full disk too.
import ./disks
import ./ledger { Job, JobId, Ledger, Request, Survey, Volume }
import ./signs { Sign }
import ./store { Store }
import ./surveying

const max_freshness = 1m

// The signs that a lookout holds after a survey: that it's fresh, and whom it calls.
type Announcement { stale_at: MonotonicTime, held: List<signs.Held> }

pub type Lookout { latest: Announcement? = none }

pub fn Lookout.new() -> Lookout { Lookout {} }

// Whether the request's wait is over, whatever the running jobs have written.
pub fn is_plainly_over(book: Ledger, request: Request) -> Bool {
  space = disks.space(request.volume)
  unmeasured = Survey { space, written: Map(), doubt: space.used }
  refusal = book.refusal_of(request, unmeasured) else return true
  not refusal.may_pass()
}

// Makes a survey first, if no job's is fresh.
pub fn Lookout.is_called(edit self, records: Store, book: Ledger, request: Request) -> Bool {
  claim never uses Store.take_turn

  if @latest is some(own) and own.stale_at <= Clock.monotonic() { @latest = none }
  id = request.place?.id else return false

  // The oldest running job stands for the disk. With none, there's nothing to measure.
  running = book.jobs.filter(job => job.runs_on(request.volume.pool))
  oldest = running.first()?.id else return false
  reader = signs.Reader(records.folder)
  if not reader.sees_fresh_survey(oldest) {
    @latest = none
    @latest = survey_for_line(records, running, request.volume, oldest)
  }

  reader.sees(:due(id)) or (request.waits_forever and reader.sees(:crowded_out(id)))
}

fn survey_for_line(records: Store, running: [Job], volume: Volume, oldest: JobId) -> Announcement {
  began = Clock.monotonic()
  _while_surveying = signs.hold_fresh_survey(records.folder, oldest, max_freshness)
  found = surveying.survey_jobs(records, running, volume).survey

  book = records.peek()
  var calls = List<Sign>()
  for waiter in book.line {
    if waiter.volume.pool != volume.pool { continue }
    match book.refusal_of(waiter.as_request(), found) {
      none => calls.push(:due(waiter.id))
      some(:no_room_beside_own_job) => calls.push(:crowded_out(waiter.id))
      else => {}
    }
  }

  // So a tenth of the time is spent on surveys.
  fresh_for = min((Clock.monotonic() - began) * 9, max_freshness)
  Announcement {
    stale_at: Clock.monotonic() + fresh_for,
    held: [
      signs.hold_fresh_survey(records.folder, oldest, fresh_for),
      signs.hold_all(records.folder, calls),
    ],
  }
}
