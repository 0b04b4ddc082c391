// Decides whom a waiting job holds back. Nothing here touches the system.
import json { Json }
import ./folders
import ./ledger { JobId, Ledger, Request, Survey, Volume }

// A job in its disk's line. It's promised nothing.
pub data Waiter {
  id: JobId,
  name: Text,
  folder: Text,
  volume: Volume,
  peak: Size,
  enclosing: List<JobId>,
  joined: Moment,
  is_suspended: Bool = false,  // by Ctrl-Z, as its lock showed when the record was read
}

pub Waiter is Json { skip is_suspended }

// Whether it wouldn't fit even if every running job that it isn't inside ended and removed what it
// had written.
pub fn Waiter.is_stuck(self, book: Ledger, survey: Survey) -> Bool {
  not book.could_fit(@volume.pool, survey, @peak, @enclosing)
}

pub type Why = suspended | stuck | folder | room | turn

pub fn Waiter.why(self, book: Ledger, survey: Survey) -> Why {
  if @is_suspended { return :suspended }
  if @is_stuck(book, survey) { return :stuck }
  if book.jobs.any(job => job.runs_on(@volume.pool) and folders.overlap(job.folder, @folder)) {
    return :folder
  }

  if @peak > book.available(@volume.pool, survey) { :room } else { :turn }
}

// Whether it holds back the request, unless it's stuck. Jobs are numbered as they join, and a
// request that hasn't joined comes last.
fn Waiter.goes_before(self, request: Request, book: Ledger) -> Bool {
  @volume.pool == request.volume.pool
    and not (request.place is some(own) and own.id <= @id)
    and not @is_suspended
    and not book.runs_any_of(request.enclosing)
}

fn Waiter.holds_back(self, request: Request, book: Ledger, survey: Survey) -> Bool {
  @goes_before(request, book) and not @is_stuck(book, survey)
}

// Whether the request would pass a job that may only seem stuck, because a running job is removing
// files.
pub fn may_pass_wrongly(book: Ledger, request: Request, survey: Survey) -> Bool {
  not book.is_idle(request.volume.pool)
    and book.line.any(waiter => waiter.goes_before(request, book) and waiter.is_stuck(book, survey))
}

// The bytes that the request has to leave for the jobs ahead of it.
pub fn set_aside(book: Ledger, request: Request, survey: Survey) -> i128 {
  book.line.sum(
    waiter => i128(if waiter.holds_back(request, book, survey) { waiter.peak } else { 0 })
  )
}

// Returns a job that the request has to wait for, though it fits beside those that are running.
pub fn job_in_the_way(book: Ledger, request: Request, survey: Survey) -> JobId? {
  ahead = book.line.filter(waiter => waiter.holds_back(request, book, survey))
  if ahead.first_where(waiter => folders.overlap(waiter.folder, request.folder)) is some(waiter) {
    return waiter.id
  }

  spare = book.available(request.volume.pool, survey) - request.peak
  if set_aside(book, request, survey) <= spare { return none }
  ahead.max_by(waiter => waiter.peak)?.id
}
