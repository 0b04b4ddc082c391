// Decides whom a waiting job holds back. Nothing here touches the system.
import json { Json }
import ./folders
import ./ledger { JobId, Ledger, Place, Request, Survey, Volume }

// A job in its disk's line. It's promised nothing.
pub data Waiter {
  id: JobId,
  name: Text,
  folder: Text,
  volume: Volume,
  peak: Size,
  enclosing: List<JobId>,
  joined: Moment,
  is_suspended: Bool = false,  // by Ctrl-Z, as its lock showed when the record was read
}

pub Waiter is Json { skip is_suspended }

// What it would ask, if it has no limit on its wait.
pub fn Waiter.as_request(self) -> Request {
  Waiter { id, name, folder, volume, peak, enclosing, joined, .. } = self
  Request {
    name,
    folder,
    volume,
    peak,
    enclosing,
    waits_forever: true,
    place: Place { id, joined },
  }
}

// Whether it's ahead of the request on one disk, and none of the three exceptions applies.
pub spec fn Waiter.has_priority(self, request: Request, book: Ledger, survey: Survey) -> Bool {
  @volume.pool == request.volume.pool
    and (if request.place is some(place) { @id < place.id } else { true })
    and book.fits_at_best(@volume.pool, survey, @peak, @enclosing)
    and not @is_suspended
    and every job in book.jobs { job.state is :dead(_) or not request.enclosing.has(job.id) }
}

spec fn size_ahead(book: Ledger, request: Request, survey: Survey) -> Int {
  book.line.sum(waiter => if waiter.has_priority(request, book, survey) { waiter.peak } else { 0 })
}

// What a run with extra leaves: the sizes of the jobs ahead, and if there are any, its `overhead`.
pub spec fn room_ahead(book: Ledger, request: Request, survey: Survey, overhead: Int) -> Int {
  size_ahead(book, request, survey)
    + if book.line.any(waiter => waiter.has_priority(request, book, survey)) { overhead } else { 0 }
}

pub spec fn lets_pass(book: Ledger, request: Request, survey: Survey) -> Bool {
  book.fits(request.volume.pool, survey, request.peak + size_ahead(book, request, survey))
    and every waiter in book.line {
      if waiter.has_priority(request, book, survey) {
        folders.are_apart(waiter.folder.bytes, request.folder.bytes)
      }
    }
}

spec fn Waiter.is_ready(self, book: Ledger, pool: Str, survey: Survey) -> Bool {
  @volume.pool == pool and not @is_suspended and book.fits(pool, survey, @peak)
}

// If nothing runs on a disk, the first job there that fits and isn't suspended starts when it asks.
pub proof fn never_stalls_an_idle_disk(
  book: Ledger,
  first: Waiter,
  request: Request,
  survey: Survey,
) {
  require every job in book.jobs {
    job.state is :dead(_) or job.volume.pool != first.volume.pool
  }

  require book.line.first_where(waiter => waiter.is_ready(book, first.volume.pool, survey)) == first
  require request.volume == first.volume and request.peak == first.peak
  require request.place is some(place) and place.id == first.id and place.joined == first.joined
  claim book.may_start(request, survey)
}

// Whether it wouldn't fit even if every running job that it isn't inside ended and removed what it
// had written.
pub fn Waiter.is_stuck(self, book: Ledger, survey: Survey) -> Bool {
  not book.could_fit(@volume.pool, survey, @peak, @enclosing)
}

pub type Why = suspended | stuck | folder | room | turn

pub fn Waiter.why(self, book: Ledger, survey: Survey) -> Why {
  if @is_suspended { return :suspended }
  if @is_stuck(book, survey) { return :stuck }
  if book.jobs.any(job => job.runs_on(@volume.pool) and folders.overlap(job.folder, @folder)) {
    return :folder
  }

  if @peak > book.available(@volume.pool, survey) { :room } else { :turn }
}

// Jobs are numbered as they join, and a request that hasn't joined comes last.
pub fn Waiter.is_ahead_of(self, request: Request) -> Bool {
  @volume.pool == request.volume.pool and not (request.place is some(own) and own.id <= @id)
}

// Whether it holds back the request, unless it's stuck.
fn Waiter.goes_before(self, request: Request, book: Ledger) -> Bool {
  @is_ahead_of(request) and not @is_suspended and not book.runs_any_of(request.enclosing)
}

fn Waiter.holds_back(self, request: Request, book: Ledger, survey: Survey) -> Bool {
  claim result == @has_priority(request, book, survey)

  @goes_before(request, book) and not @is_stuck(book, survey)
}

// Whether the request would pass a job that may only seem stuck, because a running job is removing
// files.
pub fn may_pass_wrongly(book: Ledger, request: Request, survey: Survey) -> Bool {
  not book.is_idle(request.volume.pool)
    and book.line.any(waiter => waiter.goes_before(request, book) and waiter.is_stuck(book, survey))
}

// The bytes that the request has to leave for the jobs ahead of it.
pub fn set_aside(book: Ledger, request: Request, survey: Survey) -> i128 {
  claim result == size_ahead(book, request, survey)

  book.line.sum(
    waiter => i128(if waiter.holds_back(request, book, survey) { waiter.peak } else { 0 })
  )
}

// The bytes that the request's extra has to leave. `overhead` is what its start will take from the
// disk, which mustn't come out of the room of the jobs ahead of it.
pub fn kept_from_extra(book: Ledger, request: Request, survey: Survey, overhead: Size) -> i128 {
  claim result == room_ahead(book, request, survey, overhead)

  if not book.line.any(waiter => waiter.holds_back(request, book, survey)) { return 0 }
  set_aside(book, request, survey) + overhead
}

// Returns a job that the request has to wait for, though it fits beside those that are running.
pub fn job_in_the_way(book: Ledger, request: Request, survey: Survey) -> JobId? {
  claim if book.fits(request.volume.pool, survey, request.peak) {
    (result is none) == lets_pass(book, request, survey)
  }

  claim if result is some(id) {
    any waiter in book.line {
      waiter.id == id and waiter.has_priority(request, book, survey)
    }
  }

  ahead = book.line.filter(waiter => waiter.holds_back(request, book, survey))
  if ahead.first_where(waiter => folders.overlap(waiter.folder, request.folder)) is some(waiter) {
    return waiter.id
  }

  spare = book.available(request.volume.pool, survey) - request.peak
  if set_aside(book, request, survey) <= spare { return none }
  ahead.max_by(waiter => waiter.peak)?.id
}
