// The shared record of promises, and the rules for making one. Nothing here touches the system.
import json { Json }
import ./folders
import ./line { Waiter }
import ./sizes

pub type JobId = Int where it >= 1

// `pool` names the supply of free space, which several mounts may share.
pub data Volume { pool: Text, mount_point: Text }

pub type State = running | dead(since: Moment)

pub data Job {
  id: JobId,
  name: Text,
  folder: Text,  // absolute, with links resolved
  volume: Volume,
  peak: Size,
  started: Moment,
  state: State,
}

// How a run finds itself in the line. If the record's whole folder was removed, a new one may have
// given its id to another job.
pub data Place { id: JobId, joined: Moment }

pub data Request {
  name: Text,
  folder: Text,
  volume: Volume,
  peak: Size,
  up_to: Size? = none,          // the most that it takes, if there's room as it starts
  enclosing: List<JobId> = [],  // the jobs that it's made from inside, which can't end before it
  waits_forever: Bool = false,
  place: Place? = none,
}

// A disk's bytes. `free` is what an ordinary user may take. These aren't Sizes, because some
// network disks report 8 EiB.
pub data Space { total: Int, used: Int, free: Int }

// One measurement of a disk, and of how much each job has written there. It's never saved: a job's
// files can shrink as well as grow, so an old figure could hide a promise. `doubt` is how much room
// it may have missed, because the disk was changing.
pub data Survey { space: Space, written: Map<Int, Size>, doubt: Int = 0 }

// A job that couldn't be measured has spent none of its promise.
pub fn Survey.written_by(self, id: JobId) -> Size { @written.get(id) else 0 }

// Takes `bytes` of the free space as unconfirmed. They can't be promised, but make no job stuck.
pub fn Survey.doubting(self, bytes: Int) -> Survey {
  Survey { ..self, space: Space { ..@space, free: @space.free - bytes }, doubt: @doubt + bytes }
}

pub type Refusal =
  | no_room(available: Int)
  | folder_in_use(by: JobId)
  | held_back(by: JobId)
  | canceled
  | inside_own_job
  | no_room_beside_own_job
  | larger_than_disk
  | too_large
  | not_running
  | not_dead
  | not_waiting

pub Refusal is Shown {
  fn text(self) -> Text {
    match self {
      :no_room(available) if available < 0 => "the disk is {sizes.show(-available)} short already"
      :no_room(available) => "only {sizes.show(available)} is available"
      :folder_in_use(other) => "its folder overlaps that of job {other}"
      :held_back(other) => "job {other} is ahead of it in line"
      :canceled => "this job was canceled"
      :inside_own_job =>
        "its folder overlaps that of a job that's running it, so ask for more instead"
      :no_room_beside_own_job => "it doesn't fit beside the job that's running it"
      :larger_than_disk => "with the safety margin, that's more than the whole disk"
      :too_large => "a promise can't be over 64 PiB"
      :not_running => "that job isn't running"
      :not_dead => "there's no such dead job"
      :not_waiting => "there's no such waiting job"
    }
  }
}

pub fn Refusal.may_pass(self) -> Bool {
  self is :no_room(_) | :no_room_beside_own_job | :folder_in_use(_) | :held_back(_)
}

pub fn Job.runs_on(self, pool: Str) -> Bool { @state is :running and @volume.pool == pool }

// The part of the job's promise that its files don't occupy yet.
pub fn Job.unspent(self, written: Size) -> Size {
  claim if @state is :dead(_) { result == 0 }

  // Each byte up to the peak is either written or promised, and never both.
  claim if @state is :running { result + written == max(@peak, written) }

  if @state is :running and written < @peak { @peak - written } else { 0 }
}

pub fn Job.promised_on(self, pool: Str, survey: Survey) -> Size {
  claim result
    == if @volume.pool == pool and @state is :running {
      max(@peak - (survey.written.get(@id) else 0), 0)
    } else {
      0
    }

  if @volume.pool == pool { @unspent(survey.written_by(@id)) } else { 0 }
}

// Files don't say who wrote them, so two jobs that saw the same files would spend each other's
// promises. A measurement stays on one mount.
fn Job.shares_files_with(self, request: Request) -> Bool {
  @state is :running
    and @volume.pool == request.volume.pool
    and folders.overlap(@folder, request.folder)
}

// Whether a job in `folder`, on the disk `pool`, would stay clear of this one's files.
spec fn Job.leaves_free(self, pool: Str, folder: Str) -> Bool {
  @state is :dead(_) or @volume.pool != pool or folders.are_apart(@folder.bytes, folder.bytes)
}

const default_margin = 1 << 30

pub type Ledger {
  pub margin: Size,  // the bytes to keep free on each disk
  pub readonly jobs: List<Job>,
  pub readonly line: List<Waiter> = [],  // for all the disks, in the order that they joined
  next_id: JobId,
}
  claim every job in @jobs { job.id < @next_id }
  claim every waiter in @line { waiter.id < @next_id }

  // The line is in order of id.
  // allow(slow-guard): each job in it is a live process, whose lock takes longer to test
  claim every later in 0..@line.size {
    every earlier in 0..later { @line[earlier].id < @line[later].id }
  }

  // A waiting job isn't also running or dead.
  // allow(slow-guard): there may be hundreds of each, but just their ids are compared
  claim every waiter in @line {
    every job in @jobs { job.id != waiter.id }
  }

  // A job that has left the line never comes back to it.
  claim every method {
    @next_id >= old @next_id and every waiter in @line {
      waiter.id >= old @next_id or any earlier in old @line { earlier.id == waiter.id }
    }
  }

  // No two jobs have one id, and so one lock.
  // allow(slow-guard): there may be hundreds of dead jobs, but just their ids are compared
  claim every later in 0..@jobs.size {
    every earlier in 0..later { @jobs[earlier].id != @jobs[later].id }
  }

  // Two jobs that run on one disk never have overlapping folders.
  // allow(slow-guard): only the running jobs are compared with the rest
  claim every later, job in @jobs {
    if job.state is :running {
      every earlier in 0..later { @jobs[earlier].leaves_free(job.volume.pool, job.folder) }
    }
  }

// An empty line is left out, so that a wrapper from before there was one can still read the record.
pub Ledger is Json {
  is_saved = true
  omits_defaults = true
}

pub fn Ledger.new() -> Ledger { Ledger { margin: default_margin, jobs: [], next_id: 1 } }

// Only damage can bring this about.
pub fn Ledger.is_out_of_ids(self) -> Bool { @next_id == Int.max_value() }

pub fn Ledger.job(self, id: JobId) -> read Job? { @jobs.first_where(job => job.id == id) }

// If the record's whole folder was removed, a new one may have given the job's id to another.
pub fn Ledger.has(self, job: Job) -> Bool { @job(job.id)?.started == job.started }

pub fn Ledger.runs_any_of(self, ids: [JobId]) -> Bool {
  @jobs.any(job => job.state is :running and ids.has(job.id))
}

pub fn Ledger.has_in_line(self, place: Place) -> Bool {
  @line.any(waiter => waiter.id == place.id and waiter.joined == place.joined)
}

pub fn Ledger.promised(self, pool: Str, survey: Survey) -> Int {
  @jobs.sum(job => job.promised_on(pool, survey))
}

// What can still be promised. It's negative if something has taken space that was spoken for.
pub fn Ledger.available(self, pool: Str, survey: Survey) -> Int {
  survey.space.free - @promised(pool, survey) - @margin
}

// Whether every unspent promise, the margin and `extra` bytes all fit in the free space.
pub spec fn Ledger.fits(self, pool: Str, survey: Survey, extra: Int) -> Bool {
  @jobs.sum(job => job.promised_on(pool, survey)) + @margin + extra <= survey.space.free
}

fn Ledger.lack_of_room(self, pool: Str, survey: Survey, extra: Size) -> Refusal? {
  claim (result is none) == @fits(pool, survey, extra)

  // A request is told to wait unless it's more than the whole disk.
  claim if result is some(refusal) {
    if extra + @margin > survey.space.total {
      refusal is :larger_than_disk
    } else {
      refusal is :no_room(_)
    }
  }

  available = @available(pool, survey)
  if extra <= available { return none }
  if extra + @margin > survey.space.total { :larger_than_disk } else { :no_room(available) }
}

// Whether `size` would fit if every job but the `enclosing` ones ended and removed what it had
// written.
pub spec fn Ledger.fits_at_best(
  self,
  pool: Str,
  survey: Survey,
  size: Int,
  enclosing: [JobId],
) -> Bool {
  size + @margin
    <= survey.space.free
      + @jobs.sum(job => job.room_at_best(pool, survey, enclosing))
      + if @jobs.any(job => job.state is :running and job.volume.pool == pool) {
        survey.doubt
      } else {
        0
      }
}

spec fn Job.room_at_best(self, pool: Str, survey: Survey, enclosing: [JobId]) -> Int {
  if @state is :dead(_) or @volume.pool != pool { return 0 }
  written = survey.written.get(@id) else 0
  if enclosing.has(@id) { min(written - @peak, 0) } else { written }
}

pub fn Ledger.could_fit(self, pool: Str, survey: Survey, size: Size, enclosing: [JobId]) -> Bool {
  claim result == @fits_at_best(pool, survey, size, enclosing)

  regained = @jobs.sum(job => {
    if not job.runs_on(pool) { return 0 }
    written = survey.written_by(job.id)
    if enclosing.has(job.id) { -job.unspent(written) } else { written }
  })

  // If nothing is running, no files were measured, and so none were missed.
  missed = if @is_idle(pool) { 0 } else { survey.doubt }
  size + @margin - regained - missed <= survey.space.free
}

pub fn Ledger.is_idle(self, pool: Str) -> Bool { not @jobs.any(job => job.runs_on(pool)) }

// Whether the request is from inside a job that's running on its disk, and wouldn't fit even if all
// the other jobs there ended and removed what they had written.
fn Ledger.is_crowded_out_by_own_jobs(self, request: Request, survey: Survey) -> Bool {
  @jobs.any(job => job.runs_on(request.volume.pool) and request.enclosing.has(job.id))
    and not @could_fit(request.volume.pool, survey, request.peak, request.enclosing)
}

spec fn Ledger.has_dropped(self, request: Request) -> Bool {
  request.place is some(place)
    and every waiter in @line { waiter.id != place.id or waiter.joined != place.joined }
}

pub spec fn Ledger.may_start(self, request: Request, survey: Survey) -> Bool {
  not @has_dropped(request)
    and @fits(request.volume.pool, survey, request.peak)
    and @jobs.all(job => job.leaves_free(request.volume.pool, request.folder))
    and line.lets_pass(self, request, survey)
}

// Returns none if the job can start now.
pub fn Ledger.refusal_of(self, request: Request, survey: Survey) -> Refusal? {
  claim (result is none) == @may_start(request, survey)

  // It's never left waiting for the folder of a job that it's inside.
  claim every job in @jobs {
    if request.enclosing.has(job.id) and not job.leaves_free(request.volume.pool, request.folder) {
      if @has_dropped(request) {
        result is some(:canceled)
      } else {
        result is some(:inside_own_job)
      }
    }
  }

  if request.place is some(place) and not @has_in_line(place) { return :canceled }
  if @jobs.any(job => request.enclosing.has(job.id) and job.shares_files_with(request)) {
    return :inside_own_job
  }

  if @lack_of_room(request.volume.pool, survey, request.peak) is some(refusal) {
    if refusal is :no_room(_)
        and request.waits_forever
        and @is_crowded_out_by_own_jobs(request, survey) {
      return :no_room_beside_own_job
    }

    return refusal
  }

  if @jobs.first_where(job => job.shares_files_with(request)) is some(other) {
    return :folder_in_use(other.id)
  }

  :held_back(try line.job_in_the_way(self, request, survey))
}

// For a request that can start. Its extra leaves the room that the jobs ahead of it need.
fn Ledger.starting_peak(self, request: Request, survey: Survey, overhead: Size) -> Size {
  up_to = request.up_to else return request.peak
  kept = line.kept_from_extra(self, request, survey, overhead)
  room = @available(request.volume.pool, survey) - kept
  Size(max(min(room, up_to), request.peak))
}

// `survey` has to be of the request's disk, and `overhead` is what the record will grow by there.
pub fn Ledger.admit(
  edit self,
  request: Request,
  survey: Survey,
  now: Moment,
  overhead: Size = 0,
) -> Job {
  claim succeeds == (old self).may_start(request, survey)

  // It's never left waiting for the folder of a job that it's inside.
  claim every job in old @jobs {
    if request.enclosing.has(job.id) and not job.leaves_free(request.volume.pool, request.folder) {
      if (old self).has_dropped(request) { fails :canceled } else { fails :inside_own_job }
    }
  }

  // The disk isn't overbooked, and nobody else's promise has paid for this one.
  claim if succeeds {
    @fits(request.volume.pool, survey, 0) and @jobs == old @jobs + [result]
  }

  // It starts with at least its size, and with more only up to what it asked for.
  claim if succeeds {
    request.peak <= result.peak <= max(request.peak, request.up_to else request.peak)
  }

  // Its extra leaves room for all the jobs ahead of it together, and another byte wouldn't.
  claim if succeeds and result.peak > request.peak {
    @fits(request.volume.pool, survey, line.room_ahead(old self, request, survey, overhead))
  }

  claim if succeeds and request.up_to is some(most) and result.peak < most {
    not (old self).fits(
      request.volume.pool,
      survey,
      result.peak + 1 + line.room_ahead(old self, request, survey, overhead),
    )
  }

  claim if succeeds {
    result.folder == request.folder
      and result.volume == request.volume
      and result.started == now
      and result.state is :running
  }

  claim if succeeds {
    every job in old @jobs { job.id != result.id }
  }

  // No job that was ahead of it has lost the room or the folder that it needs.
  claim if succeeds {
    every waiter in old @line {
      if waiter.has_priority(request, old self, survey) {
        @fits(request.volume.pool, survey, waiter.peak)
          and result.leaves_free(waiter.volume.pool, waiter.folder)
      }
    }
  }

  // It keeps its number, and everyone else keeps their place.
  claim if succeeds {
    result.id == (request.place?.id else old @next_id)
      and @line == (old @line).filter(waiter => waiter.id != result.id)
  }

  claim @margin == old @margin
  claim if fails { self == old self }

  if @refusal_of(request, survey) is some(refusal) { fail refusal }
  Request { name, folder, volume, place, .. } = request
  peak = @starting_peak(request, survey, overhead)
  id = place?.id else @next_id
  if place is none { @next_id += 1 } else { @leave_line(id) }
  admitted = Job { id, name, folder, volume, peak, started: now, state: :running }
  @jobs.push(admitted)
  admitted
}

// Gives the request its number, and the last place in its disk's line.
pub fn Ledger.join(edit self, request: Request, now: Moment) -> Place {
  claim result.id == old @next_id and @has_in_line(result)
  claim @line.size == old @line.size + 1 and @line[..old @line.size] == old @line
  claim @jobs == old @jobs and @margin == old @margin

  Request { name, folder, volume, peak, enclosing, .. } = request
  id = @next_id
  @next_id += 1
  @line.push(Waiter { id, name, folder, volume, peak, enclosing, joined: now })
  Place { id, joined: now }
}

pub fn Ledger.leave_line(edit self, id: JobId) { @line.retain(waiter => waiter.id != id) }

pub fn Ledger.set_suspended(edit self, id: JobId, is_suspended: Bool) {
  for edit waiter in @line {
    if waiter.id == id { waiter.is_suspended = is_suspended }
  }
}

// Without its place, the job is never admitted.
pub fn Ledger.cancel(edit self, id: JobId) {
  claim succeeds == any waiter in old @line { waiter.id == id }
  claim @line == (old @line).filter(waiter => waiter.id != id)
  claim @jobs == old @jobs and @margin == old @margin and @next_id == old @next_id
  claim every request: Request {
    if request.place is some(place) and place.id == id { @has_dropped(request) }
  }

  // A job that has started can't be canceled.
  claim if succeeds {
    every job in @jobs { job.id != id }
  }

  if not @line.any(waiter => waiter.id == id) { fail Refusal.not_waiting }
  @leave_line(id)
}

// Adds `extra` to the unspent part of a job's promise, even if the job has outgrown its peak.
// `survey` has to be of the disk `pool`.
pub fn Ledger.extend(edit self, id: JobId, extra: Size, pool: Str, survey: Survey) {
  // A running job is given whatever fits, up to a peak of 64 PiB.
  claim succeeds
    == ((old self).fits(pool, survey, extra)
      and (old @jobs).any(
        job => job.id == id
          and job.state is :running
          and job.volume.pool == pool
          and max(job.peak, survey.written_by(id)) + extra <= 1 << 56
      ))

  claim if succeeds { @fits(pool, survey, 0) }
  claim if succeeds {
    @jobs.sum(job => job.promised_on(pool, survey))
      == (old @jobs).sum(job => job.promised_on(pool, survey)) + extra
  }

  claim @jobs.size == old @jobs.size and @margin == old @margin
  claim every at, job in old @jobs {
    if job.id != id { @jobs[at] == job } else { @jobs[at] == Job { ..job, peak: @jobs[at].peak } }
  }

  claim if fails { self == old self }

  found =
    @jobs.find_where(job => job.id == id and job.state is :running and job.volume.pool == pool)
  index = found else fail Refusal.not_running
  if @lack_of_room(pool, survey, extra) is some(refusal) { fail refusal }
  peak = max(@jobs[index].peak, survey.written_by(id)) + extra
  @jobs[index].peak = Size.of(peak) else fail Refusal.too_large
}

// The job loses its promise, and stays in the record to account for its files.
pub fn Ledger.mark_dead(edit self, id: JobId, now: Moment) {
  claim every job in @jobs {
    if job.id == id { job.state is :dead(_) }
  }

  claim @jobs.size == old @jobs.size
  claim every at, job in old @jobs {
    if job.id != id { @jobs[at] == job }
  }

  for edit job in @jobs {
    if job.id == id and job.state is :running { job.state = :dead(now) }
  }
}

pub fn Ledger.remove(edit self, id: JobId) {
  claim @jobs == (old @jobs).filter(job => job.id != id)

  @jobs.retain(job => job.id != id)
}

// Stops accounting for a dead job's files.
pub fn Ledger.forget(edit self, id: JobId) {
  claim succeeds == (old @jobs).any(job => job.id == id and job.state is :dead(_))
  claim @jobs == if succeeds { (old @jobs).filter(job => job.id != id) } else { old @jobs }

  // Forgetting never costs a running job its promise.
  claim every job in old @jobs {
    if job.state is :running { @jobs.has(job) }
  }

  if @job(id)?.state is not some(:dead(_)) { fail Refusal.not_dead }
  @remove(id)
}
