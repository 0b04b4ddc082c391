// Makes promises. Each is decided and saved in one turn at the record, on a survey from that turn.
import tasks
import ./disks
import ./growth { Baseline, NamesMet }
import ./ledger { Job, JobId, Ledger, Refusal, Request, Survey }
import ./line
import ./patience { Patience }
import ./queueing { Standing }
import ./rechecking { Rechecks }
import ./store { JobLock, Store }
import ./surveying { survey }

// An admitted job. Its promise lasts for as long as `lock` is open.
pub type Ticket { pub readonly job: Job, pub readonly lock: JobLock }

// What a run carries from one turn at the record to the next.
pub data Applicant { request: Request, patience: Patience, standing: Standing, rechecks: Rechecks }

pub fn Applicant.new(request: Request, limit: Duration) -> Applicant {
  Applicant {
    request,
    patience: Patience.new(limit),
    standing: Standing.new(),
    rechecks: Rechecks.new(),
  }
}

pub fn Applicant.gives_up_on(self, refusal: Refusal) -> Bool {
  @rechecks.is_confirmed(refusal) or @patience.gives_up_on(refusal)
}

// This is done in the turn that refuses it. So no later run can come between that and its joining,
// and `cancel` can't succeed on a job that has given up.
fn Applicant.join_or_leave_line(edit self, records: Store, edit book: Ledger, refusal: Refusal) {
  if @gives_up_on(refusal) {
    @standing.leave()
  } else if @standing.place() is none and not rechecking.needs_confirming(refusal) {
    @standing.join(records, edit book, @request)
  }
}

// Whether the ledger and the survey are both from this turn at the record.
pub spec fn is_fresh(book: Ledger, found: Survey, pool: Str, size: Int, run: Request?) -> Bool {
  (after Store.take_turn returned _ { Store.load returned _ })
    and Store.take_turn returned _
    and (last Store.load returned loaded and loaded == book)
    and (last survey(_, surveyed, volume, wanted, asker) returned latest
      and identical(latest, found)
      and surveyed == book
      and volume.pool == pool
      and wanted == size
      and asker == run)
}

// Takes one turn. It fails with a `Refusal` if the job can't start now, whether or not it will
// wait, and with `SurveyAgain` if that can't be told yet.
pub fn admit(records: Store, edit applicant: Applicant) -> Ticket {
  request = Request { ..applicant.request, place: applicant.standing.place() }
  patient = records.waiting_for(applicant.patience.time_left())
  asker = if may_measure_others(records, request) { patient.giving_way() } else { patient }
  ticket = admit_in_turn(asker, request, edit applicant)

  // Without this, the job's first files could look older than the job.
  _ = tasks.sleep(disks.file_clock_lag)
  ticket
}

// If the record can't be read, the turn itself says why.
fn may_measure_others(records: Store, request: Request) -> Bool {
  if request.place is not none { return true }
  running = records.peek_at_running_jobs() catch _ { return false }
  running.any(job => job.volume.pool == request.volume.pool)
}

fn admit_in_turn(records: Store, request: Request, edit applicant: Applicant) -> Ticket {
  claim before Ledger.refusal_of(book, asked, found) {
    is_fresh(book, found, asked.volume.pool, asked.peak, asked)
  }

  records.change((edit book) => {
    var found = survey(records, book, request.volume, request.peak, request)
    if book.refusal_of(request, found) is some(refusal) {
      applicant.join_or_leave_line(records, edit book, refusal)
      fail refusal
    }

    is_unsure = line.may_pass_wrongly(book, request, found)
    if is_unsure { applicant.rechecks.confirm_stuck_job(found.space.free) }

    // A folder takes room too, so the job has to fit once it's there.
    if disks.restore_folder(request.folder, request.volume) {
      found = survey(records, book, request.volume, request.peak, request)
      if not is_unsure and line.may_pass_wrongly(book, request, found) {
        applicant.rechecks.doubt_stuck_job()
      }
    }

    now = Clock.now()
    baseline = baseline_of(request.folder)
    overhead = if request.up_to is none { 0 } else { records.growth_on(request.volume, baseline) }
    job = book.admit(request, found, now, overhead)
    records.save_baseline(job.id, baseline)
    Ticket { job, lock: records.keep_alive(job.id) }
  })
}

// Fails with a `Refusal` if the job can't have `extra` more bytes now.
pub fn extend(records: Store, id: JobId, extra: Size) {
  records.change((edit book) => {
    volume = book.job(id)?.volume else fail Refusal.not_running
    book.extend(id, extra, volume.pool, survey(records, book, volume, extra))
  })
}

fn baseline_of(folder: Str) -> Baseline {
  var baseline = Baseline {}, names = NamesMet {}

  // A file that can't be read now does no harm if it turns up later, since its age gives it away.
  _ = disks.scan(folder, none, none, file => {
    baseline.add(file)
    _ = baseline.meet_name(file, edit names)
  })

  baseline
}
