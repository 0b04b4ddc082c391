// Makes promises. Each is decided and saved in one turn at the record, on a survey from that turn.
import io
import tasks
import ./disks
import ./growth { Baseline, NamesMet }
import ./ledger { Job, JobId, Ledger, Refusal, Request, Survey }
import ./line
import ./signs
import ./store { JobLock, Store }
import ./surveying { survey }
import ./waiting { HeldPlace, Wait }

// An admitted job. Its promise lasts for as long as `lock` is open.
pub type Ticket { pub readonly job: Job, pub readonly lock: JobLock }

type Outcome = admitted(Ticket) | joined(HeldPlace, Refusal)

// Whether the ledger and the survey are both from this turn at the record.
pub spec fn is_fresh(book: Ledger, found: Survey, pool: Str, size: Int, run: Request?) -> Bool {
  (after Store.take_turn returned _ { Store.load returned _ })
    and Store.take_turn returned _
    and (last Store.load returned loaded and loaded == book)
    and (last survey(_, surveyed, volume, wanted, asker) returned latest
      and identical(latest, found)
      and surveyed == book
      and volume.pool == pool
      and wanted == size
      and asker == run)
}

// Fails with a `Refusal` if the job can't start now.
pub fn admit(records: Store, request: Request, edit wait: Wait) -> Ticket {
  placed = Request { ..request, place: wait.place() }
  var refused: Refusal? = none
  asker = if may_measure_others(records, placed) { records.giving_way() } else { records }
  outcome = admit_or_join(asker, placed, edit wait, edit refused) catch io.Error(e) {
    refusal = refused else fail e
    wait.report_unsaved_place(e)
    fail refusal
  }

  match take outcome {
    :admitted(ticket) => {
      // Without this, the job's first files could look older than the job.
      _ = tasks.sleep(disks.file_clock_lag)
      ticket
    }
    :joined(held, refusal) => {
      wait.keep(held)
      fail refusal
    }
  }
}

// If the record can't be read, the turn itself says why.
fn may_measure_others(records: Store, request: Request) -> Bool {
  if request.place is not none { return true }
  running = records.peek_at_running_jobs() catch _ { return false }
  running.any(job => job.volume.pool == request.volume.pool)
}

// A job that has to wait joins the line in the turn that refuses it, so no later run can come
// between. `refused` says why, even if its place then can't be saved.
fn admit_or_join(
  records: Store,
  request: Request,
  edit wait: Wait,
  edit refused: Refusal?,
) -> Outcome {
  claim before Ledger.refusal_of(book, asked, found) {
    is_fresh(book, found, asked.volume.pool, asked.peak, asked)
  }

  records.change((edit book) => {
    var found = survey(records, book, request.volume, request.peak, request)
    if book.refusal_of(request, found) is some(refusal) {
      refused = refusal

      // It leaves in its turn too, so that `cancel` can't succeed on a job that has given up.
      if wait.gives_up_on(refusal) {
        wait.leave_line()
        fail refusal
      }

      if request.place is not none or refusal is :no_room_beside_own_job { fail refusal }
      place = book.join(request, Clock.now())
      lock = signs.hold(records.folder, :alive(place.id))
      return Outcome.joined(HeldPlace { place, request, lock }, refusal)
    }

    is_unsure = line.may_pass_wrongly(book, request, found)
    if is_unsure and not wait.confirm_stuck_job(found.space.free) { fail Refusal.passing_stuck_job }

    // A folder takes room too, so the job has to fit once it's there.
    if disks.restore_folder(request.folder, request.volume) {
      found = survey(records, book, request.volume, request.peak, request)
      if not is_unsure and line.may_pass_wrongly(book, request, found) {
        fail Refusal.passing_stuck_job
      }
    }

    now = Clock.now()
    baseline = baseline_of(request.folder)
    overhead = if request.up_to is none { 0 } else { records.growth_on(request.volume, baseline) }
    job = book.admit(request, found, now, overhead)
    records.save_baseline(job.id, baseline)
    Outcome.admitted(Ticket { job, lock: records.keep_alive(job.id) })
  })
}

// Fails with a `Refusal` if the job can't have `extra` more bytes now.
pub fn extend(records: Store, id: JobId, extra: Size) {
  records.change((edit book) => {
    volume = book.job(id)?.volume else fail Refusal.not_running
    book.extend(id, extra, volume.pool, survey(records, book, volume, extra))
  })
}

fn baseline_of(folder: Str) -> Baseline {
  var baseline = Baseline {}, names = NamesMet {}

  // A file that can't be read now does no harm if it turns up later, since its age gives it away.
  _ = disks.scan(folder, none, none, file => {
    baseline.add(file)
    _ = baseline.meet_name(file, edit names)
  })

  baseline
}
