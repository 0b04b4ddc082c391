// Makes promises. Each is decided and saved in one turn at the record, on a survey from that turn.
import io
import tasks
import ./disks
import ./growth { Baseline }
import ./ledger { Job, Request }
import ./measuring { survey }
import ./store { Store }

// An admitted job. Its promise lasts for as long as `lock` is open.
pub type Ticket { pub readonly job: Job, pub readonly lock: io.File }

// File times come from a clock that may be a tick behind, which is at most 10 ms.
const file_clock_lag = 20ms

// Fails with a `Refusal` if the job can't start now.
pub fn admit(records: Store, request: Request) -> Ticket {
  ticket = records.change((edit book) => {
    job = book.admit(request, survey(records, book, request.volume), Clock.now())
    records.save_baseline(job.id, baseline_of(job.folder))
    Ticket { job, lock: records.keep_alive(job.id) }
  })

  // Without this, the job's first files could look older than the job.
  _ = tasks.sleep(file_clock_lag)
  ticket
}

fn baseline_of(folder: Str) -> Baseline {
  var baseline = Baseline {}

  // A file that can't be read now does no harm if it turns up later, since its age gives it away.
  _ = disks.scan(folder, none, file => baseline.add(file))
  baseline
}
