// Repeats a request while it's refused for a reason that may pass, for up to `limit`.
//
// Ctrl-Z is put off meanwhile, since a try keeps the record locked while it measures every job. It
// takes effect between tries.
import sockets { SignalQueue }
import ./ledger { JobId, Refusal, Request }
import ./patience { Patience, min_pause }
import ./promises { Applicant, Ticket }
import ./rechecking { SurveyAgain }
import ./store { Store }
import ./suspending

// For `more`, which the line never holds back.
pub fn until_extended(records: Store, id: JobId, extra: Size, limit: Duration) {
  var patience = Patience.new(limit)
  suspending.put_off_during(
    ctrl_z => loop {
      tried = Clock.monotonic()
      patient = records.waiting_for(patience.time_left())
      return some(promises.extend(patient, id, extra)) catch Refusal(refusal) {
        if patience.gives_up_on(refusal) { fail refusal }
        pause = patience.put_up_with(refusal, worked: Clock.monotonic() - tried)
        if ctrl_z.next(pause) is none { continue }
        none
      }
    }
  )
}

// For `run`, which waits in the line.
pub fn until_admitted(records: Store, request: Request, limit: Duration) -> Ticket {
  var applicant = Applicant.new(request, limit)
  suspending.put_off_during(ctrl_z => {
    applicant.standing.resume()
    loop {
      tried = Clock.monotonic()
      return some(promises.admit(records, edit applicant)) catch setback {
        is_rested = match setback {
          SurveyAgain(_) => ctrl_z.next(min_pause) is none
          Refusal(refusal) =>
            rest_after(refusal, records, edit applicant, Clock.monotonic() - tried, ctrl_z)
          else => fail setback
        }

        if is_rested { continue }
        applicant.standing.suspend(records)
        none
      }
    }
  })
}

// Returns false at a Ctrl-Z, and fails if it's time to give up. The try took `worked`.
fn rest_after(
  refusal: Refusal,
  records: Store,
  edit applicant: Applicant,
  worked: Duration,
  ctrl_z: SignalQueue,
) -> Bool {
  applicant.standing.report_failed_join()

  // A run that's in the line only gives up in its turn.
  if applicant.standing.place() is none and applicant.gives_up_on(refusal) { fail refusal }
  applicant.rechecks.note(refusal)
  if rechecking.needs_confirming(refusal) { return ctrl_z.next(min_pause) is none }

  pause = applicant.patience.put_up_with(refusal, worked)
  applicant.standing.rest(records, applicant.patience, pause, ctrl_z)
}
