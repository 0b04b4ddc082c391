// A removed file's name goes before its blocks are free, so one survey can't settle that a job
// won't fit. Two findings rest on that, and have to be made by several surveys in a row.
import ./ledger { Refusal }

// A run that could pass a stuck job isn't refused, but can't start until that's confirmed.
pub data SurveyAgain {}

// That a job ahead of the run is stuck, or that the run can't fit beside the job that it's inside.
type Finding = stuck_job | crowded_out

// `pending` is what the previous survey left to be confirmed.
pub type Rechecks { pending: Finding? = none, free_while_stuck: List<Int> = [] }

pub fn Rechecks.new() -> Rechecks { Rechecks {} }

// Notes a survey that found `free` bytes, and a job ahead stuck. It fails until enough of them in a
// row have. That's two, or four if the free space is changing, as when a job keeps removing files.
pub fn Rechecks.confirm_stuck_job(edit self, free: Int) {
  if @pending != :stuck_job { @free_while_stuck.clear() }
  is_steady = @free_while_stuck.last() == free
  @free_while_stuck.push(free)
  if not is_steady and @free_while_stuck.size < 4 { @doubt_stuck_job() }
}

// Always fails.
pub fn Rechecks.doubt_stuck_job(edit self) {
  @pending = :stuck_job
  fail SurveyAgain {}
}

// Whether the refusal will be final if the next survey gives it too.
pub fn needs_confirming(refusal: Refusal) -> Bool { refusal is :no_room_beside_own_job }

pub fn Rechecks.note(edit self, refusal: Refusal) {
  @pending = if needs_confirming(refusal) { :crowded_out } else { none }
}

pub fn Rechecks.is_confirmed(self, refusal: Refusal) -> Bool {
  needs_confirming(refusal) and @pending == :crowded_out
}
