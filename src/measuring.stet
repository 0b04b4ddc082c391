// Finds out what one running job has written, by scanning its folder.
import ./disks
import ./growth { Baseline, File, FileId, NamesMet, Tally, Verdict }
import ./ledger { Job }
import ./linking { Linked, LinkedFiles, PreviousLook }
import ./store { Store }

// If there's a problem, `written` covers only what could be read. It leaves out the `unsure`
// files, which the job may have written or may only have links to. A dead job's baseline can be
// replaced by the `trimmed` one.
pub data Measurement {
  written: Size = 0,
  unsure: List<Linked> = [],
  problem: Text? = none,
  trimmed: Baseline? = none,
}

pub fn Measurement.is_surely_empty(self) -> Bool { @written == 0 and @problem is none }

// For a running job. Files in `tally` are left out, and this job's are added to it. `trusted` is
// given what was written of each file, and says how much of that to count.
pub fn measure(
  records: Store,
  job: Job,
  edit tally: Tally,
  trusted: fn(File, Size) -> Size,
) -> Measurement {
  baseline = records.baseline(job.id) catch e { return Measurement { problem: "{e}" } }
  var written: Size = 0, linked_files = LinkedFiles.new(), unsure = List<Linked>()
  problem = scan_folder(records, job, file => {
    size = trusted(file, baseline.written(file, job.started))
    if size > 0 and linked_files.set_aside(file, size, baseline) { return }
    written += tally.count(file.id, size)
  })

  never_looked = PreviousLook.none_since(job.started)
  for id, linked in linked_files.by_id {
    origin = linked.origin(baseline, job.started, never_looked)
    written += tally.count(id, linked.credit(origin, baseline))
    if origin is :unknown(named_by, _) { unsure.push(Linked { ..linked, named_by }) }
  }

  Measurement { written, unsure, problem }
}

// Measures a job for its own wrapper, which also keeps the baseline up to date.
pub fn follow(records: Store, job: Job, edit previous: PreviousLook) -> Measurement {
  began = Clock.now() - disks.file_clock_lag
  var baseline = records.baseline(job.id), own = Tally.new(), has_changed = false
  var written: Size = 0, linked_files = LinkedFiles.new(), own_empty = Set<FileId>()
  var names = NamesMet {}
  problem = scan_folder(records, job, file => {
    if baseline.follow(file, job.started) { has_changed = true }
    if baseline.meet_name(file, edit names) { has_changed = true }
    size = baseline.written(file, job.started)
    if size == 0 and not baseline.is_new(file, job.started) { return }
    if linked_files.set_aside(file, size, baseline) { return }
    written += own.count(file.id, size)
    if size == 0 { own_empty.add(file.id) }
  })

  var unclaimed = Set<FileId>()
  for id, linked in linked_files.by_id {
    if linked.is_unclaimed(baseline, job.started, previous) { unclaimed.add(id) }
  }

  drop_other_jobs_files(records, job, edit unclaimed)

  // A verdict is dropped with its file, since the inode will be used again.
  var verdicts = if problem is none { Map<Int, Verdict>() } else { copy baseline.verdicts }
  for id, linked in linked_files.by_id {
    origin = if unclaimed.has(id) {
      growth.Origin.here
    } else {
      linked.origin(baseline, job.started, previous)
    }

    if origin is :here and linked.written == 0 { own_empty.add(id) }
    written += own.count(id, linked.credit(origin, baseline))
    if linked.verdict(origin, baseline) is some(verdict) { verdicts[id.inode] = verdict }
  }

  previous = PreviousLook { began, ended: Clock.now(), own, own_empty }
  if has_changed or verdicts != baseline.verdicts {
    baseline.verdicts = verdicts

    // A job that has filled the disk still needs its figure.
    records.save_baseline(job.id, baseline) catch e {
      return Measurement { written, problem: problem else e.unquoted() }
    }
  }

  Measurement { written, problem }
}

// Removes from `files` those that are seen in another running job's folder.
fn drop_other_jobs_files(records: Store, job: Job, edit files: Set<FileId>) {
  if files.is_empty() { return }
  for other in records.peek_at_running_jobs() {
    if other.id == job.id or other.volume.pool != job.volume.pool { continue }
    _ = disks.scan(other.folder, none, none, file => _ = files.swap_remove(file.id))
  }
}

// Returns what kept it from visiting all of the job's files, if anything did.
pub fn scan_folder(records: Store, job: Job, visit: fn(File)) -> Text? {
  {
    if disks.volume_of(job.folder).mount_point != job.volume.mount_point {
      return "{job.folder} is on another disk now"
    }

    // A job that writes in the home folder has the record below it.
    record = disks.id_of(records.folder)
    disks.scan(job.folder, job.started, record, visit).map(skipped => skipped.unquoted())
  } catch e {
    if e.reason is :missing { none } else { e.unquoted() }
  }
}
