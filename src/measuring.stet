// Finds out what one running job has written, by scanning its folder.
import ./disks
import ./growth { Baseline, File, FileId, NamesMet, Origin, Tally, Verdict }
import ./ledger { Job }
import ./linking { Linked, LinkedFiles, PreviousLook }
import ./store { Store }

// What a job has written. If there's a problem, that covers only what could be read.
pub data Measurement { written: Size = 0, problem: Text? = none }

// One scan of a running job's folder. The `linked` files can't be counted until their origin is
// settled, so `written` leaves them out. `empty` are the job's files that had nothing to count.
data Scan { written: Size, empty: Set<FileId>, linked: LinkedFiles, problem: Text? }

// Files in `tally` are left out, and those that are counted are added to it. `size_of` says how
// much of a file to count, or none to pass over it, and may first note the file in the baseline.
fn Scan.of(
  records: Store,
  job: Job,
  edit baseline: Baseline,
  edit tally: Tally,
  size_of: fn(edit Baseline, File) -> Size?,
) -> Scan {
  var written: Size = 0, empty = Set<FileId>(), linked = LinkedFiles.new()
  problem = scan_folder(records, job, file => {
    size = size_of(edit baseline, file) else return
    if linked.set_aside(file, size, baseline) { return }
    written += tally.count(file.id, size)
    if size == 0 { empty.add(file.id) }
  })

  Scan { written, empty, linked, problem }
}

// Measures a job for a survey, by the baseline as its wrapper left it. Files in `tally` are left
// out, and this job's are added to it. `trusted` is given what was written of each file, and says
// how much of that to count.
//
// It also returns the files that it left out because the job may only have links to them.
pub fn measure(
  records: Store,
  job: Job,
  edit tally: Tally,
  trusted: fn(File, Size) -> Size,
) -> (Measurement, List<Linked>) {
  var baseline = records.baseline(job.id) catch e { return (Measurement { problem: "{e}" }, []) }
  scan = Scan.of(records, job, edit baseline, edit tally, (edit known, file) => {
    size = trusted(file, known.written(file, job.started))
    if size > 0 { size } else { none }
  })

  var written = scan.written, unsure = List<Linked>()
  never_looked = PreviousLook.none_since(job.started)
  for id, linked in scan.linked.by_id {
    origin = linked.origin(baseline, job.started, never_looked)
    written += tally.count(id, linked.credit(origin, baseline))
    if origin is :unknown(named_by, _) { unsure.push(Linked { ..linked, named_by }) }
  }

  (Measurement { written, problem: scan.problem }, unsure)
}

// Measures a job for its own wrapper, which also keeps the baseline up to date.
pub fn follow(records: Store, job: Job, edit previous: PreviousLook) -> Measurement {
  began = Clock.now() - disks.file_clock_lag
  var baseline = records.baseline(job.id), own = Tally.new()
  var names = NamesMet {}, has_changed = false
  scan = Scan.of(records, job, edit baseline, edit own, (edit known, file) => {
    if known.follow(file, job.started) { has_changed = true }
    if known.meet_name(file, edit names) { has_changed = true }
    size = known.written(file, job.started)
    if size > 0 or known.is_new(file, job.started) { size } else { none }
  })

  claimed = claimed_files(records, job, scan.linked, baseline, previous)
  var written = scan.written, own_empty = take scan.empty

  // A verdict is dropped with its file, since the inode will be used again.
  var verdicts = if scan.problem is none { Map<Int, Verdict>() } else { copy baseline.verdicts }
  for id, linked in scan.linked.by_id {
    origin = if claimed.has(id) {
      Origin.here
    } else {
      linked.origin(baseline, job.started, previous)
    }

    if origin is :here and linked.written == 0 { own_empty.add(id) }
    written += own.count(id, linked.credit(origin, baseline))
    if linked.verdict(origin, baseline) is some(verdict) { verdicts[id.inode] = verdict }
  }

  previous = PreviousLook { began, ended: Clock.now(), own, own_empty }
  if has_changed or verdicts != baseline.verdicts {
    baseline.verdicts = verdicts

    // A job that has filled the disk still needs its figure.
    records.save_baseline(job.id, baseline) catch e {
      return Measurement { written, problem: scan.problem else e.unquoted() }
    }
  }

  Measurement { written, problem: scan.problem }
}

// The unclaimed files that the job takes, since they aren't seen in another running job's folder.
fn claimed_files(
  records: Store,
  job: Job,
  linked_files: LinkedFiles,
  baseline: Baseline,
  previous: PreviousLook,
) -> Set<FileId> {
  var files = Set<FileId>()
  for id, linked in linked_files.by_id {
    if linked.is_unclaimed(baseline, job.started, previous) { files.add(id) }
  }

  if files.is_empty() { return files }
  for other in records.peek_at_running_jobs() {
    if other.id == job.id or other.volume.pool != job.volume.pool { continue }
    _ = disks.scan(other.folder, none, none, file => _ = files.swap_remove(file.id))
  }

  files
}

// Returns what kept it from visiting all of the job's files, if anything did.
pub fn scan_folder(records: Store, job: Job, visit: fn(File)) -> Text? {
  {
    if disks.volume_of(job.folder).mount_point != job.volume.mount_point {
      return "{job.folder} is on another disk now"
    }

    // A job that writes in the home folder has the record below it.
    record = disks.id_of(records.folder)
    disks.scan(job.folder, job.started, record, visit).map(skipped => skipped.unquoted())
  } catch e {
    if e.reason is :missing { none } else { e.unquoted() }
  }
}
