// Finds out what jobs have written, by looking at their folders.
import io
import ./disks
import ./growth { Baseline, Changing, File, FileId, NamesMet, Tally, Verdict }
import ./ledger { Job, Ledger, Request, Space, Survey, Volume }
import ./leftovers
import ./line
import ./linking { Linked, LinkedFiles, PreviousLook }
import ./store { Store }

// If there's a problem, `written` covers only what could be read. It leaves out the `unsure`
// files, which the job may have written or may only have links to. A dead job's baseline can be
// replaced by the `trimmed` one.
pub data Measurement {
  written: Size = 0,
  unsure: List<Linked> = [],
  problem: Text? = none,
  trimmed: Baseline? = none,
}

pub fn Measurement.is_surely_empty(self) -> Bool { @written == 0 and @problem is none }

// For a caller that takes each file's figure as it is.
pub fn in_full(_file: File, written: Size) -> Size { written }

// For a running job. Files in `tally` are left out, and this job's are added to it. `trusted` is
// given what was written of each file, and says how much of that to count.
fn measure(
  records: Store,
  job: Job,
  edit tally: Tally,
  trusted: fn(File, Size) -> Size,
) -> Measurement {
  baseline = records.baseline(job.id) catch e { return Measurement { problem: "{e}" } }
  var written: Size = 0, linked_files = LinkedFiles.new(), unsure = List<Linked>()
  problem = scan_folder(records, job, file => {
    size = trusted(file, baseline.written(file, job.started))
    if size > 0 and linked_files.set_aside(file, size, baseline) { return }
    written += tally.count(file.id, size)
  })

  never_looked = PreviousLook.none_since(job.started)
  for id, linked in linked_files.by_id {
    origin = linked.origin(baseline, job.started, never_looked)
    written += tally.count(id, linked.credit(origin, baseline))
    if origin is :unknown(named_by, _) { unsure.push(Linked { ..linked, named_by }) }
  }

  Measurement { written, unsure, problem }
}

// Measures a job for its own wrapper, which also keeps the baseline up to date.
pub fn follow(records: Store, job: Job, edit previous: PreviousLook) -> Measurement {
  began = Clock.now() - disks.file_clock_lag
  var baseline = records.baseline(job.id), own = Tally.new(), has_changed = false
  var written: Size = 0, linked_files = LinkedFiles.new(), own_empty = Set<FileId>()
  var names = NamesMet {}
  problem = scan_folder(records, job, file => {
    if baseline.follow(file, job.started) { has_changed = true }
    if baseline.meet_name(file, edit names) { has_changed = true }
    size = baseline.written(file, job.started)
    if size == 0 and not baseline.is_new(file, job.started) { return }
    if linked_files.set_aside(file, size, baseline) { return }
    written += own.count(file.id, size)
    if size == 0 { own_empty.add(file.id) }
  })

  var unclaimed = Set<FileId>()
  for id, linked in linked_files.by_id {
    if linked.is_unclaimed(baseline, job.started, previous) { unclaimed.add(id) }
  }

  drop_other_jobs_files(records, job, edit unclaimed)

  // A verdict is dropped with its file, since the inode will be used again.
  var verdicts = if problem is none { Map<Int, Verdict>() } else { copy baseline.verdicts }
  for id, linked in linked_files.by_id {
    origin = if unclaimed.has(id) {
      growth.Origin.here
    } else {
      linked.origin(baseline, job.started, previous)
    }

    if origin is :here and linked.written == 0 { own_empty.add(id) }
    written += own.count(id, linked.credit(origin, baseline))
    if linked.verdict(origin, baseline) is some(verdict) { verdicts[id.inode] = verdict }
  }

  previous = PreviousLook { began, ended: Clock.now(), own, own_empty }
  if has_changed or verdicts != baseline.verdicts {
    baseline.verdicts = verdicts

    // A job that has filled the disk still needs its figure.
    records.save_baseline(job.id, baseline) catch e {
      return Measurement { written, problem: problem else e.unquoted() }
    }
  }

  Measurement { written, problem }
}

// Removes from `files` those that are seen in another running job's folder.
fn drop_other_jobs_files(records: Store, job: Job, edit files: Set<FileId>) {
  if files.is_empty() { return }
  for other in records.peek_at_running_jobs() {
    if other.id == job.id or other.volume.pool != job.volume.pool { continue }
    _ = disks.scan(other.folder, none, none, file => _ = files.swap_remove(file.id))
  }
}

// Returns what kept it from visiting all of the job's files, if anything did.
pub fn scan_folder(records: Store, job: Job, visit: fn(File)) -> Text? {
  {
    if disks.volume_of(job.folder).mount_point != job.volume.mount_point {
      return "{job.folder} is on another disk now"
    }

    // A job that writes in the home folder has the record below it.
    record = disks.id_of(records.folder)
    disks.scan(job.folder, job.started, record, visit).map(skipped => skipped.unquoted())
  } catch e {
    if e.reason is :missing { none } else { e.unquoted() }
  }
}

// Measures the free space on a disk, and each job that's running there, to decide whether `wanted`
// more bytes fit, beside what a `run` has to leave for the line, and how much extra it can take.
// What can't be measured stays promised, and the job's own wrapper reports it.
pub fn survey(
  records: Store,
  book: Ledger,
  volume: Volume,
  wanted: Size,
  run: Request? = none,
) -> Survey {
  // The answer is just what its last pass over that disk found.
  claim if succeeds and run?.up_to is none {
    last survey_jobs(_, _, surveyed, _, _) returned found
      and surveyed == volume
      and identical(found, result)
  }

  // For a run that takes extra, it's what one pass found, with some free space perhaps in doubt.
  claim if succeeds {
    any survey_jobs(_, _, surveyed, _, _) returned found {
      surveyed == volume
        and identical(found.written, result.written)
        and result.space.free <= found.space.free
        and result.space.free + result.doubt == found.space.free + found.doubt
    }
  }

  running = book.jobs.filter(job => job.state is :running and job.volume.pool == volume.pool)
  var changing = Changing.new()
  began = Clock.now() - disks.file_clock_lag
  first = survey_jobs(
    records,
    running,
    volume,
    (_, _) => {},
    (file, written) => {
      if written > 0 and file.changed >= began { changing.add(file, written) }
      written
    },
  )

  // If one file grew and another was removed, this has counted blocks that were free at both
  // readings. It can't be out by more than the files that were changing.
  set_aside = if run is some(request) { line.set_aside(book, request, first) } else { 0 }
  spare = book.available(volume.pool, first) - wanted - set_aside
  extra = (run?.up_to else wanted) - wanted
  if spare < 0 or max(spare - extra, 0) >= changing.total() { return first }

  // It's a close call, so make another pass, and count only what was there at the next reading.
  resumed = Clock.now() - disks.file_clock_lag
  second = survey_jobs(
    records,
    running,
    volume,
    (_, _) => {},
    (file, written) => {
      if file.changed < resumed { written } else { changing.confirm(file, written) }
    },
  )

  if spare < changing.total() { return second }

  // Only the extra was in question, so the first pass still decides whether the job starts.
  shortfall = book.available(volume.pool, first) - book.available(volume.pool, second)
  first.doubting(shortfall.clamp(0, changing.total()))
}

// A file that several of the jobs have links to goes to the running one that had it first, if any.
pub fn survey_jobs(
  records: Store,
  jobs: [Job],
  volume: Volume,
  on_measured: fn(Job, Measurement),
  trusted: fn(File, Size) -> Size,
) -> Survey {
  // The free space is read before and after the jobs' files, and is no more than either reading.
  claim before scan_folder { disks.space(volume) returned _ }
  claim if succeeds {
    after scan_folder returned _ { disks.space(volume) returned _ }
  }

  claim if succeeds {
    every disks.space(_) returned space { result.space.free <= space.free }
  }

  first = disks.space(volume)
  var written = Map<Int, Size>(), tally = Tally.new(), unsure = List<(Int, Linked)>()
  for job in jobs.filter(job => job.state is :running) {
    measured = measure(records, job, edit tally, trusted)
    written[job.id] = measured.written
    on_measured(job, measured)
    for linked in measured.unsure { unsure.push((job.id, linked)) }
  }

  dead = jobs.filter(job => job.state is :dead(_))
  for (job, measured) in leftovers.measure(records, dead, edit tally) {
    written[job.id] = measured.written
    on_measured(job, measured)
  }

  for (id, linked) in linking.award(unsure) {
    written.get_or_insert(id, 0) += tally.count(linked.file.id, linked.written)
  }

  // The jobs don't stop meanwhile. Bytes that were counted as written were still free at first if
  // the file grew, and are free again now if it was removed, so only the lower figure is safe.
  last = disks.space(volume)
  Survey {
    space: Space { ..last, free: min(first.free, last.free) },
    written,
    doubt: (first.free - last.free).abs(),
  }
}

// A dead job may date from before a restart, which can renumber the disks. Returns none if its disk
// has been taken away.
pub fn current_volume(job: Job) -> Volume? {
  if job.state is :running { return job.volume }
  disks.volume_of(job.volume.mount_point) catch io.Error { reason: :missing, .. } { return none }
}

// Returns one volume for each pool that has jobs, even if they only wait.
pub fn volumes_in_use(book: Ledger) -> List<Volume> {
  var by_pool = Map<Text, Volume>()
  for job in book.jobs {
    if current_volume(job) is some(volume) { by_pool[volume.pool] = volume }
  }

  for waiter in book.line { _ = by_pool.get_or_insert(waiter.volume.pool, waiter.volume) }
  by_pool.values()
}
