// Measures a whole disk: its free space, and what each job has written there.
import io
import ./disks
import ./growth { Changing, File, Tally }
import ./ledger { Job, JobId, Ledger, Request, Space, Survey, Volume }
import ./leftovers { Leftover }
import ./line
import ./linking { Linked }
import ./measuring
import ./store { Store }

// Measures the free space on a disk, and each job that's running there, to decide whether `wanted`
// more bytes fit, beside what a `run` has to leave for the line, and how much extra it can take.
// What can't be measured stays promised, and the job's own wrapper reports it.
pub fn survey(
  records: Store,
  book: Ledger,
  volume: Volume,
  wanted: Size,
  run: Request? = none,
) -> Survey {
  // The answer is just what its last pass over that disk found.
  claim if succeeds and run?.up_to is none {
    last survey_jobs(_, _, surveyed, _) returned found
      and surveyed == volume
      and identical(found.survey, result)
  }

  // For a run that takes extra, it's what one pass found, with some free space perhaps in doubt.
  claim if succeeds {
    any survey_jobs(_, _, surveyed, _) returned found {
      surveyed == volume
        and identical(found.survey.written, result.written)
        and result.space.free <= found.survey.space.free
        and result.space.free + result.doubt == found.survey.space.free + found.survey.doubt
    }
  }

  running = book.jobs.filter(job => job.state is :running and job.volume.pool == volume.pool)
  var changing = Changing.new()
  began = Clock.now() - disks.file_clock_lag
  Findings { survey: first, .. } = survey_jobs(records, running, volume, (file, written) => {
    if written > 0 and file.changed >= began { changing.add(file, written) }
    written
  })

  // If one file grew and another was removed, this has counted blocks that were free at both
  // readings. It can't be out by more than the files that were changing.
  set_aside = if run is some(request) { line.set_aside(book, request, first) } else { 0 }
  spare = book.available(volume.pool, first) - wanted - set_aside
  extra = (run?.up_to else wanted) - wanted
  if spare < 0 or max(spare - extra, 0) >= changing.total() { return first }

  // It's a close call, so make another pass, and count only what was there at the next reading.
  resumed = Clock.now() - disks.file_clock_lag
  Findings { survey: second, .. } = survey_jobs(records, running, volume, (file, written) => {
    if file.changed < resumed { written } else { changing.confirm(file, written) }
  })

  if spare < changing.total() { return second }

  // Only the extra was in question, so the first pass still decides whether the job starts.
  shortfall = book.available(volume.pool, first) - book.available(volume.pool, second)
  first.doubting(shortfall.clamp(0, changing.total()))
}

// What one pass over a disk found. `problems` say why jobs couldn't be measured in full.
pub data Findings { survey: Survey, problems: List<(JobId, Text)>, leftovers: List<Leftover> }

pub fn in_full(_file: File, written: Size) -> Size { written }

// Makes one pass, over just these jobs. A file that several of them have links to goes to the
// running one that had it first, if any. `trusted` is as for `measuring.measure`.
pub fn survey_jobs(
  records: Store,
  jobs: [Job],
  volume: Volume,
  trusted: fn(File, Size) -> Size = in_full,
) -> Findings {
  // The free space is read before and after the jobs' files, and is no more than either reading.
  claim before measuring.scan_folder { disks.space(volume) returned _ }
  claim if succeeds {
    after measuring.scan_folder returned _ { disks.space(volume) returned _ }
  }

  claim if succeeds {
    every disks.space(_) returned space { result.survey.space.free <= space.free }
  }

  first = disks.space(volume)
  var written = Map<Int, Size>(), problems = List<(JobId, Text)>()
  var tally = Tally.new(), unsure = List<(Int, Linked)>()
  for job in jobs.filter(job => job.state is :running) {
    (measured, left_out) = measuring.measure(records, job, edit tally, trusted)
    written[job.id] = measured.written
    if measured.problem is some(problem) { problems.push((job.id, problem)) }
    for linked in left_out { unsure.push((job.id, linked)) }
  }

  left = leftovers.measure(records, jobs.filter(job => job.state is :dead(_)), edit tally)
  for Leftover { job, measured, .. } in left {
    written[job.id] = measured.written
    if measured.problem is some(problem) { problems.push((job.id, problem)) }
  }

  for (id, linked) in linking.award(unsure) {
    written.get_or_insert(id, 0) += tally.count(linked.file.id, linked.written)
  }

  // The jobs don't stop meanwhile. Bytes that were counted as written were still free at first if
  // the file grew, and are free again now if it was removed, so only the lower figure is safe.
  last = disks.space(volume)
  space = Space { ..last, free: min(first.free, last.free) }
  doubt = (first.free - last.free).abs()
  Findings { survey: Survey { space, written, doubt }, problems, leftovers: left }
}

// A dead job may date from before a restart, which can renumber the disks. Returns none if its disk
// has been taken away.
pub fn current_volume(job: Job) -> Volume? {
  if job.state is :running { return job.volume }
  disks.volume_of(job.volume.mount_point) catch io.Error { reason: :missing, .. } { return none }
}

// Returns one volume for each pool that has jobs, even if they only wait.
pub fn volumes_in_use(book: Ledger) -> List<Volume> {
  var by_pool = Map<Text, Volume>()
  for job in book.jobs {
    if current_volume(job) is some(volume) { by_pool[volume.pool] = volume }
  }

  for waiter in book.line { _ = by_pool.get_or_insert(waiter.volume.pool, waiter.volume) }
  by_pool.values()
}
