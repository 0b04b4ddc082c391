// Finds what dead jobs have left, with one scan of each folder however many of them died there. It
// also drops what the record no longer needs, so that a job that keeps failing doesn't fill it.
import ./growth { Baseline, File, FileId, Tally }
import ./ledger { Job, Ledger }
import ./measuring { Measurement }
import ./store { Store }

// What a dead job has left. Its baseline can be replaced by the `trimmed` one, if there is one.
pub data Leftover { job: Job, measured: Measurement, trimmed: Baseline? }

pub fn Leftover.is_gone(self) -> Bool { @measured.written == 0 and @measured.problem is none }

fn time_of_death(job: Job) -> Moment {
  :dead(since) = job.state else panic("only a dead job has left anything")
  since
}

// One scan of a folder. `files` are in order of age, and `places` has each inode's position there.
type Listing { files: List<File>, places: Map<Int, Int>, problem: Text? }

// `earliest` is the first to have started of the jobs that it's for.
fn Listing.of(records: Store, earliest: Job) -> Listing {
  var files = List<File>(), places = Map<Int, Int>()
  problem = measuring.scan_folder(records, earliest, file => files.push(file))
  files.sort_by(file => file.existed_by())
  places.reserve(files.size)
  for at, file in files { places[file.id.inode] = at }
  Listing { files, places, problem }
}

// A job's figure can only come from the files made in its lifetime, and those in its baseline.
fn Listing.files_left_by(self, job: Job, baseline: Baseline) -> List<(FileId, Size)> {
  first = @files.partition_point(file => file.existed_by() <= job.started)
  made = @files[first..].partition_point(file => file.existed_by() <= time_of_death(job))
  var left = List<(FileId, Size)>()
  for file in @files[first..first + made] {
    if baseline.files.has(file.id.inode) { continue }
    if size_left(file, job, baseline) is some(size) { left.push((file.id, size)) }
  }

  for inode, _ in baseline.files {
    file = @files[@places.get(inode) else continue]
    if size_left(file, job, baseline) is some(size) { left.push((file.id, size)) }
  }

  left
}

// A dead job has no promise to spend, so it takes any file that no running job has counted, unless
// that's known to be another's and still has another name. Returns none if it left nothing there.
fn size_left(file: File, job: Job, baseline: Baseline) -> Size? {
  seen = file.as_seen_since(job.started)
  if seen.was_written_after(time_of_death(job)) { return none }
  if seen.links > 1 and baseline.is_borrowed(seen) { return none }
  size = baseline.written(seen, job.started)
  if size > 0 { size } else { none }
}

// Cuts a baseline down to the older files that the job wrote. Returns none if that changes nothing.
fn Listing.trimmed_baseline(self, job: Job, baseline: Baseline) -> Baseline? {
  var kept = Baseline {
    verdicts: baseline.verdicts,
    is_trimmed: baseline.is_trimmed or @problem is none,
  }

  for inode, earlier in baseline.files {
    is_needed = match @places.get(inode) {
      some(at) => {
        seen = @files[at].as_seen_since(job.started)
        baseline.is_needed_for(seen, job.started, time_of_death(job))
      }

      // A file that it wrote may come back, and one that couldn't be read may be there.
      none => baseline.is_trimmed or @problem is not none
    }

    if is_needed { kept.files[inode] = earlier }
  }

  is_same = kept.files.size == baseline.files.size and kept.is_trimmed == baseline.is_trimmed
  if is_same { none } else { kept }
}

// A job's files, before any are put down to another job that has links to them.
data Uncounted { files: List<(FileId, Size)> = [], problem: Text?, trimmed: Baseline? = none }

// Files in `tally` are left out, and a file that several of the jobs have goes to the first.
pub fn measure(records: Store, dead: [Job], edit tally: Tally) -> List<Leftover> {
  var by_job = Map<Int, Uncounted>()
  for _, jobs in dead.group_by(job => (copy job.folder, copy job.volume.mount_point)) {
    listing = Listing.of(records, jobs.min_by(job => job.started) else panic("no group is empty"))
    for job in jobs {
      baseline = records.baseline(job.id) catch e {
        by_job[job.id] = Uncounted { problem: "{e}" }
        continue
      }

      by_job[job.id] = Uncounted {
        files: listing.files_left_by(job, baseline),
        problem: listing.problem,
        trimmed: listing.trimmed_baseline(job, baseline),
      }
    }
  }

  dead.map(job => {
    Uncounted { files, problem, trimmed } =
      by_job.swap_remove(job.id) else panic("each was scanned")
    var written: Size = 0
    for (id, size) in files { written += tally.count(id, size) }
    Leftover { job, measured: Measurement { written, problem }, trimmed }
  })
}

// Measures just the jobs that died in this folder.
pub fn measure_folder(records: Store, book: Ledger, folder: Str) -> List<Leftover> {
  var tally = Tally.new()
  measure(records, dead_in(book, folder), edit tally)
}

// Whether the latest job to die in this folder still has its whole baseline. One that can't be read
// can't be trimmed either, and status reports it.
pub fn needs_trimming(records: Store, book: Ledger, folder: Str) -> Bool {
  latest = dead_in(book, folder).last()?.id else return false
  baseline = records.baseline(latest) catch _ { return false }
  not baseline.is_trimmed
}

fn dead_in(book: Ledger, folder: Str) -> List<Job> {
  book.jobs.filter(job => job.state is :dead(_) and job.folder == folder)
}

// Takes the jobs that have no files left out of the record. It saves that even if there are none.
pub fn drop_jobs_with_no_files(records: Store, found: [Leftover]) {
  records.change(
    (edit book) => for left in found {
      if left.is_gone() and book.has(left.job) { book.remove(left.job.id) }
    }
  )
}

pub fn save_trimmed_baselines(records: Store, found: [Leftover]) {
  trimmed = found.filter_map(left => (left.job, try left.trimmed))
  if not trimmed.is_empty() { records.replace_baselines(trimmed) }
}
