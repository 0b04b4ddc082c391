// Finds what dead jobs have left, with one scan of each folder however many of them died there.
import ./growth { Baseline, File, FileId, Tally }
import ./ledger { Job, Ledger }
import ./measuring { Measurement }
import ./store { Store }

// What a dead job has left. Its baseline can be replaced by the `trimmed` one, if there is one.
pub data Leftover { job: Job, measured: Measurement, trimmed: Baseline? }

pub fn Leftover.is_gone(self) -> Bool { @measured.written == 0 and @measured.problem is none }

// One scan of a folder. `files` are in order of age, and `places` has each inode's position there.
type Listing { files: List<File>, places: Map<Int, Int>, problem: Text? }

// `earliest` is the first to have started of the jobs that it's for.
fn Listing.of(records: Store, earliest: Job) -> Listing {
  var files = List<File>(), places = Map<Int, Int>()
  problem = measuring.scan_folder(records, earliest, file => files.push(file))
  files.sort_by(file => file.existed_by())
  for at, file in files { places[file.id.inode] = at }
  Listing { files, places, problem }
}

// A job's files, before any are put down to another job that has links to them.
data Left { files: List<(FileId, Size)> = [], problem: Text?, trimmed: Baseline? = none }

// A job's figure can only come from the files in its baseline, and those made in its lifetime.
fn Listing.left_by(self, job: Job, baseline: Baseline) -> Left {
  :dead(since) = job.state else panic("only a dead job has left anything")
  first = @files.partition_point(file => file.existed_by() <= job.started)
  made = @files[first..].partition_point(file => file.existed_by() <= since)
  var suspects = @files[first..first + made].filter(file => not baseline.files.has(file.id.inode))
  var kept = Baseline {
    verdicts: baseline.verdicts,
    is_trimmed: baseline.is_trimmed or @problem is none,
  }

  for inode, earlier in baseline.files {
    at = @places.get(inode) else {
      // A file that it wrote may come back, and one that couldn't be read may be there.
      if baseline.is_trimmed or @problem is not none { kept.files[inode] = earlier }
      continue
    }

    if baseline.is_needed_for(@files[at].as_seen_since(job.started), job.started, since) {
      kept.files[inode] = earlier
    }

    suspects.push(@files[at])
  }

  var left = Left { problem: @problem }
  for file in suspects {
    // A dead job has no promise to spend, so it takes any file that no running job has counted,
    // unless that's known to be another's and still has another name.
    seen = file.as_seen_since(job.started)
    if seen.was_written_after(since) or (seen.links > 1 and baseline.is_borrowed(seen)) { continue }
    size = baseline.written(seen, job.started)
    if size > 0 { left.files.push((seen.id, size)) }
  }

  if kept.files.size < baseline.files.size or kept.is_trimmed != baseline.is_trimmed {
    left.trimmed = kept
  }

  left
}

// Files in `tally` are left out, and a file that several of the jobs have goes to the first.
pub fn measure(records: Store, dead: [Job], edit tally: Tally) -> List<Leftover> {
  var by_job = Map<Int, Left>()
  for _, jobs in dead.group_by(job => (copy job.folder, copy job.volume.mount_point)) {
    listing = Listing.of(records, jobs.min_by(job => job.started) else panic("no group is empty"))
    for job in jobs {
      by_job[job.id] = listing.left_by(job, records.baseline(job.id)) catch e {
        Left { problem: "{e}" }
      }
    }
  }

  dead.map(job => {
    Left { files, problem, trimmed } = by_job.swap_remove(job.id) else panic("each was measured")
    var written: Size = 0
    for (id, size) in files { written += tally.count(id, size) }
    Leftover { job, measured: Measurement { written, problem }, trimmed }
  })
}

// Drops the dead jobs that have no files left, and what the others' baselines no longer need, so
// that a job that's tried again and again doesn't fill the record.
pub fn tidy(records: Store, measured: [Leftover]) {
  records.change(
    (edit book) => for left in measured {
      if left.is_gone() and book.has(left.job) { book.remove(left.job.id) }
    }
  )

  trim(records, measured)
}

fn trim(records: Store, measured: [Leftover]) {
  trimmed = measured.filter_map(left => (left.job, try left.trimmed))
  if not trimmed.is_empty() { records.replace_baselines(trimmed) }
}

pub fn tidy_folder(records: Store, folder: Str) {
  var tally = Tally.new()
  measured = measure(records, dead_in(records.read(), folder), edit tally)
  if measured.any(left => left.is_gone()) {
    tidy(records, measured)
  } else {
    trim(records, measured)
  }
}

// A wrapper that's killed can't trim its job's baseline, so the next one in its folder does.
pub fn trim_after_killed_job(records: Store, folder: Str) {
  dead = dead_in(records.peek(), folder)
  latest = dead.last()?.id else return

  // One that can't be read can't be trimmed either, and status reports it.
  baseline = records.baseline(latest) catch _ { return }
  if baseline.is_trimmed { return }
  var tally = Tally.new()
  trim(records, measure(records, dead, edit tally))
}

fn dead_in(book: Ledger, folder: Str) -> List<Job> {
  book.jobs.filter(job => job.state is :dead(_) and job.folder == folder)
}
