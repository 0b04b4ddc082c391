// Shows where each disk's space has gone, then the jobs, and then the line.
import io
import unicode { Align }
import ./disks
import ./ledger { Job, JobId, Ledger, Survey, Volume }
import ./leftovers { Leftover }
import ./messages { say }
import ./sizes
import ./store { Store }
import ./surveying

// `survey` covers all of `jobs`, including the dead ones.
data DiskReport { volume: Volume, jobs: List<Job>, survey: Survey }

pub type Units = rounded | bytes

fn Units.show(self, amount: Int) -> Text {
  match self {
    :rounded => sizes.show(amount)
    :bytes => "{amount}"
  }
}

data Shares { used: Int, left_by_dead: Int, promised: Int, margin: Int, available: Int }

fn shares_of(book: Ledger, disk: DiskReport) -> Shares {
  // Each byte is in just one column.
  claim result.used + result.left_by_dead == disk.survey.space.used
  claim result.promised + result.margin + result.available == disk.survey.space.free

  // What's shown as available is exactly what can be promised.
  claim every size: Size {
    book.fits(disk.volume.pool, disk.survey, size) == (size <= result.available)
  }

  DiskReport { volume, jobs, survey } = disk
  left_by_dead = jobs.sum(job => if job.state is :dead(_) { survey.written_by(job.id) } else { 0 })
  Shares {
    used: survey.space.used - left_by_dead,
    left_by_dead,
    promised: book.promised(volume.pool, survey),
    margin: book.margin,
    available: book.available(volume.pool, survey),
  }
}

// Prints the tables for the disk that `folder` is on, or else for each disk that has jobs.
pub fn show(records: Store, folder: Path?, units: Units) {
  book = records.read()
  var reports = List<DiskReport>(), dead = List<Leftover>()
  for volume in volumes_to_show(book, folder) {
    var jobs = book.jobs.filter(job => surveying.current_volume(job)?.pool == volume.pool)
    found = surveying.survey_jobs(records, jobs, volume)
    for (id, problem) in found.problems { say("job {id} can't be measured in full: {problem}") }
    var gone = Set<JobId>()
    for left in found.leftovers {
      if left.is_gone() { gone.add(left.job.id) }
    }

    jobs.retain(job => not gone.has(job.id))
    dead.append(take found.leftovers)
    reports.push(DiskReport { volume, jobs, survey: found.survey })
  }

  // This also saves when each death was noticed. The table matters most on a full disk, so it's
  // shown even if nothing can be saved.
  if book.jobs.any(job => job.state is :dead(_)) {
    {
      leftovers.drop_jobs_with_no_files(records, dead)
      leftovers.save_trimmed_baselines(records, dead)
    } catch e {
      if e is store.Busy(busy) { fail busy }
      say("couldn't update the record: {e}")
    }
  }

  io.with_stdout(add => add(render(book, reports, units, Clock.now())))
}

fn volumes_to_show(book: Ledger, folder: Path?) -> List<Volume> {
  in_use = if folder is none { surveying.volumes_in_use(book) } else { [] }
  if in_use.is_empty() { [disks.volume_of(disks.real_path(folder else "."))] } else { in_use }
}

fn render(book: Ledger, reports: [DiskReport], units: Units, now: Moment) -> Text {
  var tables: List<Text> = [disk_table(book, reports, units)]
  if reports.any(disk => not disk.jobs.is_empty()) { tables.push(job_table(reports, units)) }
  if line_table(book, reports, units, now) is some(waiting) { tables.push(waiting) }
  tables.join("\n")
}

fn disk_table(book: Ledger, reports: [DiskReport], units: Units) -> Text {
  var rows: List<List<Text>> = [["DISK", "USED", "LEFT BY DEAD", "PROMISED", "MARGIN", "AVAILABLE"]]
  for disk in reports {
    Shares { used, left_by_dead, promised, margin, available } = shares_of(book, disk)
    amounts = [used, left_by_dead, promised, margin, available].map(amount => units.show(amount))
    rows.push([disk.volume.mount_point] + amounts)
  }

  unicode.format_table(rows, [:left, :right, :right, :right, :right, :right])
}

fn job_table(reports: [DiskReport], units: Units) -> Text {
  var rows: List<List<Text>> = [["JOB", "STATE", "PEAK", "WRITTEN", "PROMISED", "NAME", "FOLDER"]]
  for disk in reports {
    for job in disk.jobs.sorted_by(job => job.id) {
      written = disk.survey.written_by(job.id)
      rows.push([
        "{job.id}",
        if job.state is :running { "running" } else { "dead" },
        units.show(job.peak),
        units.show(written),
        units.show(job.unspent(written)),
        job.name,
        job.folder,
      ])
    }
  }

  unicode.format_table(rows, [:left, :left, :right, :right, :right])
}

// Returns none if no job waits on these disks.
fn line_table(book: Ledger, reports: [DiskReport], units: Units, now: Moment) -> Text? {
  var rows: List<List<Text>> = [["JOB", "SIZE", "WAITED", "WHY", "NAME", "FOLDER"]]
  for disk in reports {
    for waiter in book.line {
      if waiter.volume.pool != disk.volume.pool { continue }
      rows.push([
        "{waiter.id}",
        units.show(waiter.peak),
        show_wait(max(now - waiter.joined, 0s)),  // The clock may have been set back.
        waiter.why(book, disk.survey).name,
        waiter.name,
        waiter.folder,
      ])
    }
  }

  if rows.size == 1 { none } else { unicode.format_table(rows, [:left, :right, :right]) }
}

fn show_wait(waited: Duration) -> Text {
  seconds = waited.seconds()
  "{seconds / 3600}:{(seconds / 60 % 60).zero_pad(2)}:{(seconds % 60).zero_pad(2)}"
}

expect show_wait(59.9s) == "0:00:59"
expect show_wait(100h + 59m + 3s) == "100:59:03"
