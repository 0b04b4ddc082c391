// Lays out where each disk's space has gone, and then the jobs.
import unicode { Align }
import ./ledger { Job, Ledger, Survey, Volume }
import ./sizes

// `survey` covers all of `jobs`, including the dead ones.
pub data DiskReport { volume: Volume, jobs: List<Job>, survey: Survey }

pub type Units = rounded | bytes

fn Units.show(self, amount: Int) -> Text {
  match self {
    :rounded => sizes.show(amount)
    :bytes => "{amount}"
  }
}

data Shares { used: Int, left_by_dead: Int, promised: Int, margin: Int, available: Int }

fn shares_of(book: Ledger, disk: DiskReport) -> Shares {
  // Each byte is in just one column.
  claim result.used + result.left_by_dead == disk.survey.space.used
  claim result.promised + result.margin + result.available == disk.survey.space.free

  // What's shown as available is exactly what can be promised.
  claim every size: Size {
    book.fits(disk.volume.pool, disk.survey, size) == (size <= result.available)
  }

  DiskReport { volume, jobs, survey } = disk
  left_by_dead = jobs.sum(job => if job.state is :dead(_) { survey.written_by(job.id) } else { 0 })
  Shares {
    used: survey.space.used - left_by_dead,
    left_by_dead,
    promised: book.promised(volume.pool, survey),
    margin: book.margin,
    available: book.available(volume.pool, survey),
  }
}

pub fn render(book: Ledger, disks: [DiskReport], units: Units) -> Text {
  summary = disk_table(book, disks, units)
  if disks.all(disk => disk.jobs.is_empty()) {
    summary
  } else {
    "{summary}\n{job_table(disks, units)}"
  }
}

fn disk_table(book: Ledger, disks: [DiskReport], units: Units) -> Text {
  var rows: List<List<Text>> = [["DISK", "USED", "LEFT BY DEAD", "PROMISED", "MARGIN", "AVAILABLE"]]
  for disk in disks {
    Shares { used, left_by_dead, promised, margin, available } = shares_of(book, disk)
    amounts = [used, left_by_dead, promised, margin, available].map(amount => units.show(amount))
    rows.push([disk.volume.mount_point] + amounts)
  }

  unicode.format_table(rows, [:left, :right, :right, :right, :right, :right])
}

fn job_table(disks: [DiskReport], units: Units) -> Text {
  var rows: List<List<Text>> = [["JOB", "STATE", "PEAK", "WRITTEN", "PROMISED", "NAME", "FOLDER"]]
  for disk in disks {
    for job in disk.jobs {
      written = disk.survey.written_by(job.id)
      rows.push([
        "{job.id}",
        if job.state is :running { "running" } else { "dead" },
        units.show(job.peak),
        units.show(written),
        units.show(job.unspent(written)),
        job.name,
        job.folder,
      ])
    }
  }

  unicode.format_table(rows, [:left, :left, :right, :right, :right])
}
