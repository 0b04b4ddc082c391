// The warning that a job has outgrown its promise.
import exec { Script }
import server/scenarios { CommandResult, main_host, run_command, wait, write_file }
import ../sizes
import ./machine { ask, end_job, kib, start_job, with_room_kib, write_kib }

with scenarios

// The job's one file is given a size, a second passes, and then the job may ask for more.
data GrowthStep { forties_of_kib: Forties, more: Extra? }
type Forties = Int where 0 <= it <= 4
type GrowthSteps = List<GrowthStep> where it.size <= 4

table Extra          | bytes: Int {
  too_little_to_show | 1
  plenty             | 40 * kib
}

fn overrun_warning(peak: Int) -> Text {
  "diskpromise: job 1 has outgrown its promise of {sizes.show(peak)}\n"
}

test "a job is warned once each time that it outgrows its promise" {
  with_room_kib(900, () => {
    job = start_job("-o /a -s 100K export")
    write_kib("/a/part", 100)
    expect job.stderr() == ""
    for size in [120, 140] { write_kib("/a/part", size) }
    expect run_command("more 60K --job 1") == CommandResult {}
    for size in [200, 220] { write_kib("/a/part", size) }
    expect job.wait_for_exit(1m) == 0
    expect job.stderr().lines() == [
      "diskpromise: job 1 has outgrown its promise of 100.0 KiB",
      "diskpromise: job 1 has outgrown its promise of 200.0 KiB",
    ]
  })
}

test "a job is warned once for each peak that it's over, at a look or as it ends" (
  steps: GrowthSteps,
) {
  set_time_limit(120s)
  with_room_kib(1000, () => {
    code = each(0, 3, 143)
    Exec.register("brief", Script { steps: [:sleep(6s)], code })
    ends_after = Clock.monotonic() + 6s
    job = start_job("-o /a -s 40K brief")
    var peak = 40 * kib, outgrown = List<Int>()
    for step in steps {
      write_kib("/a/part", 40 * step.forties_of_kib)
      written = 40 * step.forties_of_kib * kib
      if written > peak { outgrown.push_unique(peak) }
      extra = step.more else continue
      expect run_command("more {extra.bytes} --job 1") == CommandResult {}
      peak = max(peak, written) + extra.bytes
    }

    if code != 143 { wait(ends_after - Clock.monotonic()) }
    written = each(40, 200) * kib
    write_file("/a/part", List.filled(written, u8(1)))
    if written > peak { outgrown.push_unique(peak) }
    if code == 143 { job.signal(:term) }
    expect job.wait_for_exit(1s) == code
    expect job.stderr() == outgrown.map(size => overrun_warning(size)).join("")
  })
}

test "each peak gets its own warning, even if two look alike" {
  with_room_kib(1000, () => {
    job = start_job("-o /a -s {400 * kib - 1} a")
    write_kib("/a/part", 400)
    expect run_command("more 0 --job 1") == CommandResult {}
    write_kib("/a/part", 404)
    expect job.stderr().count("has outgrown its promise of 400.0 KiB") == 2
  })
}

test "a job that has filled the disk is warned, though the record can't be saved" {
  with_room_kib(1000, () => {
    write_kib("/a/old", 8)
    job = ask("a", 40)
    write_file("/a/old", "")  // The wrapper will try to save that this has shrunk.
    write_file("/a/part", List.filled(80 * kib, u8(1)))
    main_host().edit_disk((edit disk) => disk.fullness = :full)
    wait(each(0s, 1s))
    end_job(job)
    expect job.exit_code() == 143
    expect job.stderr().count("has outgrown its promise of 40.0 KiB") == 1
  })
}
