// What dead jobs are listed with, and what the record keeps of them.
import exec { Script }
import io
import system
import unix { SignalKind }
import server/scenarios {
  CommandResult, main_host, read_file, read_file_bytes, remove_file, run_command, wait, write_file,
}
import ./machine {
  append_kib, ask, end_job, kib, link, rename, set_room_kib, start_job, try_size, with_room_kib,
  write_kib,
}
import ./tables { job_rows, job_table, root_disk, table_in }

with scenarios

fn baseline_bytes(id: Int) -> Int {
  read_file_bytes("/tmp/record/job-{id}.baseline")?.size else 0
}

// A run that changes some of four files, and how it ends. The last two files are there at first.
data Try { is_in_subfolder: Bool, edits: FileEdits, ending: TryEnding }
type FileEdit = grow(FileNumber) | write_over(FileNumber) | remove(FileNumber)
type FileEdits = List<FileEdit> where it.size <= 3
type FileNumber = Int where 0 <= it <= 3
type TryEnding = failure | kill | kill_then_status | success
type Tries = List<Try> where it.size <= 4

const tried_files: List<Text> = ["/a/0", "/a/x/1", "/a/2", "/a/x/3"]
const bystanders = 30

// Returns each file's last writer, and how many blocks that job added to it.
fn play_tries(tries: [Try]) -> Map<Int, (Int, Int)> {
  Exec.register("brief", Script { steps: [:sleep(3s)] })
  for number in 0..bystanders { write_file("/a/x/other{number}", "old") }
  for path in tried_files[2..] { write_kib(path, 8) }
  var writers = Map<Int, (Int, Int)>()
  for at, attempt in tries {
    job = start_job("-o {if attempt.is_in_subfolder { "/a/x" } else { "/a" }} -s 40K brief")

    // This disk keeps no creation times, so a file that got a removed one's inode would seem old.
    for change in attempt.edits.sorted_by(change => change is :remove(_)) {
      :grow(file) | :write_over(file) | :remove(file) = change
      if attempt.is_in_subfolder and file % 2 == 0 { continue }
      path = system.any_path(tried_files[file])
      added = if writers.get(file) is some((id, blocks)) and id == at + 1 { blocks } else { 0 }
      main_host().run_function(() => match change {
        :grow(_) => {
          io.open_to_write(path).add(List.filled(4 * kib, u8(1)))
          writers[file] = (at + 1, added + 1)
        }
        :write_over(_) => if io.exists(path) {
          io.open_to_write(path).write_at(0, "x")
          writers[file] = (at + 1, added)
        }
        :remove(_) => {
          io.remove(path)
          _ = writers.swap_remove(file)
        }
      })
    }

    wait(100ms)
    if attempt.ending is not :success {
      job.signal(if attempt.ending is :failure { :term } else { :kill })
    }

    expect job.wait_for_exit(3s) is not none
    if attempt.ending is :kill_then_status { _ = job_rows() }
  }

  writers
}

test "a killed job loses its promise, and its files are shown as left behind" {
  with_room_kib(900, () => {
    job = start_job("-o /a -s 400K export")
    write_kib("/a/part", 100)
    expect job_rows() == ["1 running 400.0 KiB 100.0 KiB 300.0 KiB export /a"]
    job.signal(each(:kill, :term))
    wait(1s)
    expect job_rows() == ["1 dead 400.0 KiB 100.0 KiB 0 B export /a"]
    expect read_file("/a/part")?.size == 100 * kib
  })
}

test "a second try's files aren't put down to the dead job" {
  with_room_kib(900, () => {
    first = start_job("-o /a -s 400K broken")
    write_kib("/a/first", 100)
    expect first.wait_for_exit(1m) == 3
    second = start_job("-o /a -s 400K --name again export")
    write_kib("/a/second", 200)
    dead = "1 dead 400.0 KiB 100.0 KiB 0 B broken /a"
    expect job_rows() == [dead, "2 running 400.0 KiB 200.0 KiB 200.0 KiB again /a"]
    expect second.wait_for_exit(2m) == 0
    expect job_rows() == [dead]
  })
}

test "a running job's file isn't put down to a dead job that has a link to it" {
  with_room_kib(900, () => {
    first = start_job("-o /a -s 400K broken")
    _ = start_job("-o /b -s 400K export")
    write_kib("/a/own", 40)
    write_kib("/b/part", 100)
    link("/b/part", "/a/link")
    expect first.wait_for_exit(1m) == 3
    expect job_rows() == [
      "1 dead 400.0 KiB 40.0 KiB 0 B broken /a",
      "2 running 400.0 KiB 100.0 KiB 300.0 KiB export /b",
    ]
  })
}

test "a finished job's file isn't put down to a dead job that has a link to it" {
  with_room_kib(900, () => {
    writer = start_job("-o /b -s 400K export")
    _ = start_job("-o /a -s 400K broken")
    write_kib("/a/own", 40)
    write_kib("/b/part", 100)
    link("/b/part", "/a/link")
    expect writer.wait_for_exit(2m) == 0
    expect job_rows() == ["2 dead 400.0 KiB 40.0 KiB 0 B broken /a"]
  })
}

test "a dead job gets back an older file that it grew, if that's moved out and back" {
  with_room_kib(1000, () => {
    write_kib("/a/db", 20)
    job = ask("a", 400)
    append_kib("/a/db", 40)
    write_kib("/a/log", 4)
    end_job(job)
    expect job_rows() == ["1 dead 400.0 KiB 44.0 KiB 0 B a /a"]
    rename("/a/db", "/db")
    expect job_rows() == ["1 dead 400.0 KiB 4.0 KiB 0 B a /a"]
    rename("/db", "/a/db")
    expect job_rows() == ["1 dead 400.0 KiB 44.0 KiB 0 B a /a"]
  })
}

test "a second try that adds to a dead job's file takes it off that job" {
  with_room_kib(1000, () => {
    for size in [400, 4] {
      job = ask("a", 400)
      append_kib("/a/f", size)
      end_job(job)
    }

    expect job_rows() == ["2 dead 400.0 KiB 4.0 KiB 0 B a /a"]
    expect root_disk().text("LEFT BY DEAD") == "4.0 KiB"
  })
}

test "a dead job whose baseline is damaged only loses its own figure" {
  with_room_kib(1000, () => {
    for id in [1, 2] {
      job = ask("a", 40)
      write_kib("/a/{id}", 4 * id)
      end_job(job)
    }

    write_file("/tmp/record/job-1.baseline", "?\n")
    shown = run_command("status")
    expect shown.exit_code == 0 and shown.stderr.contains("job 1 can't be measured in full")
    expect table_in(shown.stdout, "STATE").map(row => row.show(["JOB", "WRITTEN"]))
      == ["1 0 B", "2 8.0 KiB"]
    expect try_size("/a", 40).exit_code == 0 and run_command("forget 1") == CommandResult {}
    expect job_rows() == ["2 dead 40.0 KiB 8.0 KiB 0 B a /a"]
  })
}

test "only a dead job can be forgotten, and its files stay" {
  with_room_kib(900, () => {
    job = start_job("-o /a -s 400K broken")
    write_kib("/a/part", 100)
    expect run_command("forget 1").exit_code == 125
    expect job.wait_for_exit(1m) == 3
    expect run_command("forget 1") == CommandResult {}
    expect job_rows().is_empty()
    expect read_file("/a/part")?.size == 100 * kib
  })
}

test "however a job ends, its files and those that it found are left as they were" {
  with_room_kib(900, () => {
    write_file("/a/found", "from before")
    job = start_job("-o /a -s 4K {each("export", "broken")}")
    write_file("/a/deep/part", "half done")
    write_kib("/a/overrun", 8)
    if each(none, some(SignalKind.kill), some(:term)) is some(signal) { job.signal(signal) }
    expect job.wait_for_exit(2m) is not none
    for command in ["status", "run -o /a -s 4K broken", "forget 1", "status /a"] {
      _ = run_command(command)
      expect read_file("/a/found") == "from before" and read_file("/a/deep/part") == "half done"
      expect read_file_bytes("/a/overrun") == List.filled(8 * kib, u8(1))
    }
  })
}

test "a dead job leaves the record once it has no files" {
  with_room_kib(900, () => {
    expect run_command("run -o /a -s 400K broken").exit_code == 3
    expect read_file("/tmp/record/job-1.lock") is none

    job = start_job("-o /a -s 400K broken")
    write_kib("/a/part", 100)
    expect job.wait_for_exit(1m) == 3
    expect read_file("/tmp/record/job-2.lock") == ""
    remove_file("/a/part")
    expect job_rows().is_empty()
    expect read_file("/tmp/record/job-2.lock") is none
  })
}

test "on a full disk, a dead job still loses its promise and status still works" {
  with_room_kib(900, () => {
    job = start_job("-o /a -s 400K export")
    write_kib("/a/part", 100)
    set_room_kib(-100)  // Even the margin has gone.
    job.signal(:kill)
    wait(1s)
    shown = run_command("status --bytes")
    expect shown.exit_code == 0 and shown.stderr.contains("couldn't update the record")
    [disk] = table_in(shown.stdout, "DISK") else panic("there's one disk")
    expect disk.show(["LEFT BY DEAD", "PROMISED", "MARGIN", "AVAILABLE"])
      == "102400 0 102400 -102400"
  })
}

test "the record keeps nothing of the files that a dead job never wrote" {
  with_room_kib(1000, () => {
    for number in 0..50 { write_file("/a/{number}", "old") }
    job = ask("a", 40)
    write_kib("/a/log", 4)
    match each("fails", "is killed", "is killed and tried again") {
      "fails" => end_job(job)
      "is killed" => {
        job.signal(:kill)
        _ = job_rows()
      }
      else => {
        job.signal(:kill)
        _ = ask("a", 40)
      }
    }

    expect baseline_bytes(1) < 50
    expect job_rows()[0] == "1 dead 40.0 KiB 4.0 KiB 0 B a /a"
  })
}

test "dead jobs are listed with what they wrote, for one scan of each folder and a small record" (
  tries: Tries,
) {
  set_time_limit(120s)
  with_room_kib(1000, () => {
    nightly = Try { is_in_subfolder: false, edits: [:grow(each(0, 2))], ending: :failure }
    history = [nightly] + tries + [Try { ..nightly, edits: [:grow(1)], ending: :kill }]
    writers = play_tries(history)
    var expected = List<Text>()
    for at, attempt in history {
      blocks = writers.values().sum(((id, added)) => if id == at + 1 { added } else { 0 })
      if attempt.ending is not :success and blocks > 0 {
        expected.push("{at + 1} {blocks * 4 * kib}")
      }
    }

    // The first status may leave less in the record for the second.
    for _ in 0..2 {
      examined = FileInfo.stat.calls.size
      expect job_table("--bytes").map(row => row.show(["JOB", "WRITTEN"])) == expected
      folders = if tries.any(attempt => attempt.is_in_subfolder) { 2 } else { 1 }
      expect FileInfo.stat.calls.size - examined < (folders + 1) * bystanders + 5 * history.size
      for id in 1..=history.size { expect baseline_bytes(id) < 150 }
    }
  })
}
