// What counts as written by a running job, and so spends its promise.
import server/scenarios { CommandResult, remove_file, run_command, start_command, wait, write_file }
import ./machine {
  append_kib, ask, link, make_folder, remove_folder, rename, set_room_kib, start_job, try_size,
  with_room_kib, write_kib,
}
import ./tables { job_rows, job_table, root_disk }

with scenarios

// What status shows as written and promised for the only job.
fn written_and_promised() -> Text { job_table()[0].show(["WRITTEN", "PROMISED"]) }

fn back_up(names: [Str]) {
  make_folder("/backup")
  for name in names { link("/a/{name}", "/backup/{name}") }
}

test "a job whose folder has the record in it isn't charged for the record's files" {
  with_room_kib(900, () => {
    expect run_command("run -o /tmp -s 0 broken") == CommandResult { exit_code: 3 }
    expect job_rows().is_empty()
  })
}

test "nothing that this program writes spends a job's promise" {
  with_room_kib(900, () => {
    _ = start_job("-o /a -s 100K export")
    _ = start_job("-o /tmp -s 100K export")
    _ = start_command(
      each(
        "run -o /b -s 1K export",
        "run -o /b -s 1K quick",
        "more 1K --job 1",
        "margin 1K",
        "status",
      )
    )

    wait(1s)
    expect job_rows("/tmp") == ["2 running 100.0 KiB 0 B 100.0 KiB export /tmp"]
  })
}

test "a link to another job's file doesn't spend a promise, even once that job has gone" {
  with_room_kib(900, () => {
    _ = start_job("-o /p -s 100K export")
    writer = start_job("-o /q -s 100K broken")
    write_kib("/q/part", 80)
    link("/q/part", "/p/link")
    unspent = "1 running 100.0 KiB 0 B 100.0 KiB export /p"
    for _ in 0..2 {
      expect job_rows() == [unspent, "2 running 100.0 KiB 80.0 KiB 20.0 KiB broken /q"]
      wait(1s)
    }

    expect writer.wait_for_exit(1m) == 3
    expect job_rows() == [unspent, "2 dead 100.0 KiB 80.0 KiB 0 B broken /q"]
    remove_file("/q/part")
    expect job_rows() == [unspent]
  })
}

test "what a job adds to an older file counts, though a backup has linked the file" {
  with_room_kib(1000, () => {
    for name in ["db", "log"] { write_kib("/a/{name}", 4) }
    job = ask("a", 400)
    back_up(["db", "log"])
    wait(1s)
    append_kib("/a/db", 320)
    set_room_kib(680)
    expect job_rows() == ["1 running 400.0 KiB 320.0 KiB 80.0 KiB a /a"]
    expect root_disk().text("AVAILABLE") == "600.0 KiB"
    expect try_size("/b", 560).exit_code == 0 and try_size("/b", 640).exit_code == 75
    append_kib("/a/db", 320)
    expect job.stderr() == "diskpromise: job 1 has outgrown its promise of 400.0 KiB\n"
  })
}

test "removing an older file earns a job no room" {
  with_room_kib(1000, () => {
    write_kib("/a/old", 400)
    job = start_job("-o /a -s 400K export")

    // This disk keeps no creation times, so a file that got a removed one's inode would seem old.
    write_file("/a/new", "")
    remove_file("/a/old")
    set_room_kib(1400)
    expect written_and_promised() == "0 B 400.0 KiB"
    expect root_disk().text("AVAILABLE") == "1000.0 KiB"
    write_kib("/a/new", 800)
    set_room_kib(600)
    expect written_and_promised() == "800.0 KiB 0 B"
    expect root_disk().text("AVAILABLE") == "600.0 KiB"
    expect job.wait_for_exit(1m) == 0
    expect job.stderr() == "diskpromise: job 1 has outgrown its promise of 400.0 KiB\n"
  })
}

test "an older file that grew while it was shared only counts while it has no name elsewhere" {
  with_room_kib(1000, () => {
    for name in ["db", "log"] { write_kib("/a/{name}", 4) }
    back_up(["db", "log"])
    _ = ask("a", 400)
    append_kib("/a/db", 120)
    expect written_and_promised() == "0 B 400.0 KiB"
    remove_folder("/backup")
    wait(1s)
    expect written_and_promised() == "0 B 400.0 KiB"
    append_kib("/a/db", 80)
    expect written_and_promised() == "80.0 KiB 320.0 KiB"
    back_up(["db", "log"])
    wait(1s)
    expect written_and_promised() == "0 B 400.0 KiB"
  })
}

test "what a job wrote is promised again for as long as its folder is renamed" {
  with_room_kib(1000, () => {
    job = ask("a", 400)
    write_kib("/a/part", 160)
    expect written_and_promised() == "160.0 KiB 240.0 KiB"
    rename("/a", "/done")
    wait(1s)
    expect written_and_promised() == "0 B 400.0 KiB"
    rename("/done", "/a")
    wait(1s)
    expect written_and_promised() == "160.0 KiB 240.0 KiB" and job.stderr() == ""
  })
}
