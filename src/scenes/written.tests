// What counts as written by a running job, and so spends its promise.
import server/scenarios { CommandResult, remove_file, run_command, start_command, wait }
import ./machine {
  append_kib, ask, link, make_folder, set_room_kib, start_job, try_size, with_room_kib, write_kib,
}
import ./tables { job_rows, root_disk }

with scenarios

test "a job whose folder has the record in it isn't charged for the record's files" {
  with_room_kib(900, () => {
    expect run_command("run -o /tmp -s 0 broken") == CommandResult { exit_code: 3 }
    expect job_rows().is_empty()
  })
}

test "nothing that this program writes spends a job's promise" {
  with_room_kib(900, () => {
    _ = start_job("-o /a -s 100K export")
    _ = start_job("-o /tmp -s 100K export")
    _ = start_command(
      each(
        "run -o /b -s 1K export",
        "run -o /b -s 1K quick",
        "more 1K --job 1",
        "margin 1K",
        "status",
      )
    )

    wait(1s)
    expect job_rows("/tmp") == ["2 running 100.0 KiB 0 B 100.0 KiB export /tmp"]
  })
}

test "a link to another job's file doesn't spend a promise, even once that job has gone" {
  with_room_kib(900, () => {
    _ = start_job("-o /p -s 100K export")
    writer = start_job("-o /q -s 100K broken")
    write_kib("/q/part", 80)
    link("/q/part", "/p/link")
    unspent = "1 running 100.0 KiB 0 B 100.0 KiB export /p"
    for _ in 0..2 {
      expect job_rows() == [unspent, "2 running 100.0 KiB 80.0 KiB 20.0 KiB broken /q"]
      wait(1s)
    }

    expect writer.wait_for_exit(1m) == 3
    expect job_rows() == [unspent, "2 dead 100.0 KiB 80.0 KiB 0 B broken /q"]
    remove_file("/q/part")
    expect job_rows() == [unspent]
  })
}

test "what a job adds to an older file counts, though a backup has linked the file" {
  with_room_kib(1000, () => {
    for name in ["db", "log"] { write_kib("/a/{name}", 4) }
    job = ask("a", 400)
    make_folder("/backup")
    for name in ["db", "log"] { link("/a/{name}", "/backup/{name}") }
    wait(1s)
    append_kib("/a/db", 320)
    set_room_kib(680)
    expect job_rows() == ["1 running 400.0 KiB 320.0 KiB 80.0 KiB a /a"]
    expect root_disk().text("AVAILABLE") == "600.0 KiB"
    expect try_size("/b", 560).exit_code == 0 and try_size("/b", 640).exit_code == 75
    append_kib("/a/db", 320)
    expect job.stderr() == "diskpromise: job 1 has outgrown its promise of 400.0 KiB\n"
  })
}
