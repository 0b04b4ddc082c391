// Runs that are made from inside a job.
import server/scenarios { CommandResult, remove_file, run_command, start_command, wait }
import ./machine {
  ask, end_job, set_room_kib, start_job, started, three_jobs, with_room_kib, write_kib,
}
import ./tables { job_table, line_shown }

with scenarios

test "a nested job waits exactly if the end of the jobs that it isn't inside could make room" {
  (outer, room) = each(("", 700), ("2", 600))
  with_room_kib(900, ["DISKPROMISE_JOB=3", "DISKPROMISE_OUTER_JOBS={outer}"], () => {
    other = start_job("-o /c -s 500K broken")
    _ = start_job("-o /d -s 100K {if outer == "" { "broken" } else { "export" }}")
    _ = start_job("-o /a -s 200K export")
    (by_other, by_outer) = (each(0, 400, 560), each(0, 100))
    write_kib("/c/part", by_other)
    write_kib("/a/part", by_outer)
    set_room_kib(900 - by_other - by_outer)
    size = each(room - 20, room + 20)
    inner = start_job("-o /b -s {size}K quick")
    if size > room {
      expect inner.exit_code() == 75 and Exec.calls.size == 3
      expect inner.stderr()
        == "diskpromise: refused: it doesn't fit beside the job that's running it\n"
    } else {
      expect inner.exit_code() is none
      remove_file("/c/part")
      set_room_kib(900 - by_outer)
      expect other.wait_for_exit(20s) == 3 and inner.wait_for_exit(5s) == 0
    }
  })
}

test "a running job passes the line, with more or with a run of its own" {
  with_room_kib(1000, () => {
    _ = three_jobs()
    for command in ["more 80K", "run -o /d -s 120K quick"] {
      expect run_command("DISKPROMISE_JOB=1 {command}") == CommandResult {}
    }

    expect run_command("DISKPROMISE_JOB=1 run -o /d -s 560K quick").exit_code == 75
    _ = start_job("-o /tmp/d -s 4K d")
    expect started() == "a d" and job_table("/tmp")[0].number("JOB") == 5
  })
}

test "a nested run that has to wait joins the line, and then starts ahead of it" {
  with_room_kib(1000, () => {
    (_, other, _) = (ask("a", 400), ask("c", 400), ask("b", 800))
    _ = start_command("DISKPROMISE_JOB=1 run -o /d -s 400K d")
    wait(1s)
    expect line_shown() == "3 room, 4 room"
    end_job(other)
    expect started() == "a c d" and line_shown() == "3 room"
  })
}

test "a nested job that's waiting is refused once it can't fit beside its outer job" {
  with_room_kib(1000, () => {
    _ = (ask("a", 400), ask("c", 400), ask("b", 800))
    inner = start_command("DISKPROMISE_JOB=1 run -o /d -s 400K d")
    wait(2s)
    expect line_shown() == "3 room, 4 room"
    set_room_kib(700)
    expect inner.wait_for_exit(2s) == 75
  })
}
