// Who is given room, by `run` and by `more`, and who has to wait for it.
import server/scenarios { CommandResult, run_command, start_command, wait }
import ./machine { start_job, with_room_kib }

with scenarios

test "of three exports that start together, the one that doesn't fit waits" {
  with_room_kib(900, () => {
    jobs = ["a", "b", "c"].map(folder => start_command("run -o /{folder} -s 400K export"))
    wait(30s)
    expect Exec.calls.size == 2
    expect jobs.count(job => job.stderr().contains("waiting: only")) == 1
    for job in jobs { expect job.wait_for_exit(3m) == 0 }
    expect Exec.calls.size == 3
  })
}

test "a job that runs out of patience, or can never fit, isn't started" {
  with_room_kib(900, () => {
    _ = start_job("-o /a -s 800K export")
    expect run_command("run -o /b -s 200K --wait {each("0s", "5s")} quick").exit_code == 75
    expect run_command("run -o /b -s 64P quick") == CommandResult {
      exit_code: 125,
      stderr: "diskpromise: refused: with the safety margin, that's more than the whole disk\n",
    }

    expect Exec.calls.size == 1
  })
}

test "a waiting job starts when the one in its way is killed" {
  with_room_kib(900, () => {
    first = start_job("-o /a -s 800K export")
    second = start_job(each("-o /b -s 800K quick", "-o /a/inside -s 1K quick"))
    expect second.exit_code() is none
    first.signal(:kill)
    expect second.wait_for_exit(2s) == 0
  })
}

test "what a job is granted later is kept from others too" {
  with_room_kib(900, () => {
    _ = start_job("-o /a -s 100K export")
    expect run_command("more 900K --job 1").exit_code == 75
    expect run_command("more 700K --job 1") == CommandResult {}
    expect run_command("run -o /b -s 200K --wait 0s quick").exit_code == 75
  })
}

test "a request for more can wait for another job to end" {
  with_room_kib(900, () => {
    _ = start_job("-o /a -s 100K export")
    _ = start_job("-o /b -s 700K broken")
    expect run_command("more 700K --job 1 --wait 30s").exit_code == 0
    expect run_command("more 1K --job 2")
      == CommandResult { exit_code: 125, stderr: "diskpromise: refused: that job isn't running\n" }
    expect run_command("more 1K").exit_code == 2
  })
}
