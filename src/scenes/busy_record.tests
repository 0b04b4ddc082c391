// Waiting for a turn at the record: who gives up, and who goes first.
import server/scenarios { HostProcess, becomes_true, read_file, start_command, wait }
import ./machine {
  ask, lock_record, set_room_kib, start_job, started, with_record_busy, with_room_kib,
}
import ./tables { job_table }

with scenarios

// Jobs 2 to 5 may start, and two new runs ask, but the record is locked until `scene` ends.
fn with_crowd_at_record(scene: fn() -> HostProcess) -> HostProcess {
  _ = (ask("a", 400), ask("b", 800))
  for number in 3..=5 { _ = start_job("-o /c{number} -s 4K c") }
  lock = lock_record()
  set_room_kib(2000)
  for number in 6..=7 { _ = start_job("-o /c{number} -s 4K c") }
  command = scene()
  _ = take lock
  command
}

test "a run gives up on a busy record once its wait and 30 seconds have passed" {
  with_room_kib(900, () => {
    (patience, limit) = each((1s, 30s), (45s, 45s))
    (job, ended) =
      with_record_busy("run -o /b -s 1K --wait {patience} quick", [limit - 1s, limit + 1s])
    expect ended == [false, true] and job.exit_code() == 75 and Exec.calls.is_empty()
  })
}

test "each command that gives up on a busy record says so, and starts and changes nothing" {
  with_room_kib(900, () => {
    _ = start_job("-o /a -s 10K export")
    saved = read_file("/tmp/record/ledger.json")
    command = each(
      "run -o /b -s 1K --wait 0s quick",
      "more 1K --job 1",
      "status",
      "cancel 1",
      "forget 1",
      "margin",
      "margin 1K",
    )
    (process, ended) = with_record_busy(command, [29s, 31s])
    expect ended == [false, true] and process.exit_code() == 75
    expect process.stderr().lines().last() == "diskpromise: gave up: the record is busy"
    expect read_file("/tmp/record/ledger.json") == saved and Exec.calls.size == 1
  })
}

test "a busy record is waited out by a started job, by a run with no limit, and briefly by any" {
  with_room_kib(900, () => {
    started = start_job("-o /a -s 10K broken")
    (option, held) = each(("--wait 0s", 3s), ("", 40s), ("", 5m))
    (job, ended) = with_record_busy("run -o /b -s 1K {option} quick", [held])
    expect ended == [false] and started.exit_code() is none
    expect job.wait_for_exit(5s) == 0 and started.wait_for_exit(10s) == 3
    said = if held > 10s { "diskpromise: waiting: the record is busy\n" } else { "" }
    expect job.stderr() == said and started.stderr() == said
  })
}

test "a waiting job gives up on a busy record once its wait and 30 seconds have passed" {
  with_room_kib(1000, () => {
    (patience, limit) = each((5s, 30s), (46s, 45s))
    (_, second) = (ask("a", 400), ask("b", 800, "--wait {patience}"))
    _lock = lock_record()
    wait(limit - 1s)
    expect second.exit_code() is none and second.wait_for_exit(2s) == 75
    expect second.stderr().lines().last() == "diskpromise: gave up: the record is busy"
  })
}

test "runs that will measure a disk let any other command have the record first" {
  with_room_kib(1000, () => {
    arguments =
      each("status", "cancel 2", "cancel 5", "more 1600K --job 1", "run -o /tmp/d -s 4K d")
    command = with_crowd_at_record(() => {
      asking = start_command(arguments)
      wait(5s)
      asking
    })

    wait(1s)
    match arguments.cut(' ').0 {
      "run" => expect job_table("/tmp")[0].show(["JOB", "STATE"]) == "6 running"
      "status" => expect command.stdout().count("running") == 1
      else => expect command.exit_code() == 0
    }
  })
}

test "a command that's frozen as it waits for the record doesn't stop the line" {
  with_room_kib(1000, () => {
    _ = with_crowd_at_record(() => {
      command = start_command("status")
      wait(1s)
      command.signal(:stop)
      command
    })

    expect becomes_true(3s, () => started().count("c") == 5)
  })
}
