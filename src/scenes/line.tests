// Joining the line, whom a waiting job holds back, and leaving it.
import sim
import unix { SignalKind }
import server/scenarios {
  CommandResult, main_host, read_file, remove_file, run_command, start_command, wait,
}
import ./machine {
  ask, end_job, interrupt_each_file_operation, set_room_kib, start_briefly, start_job, started,
  three_jobs, try_size, with_room_kib, write_kib,
}
import ./tables { job_rows, job_table, line_shown, line_table }

with scenarios

test "a large job holds back the small ones that come later, on its own disk" {
  with_room_kib(1000, () => {
    (first, second, third) = three_jobs()
    expect job_rows().size == 1 and line_shown() == "2 room, 3 turn" and line_shown("/tmp") == ""
    expect third.stderr() == "diskpromise: waiting: job 2 is ahead of it in line\n"
    expect try_size("/d", 4) == CommandResult {
      exit_code: 75,
      stderr: "diskpromise: refused: job 2 is ahead of it in line\n",
    }

    expect try_size("/tmp/d", 4) == CommandResult {} and started() == "a"
    end_job(first)
    expect job_rows() == ["2 running 800.0 KiB 0 B 800.0 KiB b /b"] and line_shown() == "3 room"
    end_job(second)
    expect job_rows() == ["3 running 320.0 KiB 0 B 320.0 KiB c /c"]
    expect not run_command("status").stdout.contains("WAITED")
  })
}

test "a waiting job's folder is kept for it, and what's written there meanwhile isn't its own" {
  with_room_kib(1000, () => {
    first = start_job("-o /a/x -s 200K export")
    _ = ask("a", 400)
    expect line_shown() == "2 folder"
    expect try_size("/b", 440).exit_code == 75 and try_size("/a/y", 4).exit_code == 75
    _ = ask("b", 360, "--wait 0s")
    write_kib("/a/x/part", 120)
    expect first.wait_for_exit(1m) == 0
    wait(1s)
    expect job_rows()
      == ["2 running 400.0 KiB 0 B 400.0 KiB a /a", "3 running 360.0 KiB 0 B 360.0 KiB b /b"]
  })
}

test "runs that ask at once each get a place, and start in the order that's shown" {
  set_time_limit(120s)
  with_room_kib(1000, () => {
    first = ask("a", 800)
    sim.set_max_delay(100ms)
    jobs = simulate(only: [], () => {
      asking = ["b", "c", "d"].map(name => start_command("run -o /{name} -s 800K quick /{name}"))
      wait(1s)
      asking
    })

    wait(1s)
    expect line_shown() == "2 room, 3 room, 4 room"
    order = line_table().map(row => row.text("FOLDER"))
    end_job(first)
    for job in jobs { expect job.wait_for_exit(2s) == 0 }
    expect Exec.calls[1..].map(words => copy words[1]) == order
  })
}

test "a run whose place can't be saved waits as if last, and joins when it can" {
  with_room_kib(1000, () => {
    (_, second) = (ask("a", 400), ask("b", 800))
    main_host().edit_disk((edit disk) => disk.fullness = :full)
    third = ask("c", 320)
    expect third.exit_code() is none and third.stderr().count("can't join the line yet") == 1
    main_host().edit_disk((edit disk) => disk.fullness = :not_full)
    wait(1s)
    expect try_size("/c", 0).stderr.contains("job 3") and started() == "a"
    expect line_shown() == "2 room, 3 turn"
    end_job(second)
    expect job_rows()[1] == "3 running 320.0 KiB 0 B 320.0 KiB c /c"
  })
}

test "a job that's frozen, but not by Ctrl-Z, still holds back later runs" {
  with_room_kib(1000, () => {
    (first, second, _) = three_jobs()
    second.signal(:stop)
    end_job(first)
    expect started() == "a" and line_shown() == "2 turn, 3 turn"
  })
}

test "a job is stuck while a finished job's files are in its way, and is shown from any disk" {
  with_room_kib(1000, () => {
    first = start_job("-o /tmp/a -s 600K export")
    write_kib("/tmp/a/part", 480)
    set_room_kib(520)
    _ = start_job("-o /tmp/b -s 800K b")
    expect line_shown() == "2 room" and try_size("/tmp/c", 40).exit_code == 75
    expect first.wait_for_exit(1m) == 0
    expect line_shown() == "2 stuck" and not run_command("status").stdout.contains("STATE")
    third = start_job("-o /tmp/c -s 400K {each("", "--wait 0s")} c")
    expect job_rows() == ["3 running 400.0 KiB 0 B 400.0 KiB c /tmp/c"]
    remove_file("/tmp/a/part")
    set_room_kib(1000)
    expect line_shown() == "2 room" and try_size("/tmp/d", 40).exit_code == 75
    end_job(third)
    expect started() == "export c b"
  })
}

test "a job isn't passed as stuck while a removed file's blocks are being freed" {
  with_room_kib(1000, () => {
    _ = ask("a", 400)
    write_kib("/a/part", 240)
    set_room_kib(760)
    _ = ask("b", 800)
    remove_file("/a/part")
    (option, code) = each(("", none), ("--wait 0s", some(75)))
    late = start_command("run -o /c -s 320K {option} c")
    wait(200ms)
    for freed in 1..=each(0, 2) {
      set_room_kib(760 + 10 * freed)
      wait(250ms)
    }

    set_room_kib(1000)
    wait(1s)
    expect started() == "a" and late.exit_code() == code and late.stderr().contains("job 2")
  })
}

test "a stuck job is passed within a second, even if the free space keeps changing" {
  with_room_kib(1000, () => {
    _ = (ask("a", 400), ask("b", 1200))
    _ = start_command("run -o /c -s 320K --wait 0s c")
    for taken in 1..=10 {
      set_room_kib(1000 - taken)
      wait(100ms)
    }

    expect started() == "a c"
  })
}

test "a waiting job that gives up or is killed leaves the line, and isn't dead" {
  with_room_kib(1000, () => {
    (_, second, _) = three_jobs("--wait 5s")
    write_kib("/b/stranger", 4)
    expect started() == "a"
    match each(none, some(SignalKind.kill), some(:term), some(:int)) {
      some(signal) => second.signal(signal)
      none => expect second.wait_for_exit(3s) == 75
    }

    wait(1s)
    expect started() == "a c"
    expect job_table().map(row => row.show(["JOB", "STATE"])) == ["1 running", "3 running"]
  })
}

test "only a waiting job can be canceled, and it can't be forgotten or given more" {
  with_room_kib(1000, () => {
    (_, second, _) = three_jobs()
    saved = read_file("/tmp/record/ledger.json")
    for command in ["cancel 1", "cancel 9", "forget 2", "more 1K --job 2"] {
      expect run_command(command).exit_code == 125 and read_file("/tmp/record/ledger.json") == saved
    }

    expect run_command("cancel 2") == CommandResult {}
    expect run_command("cancel 2").exit_code == 125
    wait(1s)
    expect second.exit_code() == 125
    expect second.stderr().lines().last() == "diskpromise: refused: this job was canceled"
    expect started() == "a c" and line_shown() == "" and job_rows().size == 2
  })
}

test "a job that's canceled while it's frozen never starts" {
  with_room_kib(1000, () => {
    (first, second, third) = three_jobs()
    second.signal(:stop)
    expect run_command("cancel 2") == CommandResult {}
    wait(1s)
    for job in [first, third] { end_job(job) }
    second.signal(:cont)
    expect second.wait_for_exit(1s) == 125 and started() == "a c"
  })
}

test "a job whose turn has come is either canceled or started, wherever one is paused" {
  set_time_limit(120s)
  with_room_kib(1000, () => {
    job = ask("b", 1200)
    set_room_kib(2000)
    (_, early) = interrupt_each_file_operation(() => wait(300ms), () => start_briefly("cancel 1"))
    cancel = early else start_briefly("cancel 1")
    wait(2s)
    outcome = (cancel.exit_code(), job.exit_code(), started())
    expect outcome is (some(0), some(125), "") | (some(125), none, "b")
  })
}
