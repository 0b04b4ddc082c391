import io
import sim
import system
import unix { SignalKind }
import server/scenarios {
  CommandResult, HostProcess, main_host, read_file, remove_file, run_command, start_command, wait,
  write_file,
}
import ./scenes/machine {
  ask, end_job, exists, interrupt_each_file_operation, kib, make_folder, remove_folder, rename,
  set_room_kib, size_told, start_briefly, start_job, started, three_jobs, try_size,
  with_record_busy, with_room_kib, with_tool, write_kib,
}
import ./scenes/tables { job_rows, job_table, line_shown, line_table, root_disk }

with scenarios

test "the command gets its arguments, and gives its exit code" {
  with_room_kib(900, () => {
    expect run_command("run -o /a -s 800K broken -s --wait") == CommandResult { exit_code: 3 }
    expect Exec.calls == [["broken", "-s", "--wait"]]
    expect run_command("run -o /a -s 800K absent")
      == CommandResult { exit_code: 127, stderr: "diskpromise: absent: command not found\n" }
  })
}

test "the command is told its peak in bytes" {
  with_room_kib(900, () => {
    (size, peak) = each(("0", 0), ("1.5K", 1536))
    expect run_command("run -o /a -s {size} quick") == CommandResult {} and size_told() == peak
  })
}

test "status can be asked about one disk" {
  with_room_kib(900, () => {
    for folder in ["/a", "/tmp/b"] { _ = start_job("-o {folder} -s 800K export") }
    expect job_rows().size == 2
    expect job_rows("/tmp") == ["2 running 800.0 KiB 0 B 800.0 KiB export /tmp/b"]
  })
}

test "the margin is 1 GiB until it's set" {
  with_tool(() => {
    expect run_command("margin") == CommandResult { stdout: "1.0 GiB\n" }
    expect run_command("margin 10M") == CommandResult {}
    expect run_command("margin plenty").exit_code == 2
    expect run_command("margin") == CommandResult { stdout: "10.0 MiB\n" }
  })
}

test "a nested job waits exactly if the end of the jobs that it isn't inside could make room" {
  (outer, room) = each(("", 700), ("2", 600))
  with_room_kib(900, ["DISKPROMISE_JOB=3", "DISKPROMISE_OUTER_JOBS={outer}"], () => {
    other = start_job("-o /c -s 500K broken")
    _ = start_job("-o /d -s 100K {if outer == "" { "broken" } else { "export" }}")
    _ = start_job("-o /a -s 200K export")
    (by_other, by_outer) = (each(0, 400, 560), each(0, 100))
    write_kib("/c/part", by_other)
    write_kib("/a/part", by_outer)
    set_room_kib(900 - by_other - by_outer)
    size = each(room - 20, room + 20)
    inner = start_job("-o /b -s {size}K quick")
    if size > room {
      expect inner.exit_code() == 75 and Exec.calls.size == 3
      expect inner.stderr()
        == "diskpromise: refused: it doesn't fit beside the job that's running it\n"
    } else {
      expect inner.exit_code() is none
      remove_file("/c/part")
      set_room_kib(900 - by_outer)
      expect other.wait_for_exit(20s) == 3 and inner.wait_for_exit(5s) == 0
    }
  })
}

test "a large job holds back the small ones that come later, on its own disk" {
  with_room_kib(1000, () => {
    (first, second, third) = three_jobs()
    expect job_rows().size == 1 and line_shown() == "2 room, 3 turn" and line_shown("/tmp") == ""
    expect third.stderr() == "diskpromise: waiting: job 2 is ahead of it in line\n"
    expect try_size("/d", 4) == CommandResult {
      exit_code: 75,
      stderr: "diskpromise: refused: job 2 is ahead of it in line\n",
    }

    expect try_size("/tmp/d", 4) == CommandResult {} and started() == "a"
    end_job(first)
    expect job_rows() == ["2 running 800.0 KiB 0 B 800.0 KiB b /b"] and line_shown() == "3 room"
    end_job(second)
    expect job_rows() == ["3 running 320.0 KiB 0 B 320.0 KiB c /c"]
    expect not run_command("status").stdout.contains("WAITED")
  })
}

test "a waiting job that gives up or is killed leaves the line, and isn't dead" {
  with_room_kib(1000, () => {
    (_, second, _) = three_jobs("--wait 5s")
    write_kib("/b/stranger", 4)
    expect started() == "a"
    match each(none, some(SignalKind.kill), some(:term), some(:int)) {
      some(signal) => second.signal(signal)
      none => expect second.wait_for_exit(3s) == 75
    }

    wait(1s)
    expect started() == "a c"
    expect job_table().map(row => row.show(["JOB", "STATE"])) == ["1 running", "3 running"]
  })
}

test "a running job passes the line, with more or with a run of its own" {
  with_room_kib(1000, () => {
    _ = three_jobs()
    for command in ["more 80K", "run -o /d -s 120K quick"] {
      expect run_command("DISKPROMISE_JOB=1 {command}") == CommandResult {}
    }

    expect run_command("DISKPROMISE_JOB=1 run -o /d -s 560K quick").exit_code == 75
    _ = start_job("-o /tmp/d -s 4K d")
    expect started() == "a d" and job_table("/tmp")[0].number("JOB") == 5
  })
}

test "a waiting job's folder is kept for it, and what's written there meanwhile isn't its own" {
  with_room_kib(1000, () => {
    first = start_job("-o /a/x -s 200K export")
    _ = ask("a", 400)
    expect line_shown() == "2 folder"
    expect try_size("/b", 440).exit_code == 75 and try_size("/a/y", 4).exit_code == 75
    _ = ask("b", 360, "--wait 0s")
    write_kib("/a/x/part", 120)
    expect first.wait_for_exit(1m) == 0
    wait(1s)
    expect job_rows()
      == ["2 running 400.0 KiB 0 B 400.0 KiB a /a", "3 running 360.0 KiB 0 B 360.0 KiB b /b"]
  })
}

test "a run whose place can't be saved waits as if last, and joins when it can" {
  with_room_kib(1000, () => {
    (_, second) = (ask("a", 400), ask("b", 800))
    main_host().edit_disk((edit disk) => disk.fullness = :full)
    third = ask("c", 320)
    expect third.exit_code() is none and third.stderr().count("can't join the line yet") == 1
    main_host().edit_disk((edit disk) => disk.fullness = :not_full)
    wait(1s)
    expect try_size("/c", 0).stderr.contains("job 3") and started() == "a"
    expect line_shown() == "2 room, 3 turn"
    end_job(second)
    expect job_rows()[1] == "3 running 320.0 KiB 0 B 320.0 KiB c /c"
  })
}

test "a job is stuck while a finished job's files are in its way, and is shown from any disk" {
  with_room_kib(1000, () => {
    first = start_job("-o /tmp/a -s 600K export")
    write_kib("/tmp/a/part", 480)
    set_room_kib(520)
    _ = start_job("-o /tmp/b -s 800K b")
    expect line_shown() == "2 room" and try_size("/tmp/c", 40).exit_code == 75
    expect first.wait_for_exit(1m) == 0
    expect line_shown() == "2 stuck" and not run_command("status").stdout.contains("STATE")
    third = start_job("-o /tmp/c -s 400K {each("", "--wait 0s")} c")
    expect job_rows() == ["3 running 400.0 KiB 0 B 400.0 KiB c /tmp/c"]
    remove_file("/tmp/a/part")
    set_room_kib(1000)
    expect line_shown() == "2 room" and try_size("/tmp/d", 40).exit_code == 75
    end_job(third)
    expect started() == "export c b"
  })
}

test "a nested run that has to wait joins the line, and then starts ahead of it" {
  with_room_kib(1000, () => {
    (_, other, _) = (ask("a", 400), ask("c", 400), ask("b", 800))
    _ = start_command("DISKPROMISE_JOB=1 run -o /d -s 400K d")
    wait(1s)
    expect line_shown() == "3 room, 4 room"
    end_job(other)
    expect started() == "a c d" and line_shown() == "3 room"
  })
}

test "only a waiting job can be canceled, and it can't be forgotten or given more" {
  with_room_kib(1000, () => {
    (_, second, _) = three_jobs()
    saved = read_file("/tmp/record/ledger.json")
    for command in ["cancel 1", "cancel 9", "forget 2", "more 1K --job 2"] {
      expect run_command(command).exit_code == 125 and read_file("/tmp/record/ledger.json") == saved
    }

    expect run_command("cancel 2") == CommandResult {}
    expect run_command("cancel 2").exit_code == 125
    wait(1s)
    expect second.exit_code() == 125
    expect second.stderr().lines().last() == "diskpromise: refused: this job was canceled"
    expect started() == "a c" and line_shown() == "" and job_rows().size == 2
  })
}

test "a job that's canceled while it's frozen never starts" {
  with_room_kib(1000, () => {
    (first, second, third) = three_jobs()
    second.signal(:stop)
    expect run_command("cancel 2") == CommandResult {}
    wait(1s)
    for job in [first, third] { end_job(job) }
    second.signal(:cont)
    expect second.wait_for_exit(1s) == 125 and started() == "a c"
  })
}

test "a job whose turn has come is either canceled or started, wherever one is paused" {
  set_time_limit(120s)
  with_room_kib(1000, () => {
    job = ask("b", 1200)
    set_room_kib(2000)
    (_, early) = interrupt_each_file_operation(() => wait(300ms), () => start_briefly("cancel 1"))
    cancel = early else start_briefly("cancel 1")
    wait(2s)
    outcome = (cancel.exit_code(), job.exit_code(), started())
    expect outcome is (some(0), some(125), "") | (some(125), none, "b")
  })
}

test "a job that's frozen, but not by Ctrl-Z, still holds back later runs" {
  with_room_kib(1000, () => {
    (first, second, _) = three_jobs()
    second.signal(:stop)
    end_job(first)
    expect started() == "a" and line_shown() == "2 turn, 3 turn"
  })
}

test "a job isn't passed as stuck while a removed file's blocks are being freed" {
  with_room_kib(1000, () => {
    _ = ask("a", 400)
    write_kib("/a/part", 240)
    set_room_kib(760)
    _ = ask("b", 800)
    remove_file("/a/part")
    (option, code) = each(("", none), ("--wait 0s", some(75)))
    late = start_command("run -o /c -s 320K {option} c")
    wait(200ms)
    for freed in 1..=each(0, 2) {
      set_room_kib(760 + 10 * freed)
      wait(250ms)
    }

    set_room_kib(1000)
    wait(1s)
    expect started() == "a" and late.exit_code() == code and late.stderr().contains("job 2")
  })
}

test "a job that's resting after a slow turn soon notices that it can start, or is canceled" {
  with_room_kib(1000, () => {
    (first, second, _) = three_jobs()
    _ = with_record_busy("margin", [8s])
    wait(2s)
    is_canceled = each(true, false)
    if is_canceled { _ = run_command("cancel 2") } else { first.signal(each(:term, :kill)) }
    wait(1s)
    expect started() == if is_canceled { "a c" } else { "a b" }
    expect second.exit_code() == if is_canceled { some(125) } else { none }
  })
}

test "runs that ask at once each get a place, and start in the order that's shown" {
  set_time_limit(120s)
  with_room_kib(1000, () => {
    first = ask("a", 800)
    sim.set_max_delay(100ms)
    jobs = simulate(only: [], () => {
      asking = ["b", "c", "d"].map(name => start_command("run -o /{name} -s 800K quick /{name}"))
      wait(1s)
      asking
    })

    wait(1s)
    expect line_shown() == "2 room, 3 room, 4 room"
    order = line_table().map(row => row.text("FOLDER"))
    end_job(first)
    for job in jobs { expect job.wait_for_exit(2s) == 0 }
    expect Exec.calls[1..].map(words => copy words[1]) == order
  })
}

test "a stuck job is passed within a second, even if the free space keeps changing" {
  with_room_kib(1000, () => {
    _ = (ask("a", 400), ask("b", 1200))
    _ = start_command("run -o /c -s 320K --wait 0s c")
    for taken in 1..=10 {
      set_room_kib(1000 - taken)
      wait(100ms)
    }

    expect started() == "a c"
  })
}

// The command that started last was told this size, and it's the peak of the job with this number.
fn expect_gets_kib(id: Int, size: Size) {
  peaks = job_table("--bytes").map(row => row.show(["JOB", "STATE", "PEAK"]))
  expect size_told() == size * kib and peaks.has("{id} running {size * kib}")
}

// Lets `first` succeed, and then has `waiter` find exactly `size` available.
fn succeed_and_leave_kib(first: HostProcess, waiter: HostProcess, size: Size) {
  waiter.signal(:stop)
  expect first.wait_for_exit(1m) == 0
  set_room_kib(size)
  waiter.signal(:cont)
  wait(1s)
}

test "a job that runs alone gets what's available, up to its most" {
  with_room_kib(1000, () => {
    (option, size) =
      each(("--up-to 800K", 800), ("--up-to 64P", 1000), ("--up-to 200K", 200), ("", 200))
    set_room_kib(1000)
    _ = ask("a", 200, option)
    expect_gets_kib(1, size)
    set_room_kib(1000)
    expect root_disk().text("AVAILABLE") == sizes.show((1000 - size) * kib)
  })
}

test "a job's extra is kept from others, and only more raises its peak" {
  with_room_kib(1000, () => {
    first = start_job("-o /a -s 400K export")
    write_kib("/a/part", 120)
    set_room_kib(880)
    _ = ask("b", 200, "--up-to 800K")
    expect_gets_kib(2, 600)
    expect try_size("/c", 4).exit_code == 75 and first.wait_for_exit(1m) == 0
    wait(1s)
    set_room_kib(880)
    expect_gets_kib(2, 600)
    expect root_disk().text("AVAILABLE") == "280.0 KiB"
    expect run_command("DISKPROMISE_JOB=2 more 240K") == CommandResult {}
    expect job_rows() == ["2 running 840.0 KiB 0 B 840.0 KiB b /b"]
  })
}

test "a job waits for its size alone, and is warned when it outgrows what it got" {
  with_room_kib(1000, () => {
    first = start_job("-o /a -s 880K export")
    expect run_command("run -o /b -s 200K --up-to 800K --wait 0s b").exit_code == 75
    second = ask("b", 200, "--up-to 800K")
    expect line_shown() == "2 room" and line_table()[0].text("SIZE") == "200.0 KiB"
    set_room_kib(480)
    write_kib("/a/part", 520)
    succeed_and_leave_kib(first, second, 480)
    expect_gets_kib(2, 480)
    write_kib("/b/part", 400)
    expect not second.stderr().contains("outgrown")
    write_kib("/b/rest", 120)
    expect second.stderr().lines().last()
      == "diskpromise: job 2 has outgrown its promise of 480.0 KiB"
  })
}

test "a waiting job holds back later runs by its size alone" {
  with_room_kib(1000, () => {
    first = start_job("-o /a/x -s 200K export")
    second = ask("a", 400, "--up-to 4M")
    expect line_shown() == "2 folder"
    expect try_size("/b", 360).exit_code == 0 and try_size("/b", 440).exit_code == 75
    succeed_and_leave_kib(first, second, 1000)
    expect_gets_kib(2, 1000)
  })
}

test "a later run's extra leaves the room that a waiting job needs" {
  with_room_kib(1000, () => {
    first = start_job("-o /a/x -s 200K export")
    _ = ask("a", 400)
    set_room_kib(1000)
    _ = ask("b", 40, "--up-to 4M")
    expect_gets_kib(3, 400)
    write_kib("/a/x/part", 200)
    expect first.wait_for_exit(1m) == 0
    set_room_kib(800)
    wait(1s)
    expect started() == "export b a"
  })
}

test "what the record saves for a later run with extra doesn't take a waiting job's room" {
  with_room_kib(1000, () => {
    for number in 0..each(0, 500) { write_file("/tmp/b/{number}", "") }
    first = start_job("-o /tmp/a -s 800K a")
    second = start_job("-o /tmp/c -s 400K c")
    second.signal(:stop)
    end_job(first)
    _ = start_job("-o /tmp/b -s 40K --up-to 4M b")
    expect line_shown() == "2 turn" and (size_told() else 0) > 550 * kib
    second.signal(:cont)
    wait(1s)
    expect started() == "a b c"
  })
}

test "a nested job gets what its outer job leaves, and is refused as for its size alone" {
  with_room_kib(1000, () => {
    _ = ask("a", 400)
    expect_gets_kib(1, 400)
    set_room_kib(1000)
    inner = start_command("DISKPROMISE_JOB=1 run -o /b -s 40K --up-to 4M export")
    wait(1s)
    expect_gets_kib(2, 600)
    expect inner.wait_for_exit(1m) == 0
    expect run_command("DISKPROMISE_JOB=1 run -o /b -s 640K {each("--up-to 4M", "")} quick")
      == CommandResult {
        exit_code: 75,
        stderr: "diskpromise: refused: it doesn't fit beside the job that's running it\n",
      }
  })
}

test "a wrong --up-to makes no folder, and takes no job number" {
  with_room_kib(1000, () => {
    options = each("-s 200K --up-to 196K", "-s 200K --up-to lots", "--up-to 800K")
    expect run_command("run -o /b {options} quick").exit_code == 2
    expect not exists("/b")
    _ = ask("a", 200)
    expect_gets_kib(1, 200)
  })
}

test "jobs that take extra at once are never promised the same space" {
  with_room_kib(1000, () => {
    sim.set_max_delay(100ms)
    _ = simulate(only: [], () => {
      asking =
        ["a", "b", "c"].map(name => start_command("run -o /{name} -s 100K --up-to 400K {name}"))
      wait(20s)
      asking
    })

    peaks = job_table("--bytes").map(row => row.number("PEAK"))
    expect peaks.map(peak => peak / (4 * kib)) == [100, 100, 50]
  })
}

test "a waiting job runs though the one before it renames or removes its folder" {
  with_room_kib(1000, () => {
    first = ask("a", 40)
    write_file("/a/f", "x")
    folder = each("/a", "/a/x/y")
    second = start_job("-o {folder} -s 40K b")
    is_published = each(true, false)
    if is_published { rename("/a", "/done") } else { remove_folder("/a") }
    end_job(first)
    expect second.exit_code() is none and started() == "a b"
    expect job_rows() == ["2 running 40.0 KiB 0 B 40.0 KiB b {folder}"]
    expect main_host().run_function(() => io.list_names(system.any_path(folder))).is_empty()
    expect not is_published or read_file("/done/f") == "x"
  })
}

test "a waiting job exits with 125 if its folder can't be made again" {
  with_room_kib(1000, () => {
    first = start_job("-o /a -s 40K export")
    second = start_job("-o {each("/a", "/a/x")} -s 40K b")
    remove_folder("/a")
    write_file("/a", "")
    expect first.wait_for_exit(1m) == 0
    expect second.wait_for_exit(1s) == 125 and started() == "export"
    expect job_rows().is_empty() and line_shown() == ""
  })
}

// What a running job can do to /a/x/y, or to the folder that's this many levels above it.
type Levels = Int where 0 <= it <= 2
type FolderStep = remove(Levels) | rename(Levels) | make(Levels)
type FolderSteps = List<FolderStep> where it.size <= 4

const nested_folders: List<Text> = ["/a/x/y", "/a/x", "/a"]

fn folders_there() -> List<Bool> {
  nested_folders.map(folder => exists(system.any_path(folder)))
}

fn FolderStep.perform(self, number: Int) {
  :remove(level) | :rename(level) | :make(level) = self
  folder = system.any_path(nested_folders[level])
  match self {
    :remove(_) => remove_folder(folder)
    :rename(_) => if exists(folder) { rename(folder, "/done-{number}") }
    :make(_) => make_folder(folder)
  }
}

test "whatever becomes of a waiting job's folder, it's made only as that job starts" (
  steps: FolderSteps,
) {
  set_time_limit(120s)
  with_room_kib(1000, () => {
    first = ask("a", 40)
    second = start_job("-o /a/x/y -s 40K --wait 5s b")
    var left = folders_there()
    for number, step in steps {
      step.perform(number)
      left = folders_there()
      wait(500ms)
      expect folders_there() == left
    }

    match each("starts", "is canceled", "gives up") {
      "starts" => {
        end_job(first)
        expect started() == "a b" and exists("/a/x/y")
        return
      }
      "is canceled" => expect run_command("cancel 2") == CommandResult {}
      else => expect second.wait_for_exit(5s) == 75
    }

    end_job(first)
    expect started() == "a" and folders_there() == left
  })
}

test "a run starts in its turn, wherever it has got to when its folder is published" {
  set_time_limit(120s)
  with_room_kib(1000, () => {
    first = ask("a", 40)
    (second, _) = interrupt_each_file_operation(
      () => start_briefly("run -o /a -s 40K b"),
      () => rename("/a", "/done"),
    )

    end_job(first)
    expect second.exit_code() is none and started() == "a b" and exists("/a")
  })
}

// A run of 100K times `hundreds`, which may be from inside job 1 and may be frozen once it waits.
data Asker { hundreds: Hundreds, folder: Levels, is_nested: Bool, is_frozen: Bool }
type Hundreds = Int where 1 <= it <= 12
type Askers = List<Asker> where it.size <= 5

// Job 1 has written 300K of its 400K, so only a measurement shows what's available.
fn start_line(askers: [Asker]) -> List<HostProcess> {
  _ = ask("a", 400)
  write_kib("/a/part", 300)
  set_room_kib(150)
  askers.map(asker => {
    job = start_command(
      "{if asker.is_nested { "DISKPROMISE_JOB=1 " } else { "" }}"
        + "run -o /w{asker.folder} -s {asker.hundreds * 100}K --wait 1h b"
    )

    wait(300ms)
    job
  })
}

test "jobs that can't start leave the record alone, whatever they wait for" (askers: Askers) {
  set_time_limit(120s)
  with_room_kib(1000, () => {
    jobs = start_line(askers)
    wait(1s)
    _ = with_record_busy("margin", [11s])
    expect jobs.all(job => job.exit_code() is none and not job.stderr().contains("busy"))
  })
}

test "every waiting job that may start does, once a measurement would show it" (askers: Askers) {
  set_time_limit(120s)
  with_room_kib(1000, () => {
    jobs = start_line(askers)
    for at, asker in askers {
      if asker.is_frozen { jobs[at].signal(:stop) }
    }

    set_room_kib(each(350, 850))
    wait(3s)
    available = root_disk("--bytes").number("AVAILABLE")
    var ahead = List<Asker>()
    for row in line_table() {
      (asker, why) = (askers[row.number("JOB") - 2], row.text("WHY"))
      needed = (ahead + [asker]).sum(other => other.hundreds * 100 * kib)
      is_held_back = not asker.is_nested
        and (needed > available or ahead.any(other => other.folder == asker.folder))
      expect why != "turn" or is_held_back or asker.is_frozen
      if why != "stuck" { ahead.push(asker) }
    }
  })
}

test "a nested job that's waiting is refused once it can't fit beside its outer job" {
  with_room_kib(1000, () => {
    _ = (ask("a", 400), ask("c", 400), ask("b", 800))
    inner = start_command("DISKPROMISE_JOB=1 run -o /d -s 400K d")
    wait(2s)
    expect line_shown() == "3 room, 4 room"
    set_room_kib(700)
    expect inner.wait_for_exit(2s) == 75
  })
}
