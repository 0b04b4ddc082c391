import io
import system
import server/scenarios {
  CommandResult, HostProcess, main_host, read_file, run_command, start_command, wait, write_file,
}
import ./scenes/machine {
  ask, end_job, exists, interrupt_each_file_operation, kib, make_folder, remove_folder, rename,
  set_room_kib, size_told, start_briefly, start_job, started, three_jobs, with_record_busy,
  with_room_kib, with_tool, write_kib,
}
import ./scenes/tables { job_rows, line_shown, line_table, root_disk }

with scenarios

test "the command gets its arguments, and gives its exit code" {
  with_room_kib(900, () => {
    expect run_command("run -o /a -s 800K broken -s --wait") == CommandResult { exit_code: 3 }
    expect Exec.calls == [["broken", "-s", "--wait"]]
    expect run_command("run -o /a -s 800K absent")
      == CommandResult { exit_code: 127, stderr: "diskpromise: absent: command not found\n" }
  })
}

test "the command is told its peak in bytes" {
  with_room_kib(900, () => {
    (size, peak) = each(("0", 0), ("1.5K", 1536))
    expect run_command("run -o /a -s {size} quick") == CommandResult {} and size_told() == peak
  })
}

test "status can be asked about one disk" {
  with_room_kib(900, () => {
    for folder in ["/a", "/tmp/b"] { _ = start_job("-o {folder} -s 800K export") }
    expect job_rows().size == 2
    expect job_rows("/tmp") == ["2 running 800.0 KiB 0 B 800.0 KiB export /tmp/b"]
  })
}

test "the margin is 1 GiB until it's set" {
  with_tool(() => {
    expect run_command("margin") == CommandResult { stdout: "1.0 GiB\n" }
    expect run_command("margin 10M") == CommandResult {}
    expect run_command("margin plenty").exit_code == 2
    expect run_command("margin") == CommandResult { stdout: "10.0 MiB\n" }
  })
}

test "a job that's resting after a slow turn soon notices that it can start, or is canceled" {
  with_room_kib(1000, () => {
    (first, second, _) = three_jobs()
    _ = with_record_busy("margin", [8s])
    wait(2s)
    is_canceled = each(true, false)
    if is_canceled { _ = run_command("cancel 2") } else { first.signal(each(:term, :kill)) }
    wait(1s)
    expect started() == if is_canceled { "a c" } else { "a b" }
    expect second.exit_code() == if is_canceled { some(125) } else { none }
  })
}

test "a waiting job runs though the one before it renames or removes its folder" {
  with_room_kib(1000, () => {
    first = ask("a", 40)
    write_file("/a/f", "x")
    folder = each("/a", "/a/x/y")
    second = start_job("-o {folder} -s 40K b")
    is_published = each(true, false)
    if is_published { rename("/a", "/done") } else { remove_folder("/a") }
    end_job(first)
    expect second.exit_code() is none and started() == "a b"
    expect job_rows() == ["2 running 40.0 KiB 0 B 40.0 KiB b {folder}"]
    expect main_host().run_function(() => io.list_names(system.any_path(folder))).is_empty()
    expect not is_published or read_file("/done/f") == "x"
  })
}

test "a waiting job exits with 125 if its folder can't be made again" {
  with_room_kib(1000, () => {
    first = start_job("-o /a -s 40K export")
    second = start_job("-o {each("/a", "/a/x")} -s 40K b")
    remove_folder("/a")
    write_file("/a", "")
    expect first.wait_for_exit(1m) == 0
    expect second.wait_for_exit(1s) == 125 and started() == "export"
    expect job_rows().is_empty() and line_shown() == ""
  })
}

// What a running job can do to /a/x/y, or to the folder that's this many levels above it.
type Levels = Int where 0 <= it <= 2
type FolderStep = remove(Levels) | rename(Levels) | make(Levels)
type FolderSteps = List<FolderStep> where it.size <= 4

const nested_folders: List<Text> = ["/a/x/y", "/a/x", "/a"]

fn folders_there() -> List<Bool> {
  nested_folders.map(folder => exists(system.any_path(folder)))
}

fn FolderStep.perform(self, number: Int) {
  :remove(level) | :rename(level) | :make(level) = self
  folder = system.any_path(nested_folders[level])
  match self {
    :remove(_) => remove_folder(folder)
    :rename(_) => if exists(folder) { rename(folder, "/done-{number}") }
    :make(_) => make_folder(folder)
  }
}

test "whatever becomes of a waiting job's folder, it's made only as that job starts" (
  steps: FolderSteps,
) {
  set_time_limit(120s)
  with_room_kib(1000, () => {
    first = ask("a", 40)
    second = start_job("-o /a/x/y -s 40K --wait 5s b")
    var left = folders_there()
    for number, step in steps {
      step.perform(number)
      left = folders_there()
      wait(500ms)
      expect folders_there() == left
    }

    match each("starts", "is canceled", "gives up") {
      "starts" => {
        end_job(first)
        expect started() == "a b" and exists("/a/x/y")
        return
      }
      "is canceled" => expect run_command("cancel 2") == CommandResult {}
      else => expect second.wait_for_exit(5s) == 75
    }

    end_job(first)
    expect started() == "a" and folders_there() == left
  })
}

test "a run starts in its turn, wherever it has got to when its folder is published" {
  set_time_limit(120s)
  with_room_kib(1000, () => {
    first = ask("a", 40)
    (second, _) = interrupt_each_file_operation(
      () => start_briefly("run -o /a -s 40K b"),
      () => rename("/a", "/done"),
    )

    end_job(first)
    expect second.exit_code() is none and started() == "a b" and exists("/a")
  })
}

// A run of 100K times `hundreds`, which may be from inside job 1 and may be frozen once it waits.
data Asker { hundreds: Hundreds, folder: Levels, is_nested: Bool, is_frozen: Bool }
type Hundreds = Int where 1 <= it <= 12
type Askers = List<Asker> where it.size <= 5

// Job 1 has written 300K of its 400K, so only a measurement shows what's available.
fn start_line(askers: [Asker]) -> List<HostProcess> {
  _ = ask("a", 400)
  write_kib("/a/part", 300)
  set_room_kib(150)
  askers.map(asker => {
    job = start_command(
      "{if asker.is_nested { "DISKPROMISE_JOB=1 " } else { "" }}"
        + "run -o /w{asker.folder} -s {asker.hundreds * 100}K --wait 1h b"
    )

    wait(300ms)
    job
  })
}

test "jobs that can't start leave the record alone, whatever they wait for" (askers: Askers) {
  set_time_limit(120s)
  with_room_kib(1000, () => {
    jobs = start_line(askers)
    wait(1s)
    _ = with_record_busy("margin", [11s])
    expect jobs.all(job => job.exit_code() is none and not job.stderr().contains("busy"))
  })
}

test "every waiting job that may start does, once a measurement would show it" (askers: Askers) {
  set_time_limit(120s)
  with_room_kib(1000, () => {
    jobs = start_line(askers)
    for at, asker in askers {
      if asker.is_frozen { jobs[at].signal(:stop) }
    }

    set_room_kib(each(350, 850))
    wait(3s)
    available = root_disk("--bytes").number("AVAILABLE")
    var ahead = List<Asker>()
    for row in line_table() {
      (asker, why) = (askers[row.number("JOB") - 2], row.text("WHY"))
      needed = (ahead + [asker]).sum(other => other.hundreds * 100 * kib)
      is_held_back = not asker.is_nested
        and (needed > available or ahead.any(other => other.folder == asker.folder))
      expect why != "turn" or is_held_back or asker.is_frozen
      if why != "stuck" { ahead.push(asker) }
    }
  })
}
