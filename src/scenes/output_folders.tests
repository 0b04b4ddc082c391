// An output folder that goes while its job waits.
import io
import system
import server/scenarios { CommandResult, main_host, read_file, run_command, wait, write_file }
import ./machine {
  ask, end_job, exists, interrupt_each_file_operation, make_folder, remove_folder, rename,
  start_briefly, start_job, started, with_room_kib,
}
import ./tables { job_rows, line_shown }

with scenarios

// What a running job can do to /a/x/y, or to the folder that's this many levels above it.
type Levels = Int where 0 <= it <= 2
type FolderStep = remove(Levels) | rename(Levels) | make(Levels)
type FolderSteps = List<FolderStep> where it.size <= 4

const nested_folders: List<Text> = ["/a/x/y", "/a/x", "/a"]

fn folders_there() -> List<Bool> {
  nested_folders.map(folder => exists(system.any_path(folder)))
}

fn FolderStep.perform(self, number: Int) {
  :remove(level) | :rename(level) | :make(level) = self
  folder = system.any_path(nested_folders[level])
  match self {
    :remove(_) => remove_folder(folder)
    :rename(_) => if exists(folder) { rename(folder, "/done-{number}") }
    :make(_) => make_folder(folder)
  }
}

test "a waiting job runs though the one before it renames or removes its folder" {
  with_room_kib(1000, () => {
    first = ask("a", 40)
    write_file("/a/f", "x")
    folder = each("/a", "/a/x/y")
    second = start_job("-o {folder} -s 40K b")
    is_published = each(true, false)
    if is_published { rename("/a", "/done") } else { remove_folder("/a") }
    end_job(first)
    expect second.exit_code() is none and started() == "a b"
    expect job_rows() == ["2 running 40.0 KiB 0 B 40.0 KiB b {folder}"]
    expect main_host().run_function(() => io.list_names(system.any_path(folder))).is_empty()
    expect not is_published or read_file("/done/f") == "x"
  })
}

test "a waiting job exits with 125 if its folder can't be made again" {
  with_room_kib(1000, () => {
    first = start_job("-o /a -s 40K export")
    second = start_job("-o {each("/a", "/a/x")} -s 40K b")
    remove_folder("/a")
    write_file("/a", "")
    expect first.wait_for_exit(1m) == 0
    expect second.wait_for_exit(1s) == 125 and started() == "export"
    expect job_rows().is_empty() and line_shown() == ""
  })
}

test "whatever becomes of a waiting job's folder, it's made only as that job starts" (
  steps: FolderSteps,
) {
  set_time_limit(120s)
  with_room_kib(1000, () => {
    first = ask("a", 40)
    second = start_job("-o /a/x/y -s 40K --wait 5s b")
    var left = folders_there()
    for number, step in steps {
      step.perform(number)
      left = folders_there()
      wait(500ms)
      expect folders_there() == left
    }

    match each("starts", "is canceled", "gives up") {
      "starts" => {
        end_job(first)
        expect started() == "a b" and exists("/a/x/y")
        return
      }
      "is canceled" => expect run_command("cancel 2") == CommandResult {}
      else => expect second.wait_for_exit(5s) == 75
    }

    end_job(first)
    expect started() == "a" and folders_there() == left
  })
}

test "a run starts in its turn, wherever it has got to when its folder is published" {
  set_time_limit(120s)
  with_room_kib(1000, () => {
    first = ask("a", 40)
    (second, _) = interrupt_each_file_operation(
      () => start_briefly("run -o /a -s 40K b"),
      () => rename("/a", "/done"),
    )

    end_job(first)
    expect second.exit_code() is none and started() == "a b" and exists("/a")
  })
}
