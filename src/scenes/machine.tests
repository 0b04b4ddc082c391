// The tests in this folder run the real main on a simulated machine, and each file has one subject.
// This one sets up the machine and plays the jobs' commands, and tables.tests reads what status
// shows. The scripts in test/ cover what only a real kernel shows.
import exec { Script }
import file_details
import io
import sim
import server/scenarios {
  CommandResult, HostProcess, main_host, run_command, start_command, wait, write_file,
}
import ../main

with scenarios

pub const kib = 1024
const margin_kib = 100
const record_kib = 3

// The record is on a disk of its own, /tmp. Every command gets the `variables`.
pub fn with_tool(variables: List<Text> = [], scene: fn()) {
  settings: List<Text> = ["DISKPROMISE_DIR=/tmp/record"] + variables
  scenarios.run(main.main, autostart: false, settings: settings, scene)
}

// Leaves this much room, and a little for the record's files. A job can run these commands:
//
//   quick        succeeds at once
//   export       succeeds after a minute
//   broken       exits with 3 after ten seconds
//   a, b, c, d   run until they're told to end
pub fn with_room_kib(size: Size, variables: List<Text> = [], scene: fn()) {
  with_tool(variables, () => {
    Exec.register("quick", Script {})
    Exec.register("export", Script { steps: [:sleep(1m)] })
    Exec.register("broken", Script { steps: [:sleep(10s)], code: 3 })
    for name in ["a", "b", "c", "d"] { Exec.register(name, Script { steps: [:sleep(24h)] }) }
    Exec.only_scripts = true
    expect run_command("margin {margin_kib}K") == CommandResult {}
    set_room_kib(size + record_kib)
    scene()
  })
}

// Room is the free space beyond the margin, whether or not it's promised. What a test writes itself
// doesn't change it.
pub fn set_room_kib(size: Int) {
  main_host().edit_disk((edit disk) => disk.free_bytes = (margin_kib + size) * kib)
}

// Gives the wrapper time to be admitted, or to begin waiting.
pub fn start_job(arguments: Str) -> HostProcess {
  job = start_command("run {arguments}")
  wait(1s)
  job
}

// Starts a job of `size` KiB that runs the command `name`, in the folder of that name.
pub fn ask(name: Str, size: Size, options: Str = "") -> HostProcess {
  start_job("-o /{name} -s {size}K {options} {name}")
}

// Asks for `size` KiB, and doesn't wait.
pub fn try_size(folder: Str, size: Size) -> CommandResult {
  run_command("run -o {folder} -s {size}K --wait 0s quick")
}

// In a room of 1000K, job 1 runs, job 2 waits for room, and job 3 would fit but for job 2.
pub fn three_jobs(options_of_second: Str = "") -> (HostProcess, HostProcess, HostProcess) {
  (ask("a", 400), ask("b", 800, options_of_second), ask("c", 320))
}

pub fn end_job(job: HostProcess) {
  job.signal(:term)
  wait(1s)
}

// The commands that have started, in order, apart from `quick`.
pub fn started() -> Text {
  Exec.calls.map(words => words[0]).filter(name => name != "quick").join(" ")
}

// The DISKPROMISE_SIZE of the command that started last.
pub fn size_told() -> Int? {
  variables = (try Exec.start_settings.last()).env
  (try variables.first_where(variable => variable.name == "DISKPROMISE_SIZE")).value.to_int()
}

// These two play the part of a job's command, and give its wrapper time to notice.
pub fn write_kib(path: Str, size: Size) {
  write_file(path, List.filled(size * kib, u8(1)))
  wait(1s)
}

pub fn append_kib(path: Path, size: Size) {
  main_host().run_function(() => io.open_to_write(path).add(List.filled(size * kib, u8(1))))
  wait(1s)
}

pub fn link(from: Path, to: Path) {
  main_host().run_function(() => file_details.make_hard_link(from, to))
}

pub fn make_folder(path: Path) { main_host().run_function(() => io.make_folders(path)) }

pub fn remove_folder(path: Path) { main_host().run_function(() => io.remove_tree(path)) }

pub fn rename(from: Path, to: Path) { main_host().run_function(() => io.rename(from, to)) }

pub fn exists(path: Path) -> Bool { main_host().run_function(() => io.exists(path)) }

// The record is busy until this is dropped.
pub fn lock_record() -> io.Lock { main_host().run_function(() => io.lock("/tmp/record/")) }

// Starts `command` while the record is locked, and says whether it has ended at each of `times`.
pub fn with_record_busy(command: Str, times: [Duration]) -> (HostProcess, List<Bool>) {
  lock = lock_record()
  process = start_command(command)
  var ended = List<Bool>(), passed = 0s
  for time in times {
    wait(time - passed)
    passed = time
    ended.push(process.exit_code() is not none)
  }

  _ = take lock
  (process, ended)
}

// Gives the command just long enough for one turn at the record.
pub fn start_briefly(command: Str) -> HostProcess {
  process = start_command(command)
  wait(100ms)
  process
}

const max_file_operations = 150

// Runs the test once for each file operation that's made during `first`, with `second` just before
// that operation. In the runs that are left over, `second` isn't called, and its result is none.
pub fn interrupt_each_file_operation<A, B>(
  first: concurrent fn() -> A,
  second: concurrent fn() -> B,
) -> (A, B?) {
  operation = each(1..=max_file_operations)
  (finished, interruption) = sim.pause_at_file_operation(operation, 1m, first, _ => second())
  if operation == max_file_operations { expect interruption is none }  // So none was left out.
  (finished, interruption)
}
