// Runs a job's command. A job lasts until everything that its command started has ended.
//
// Usually the processes form a tree, which is killed whole if this program is. But a tree can't
// read from a terminal, as for a password. So there they stay in this program's process group,
// below a keeper, which adopts the ones that outlive their parents. If the keeper or a tree's
// helper is killed, the wrapper adopts them.
import exec
import io
import net
import sockets { SignalQueue }
import system
import tasks
import unix { SignalKind }
import ./keeper
import ./messages { say }

// The command didn't start. The codes are the ones that a shell would give.
pub data NotStarted { message: Text, exit_code: u8 }

// `strangers` are the children that this program was started with, as a shell's `> >(tee log)`
// makes one. They're no part of the job. If it `has_keeper`, then `command` is that keeper.
pub type Processes {
  command: exec.Child,
  has_keeper: Bool = false,
  shares_terminal: Bool,
  strangers: Set<Int>,
  stop_requests: List<SignalKind> = [],
}

pub const forwarded_signals: List<SignalKind> = [:term, :int, :hup, :quit, :usr1, :usr2]

const max_extra_descriptors = 64  // exec.Start's limit

// A child's extra descriptors are numbered from 3, and replace any inherited ones there, such as
// make's jobserver. So those go first, and the lock gets the first free number. If one of them
// can't be passed this way, as a device can't, the lock is left out and the child just inherits.
fn descriptors_ending_with(take lock: net.Conn?) -> List<net.Conn> {
  var descriptors = List<net.Conn>()
  for number in 3..3 + max_extra_descriptors {
    match Exec.inherited(system.any_setting("{number}")) {
      :ok(inherited) => descriptors.push(inherited)
      :failed(:closed) => {
        if take lock is some(last) { descriptors.push(last) }
        return descriptors
      }
      :failed(_) => break
    }
  }

  descriptors
}

fn sharing(descriptors: [net.Conn]) -> exec.Start {
  exec.Start {
    input: :inherit,
    output: :inherit,
    error: :inherit,
    extra_fds: descriptors.map(descriptor => descriptor.id()),
    passes_inherited_fds: true,
    group: :inherit,
  }
}

pub fn untracked(reason: Str) -> NotStarted {
  NotStarted { message: "can't keep track of the job's processes: {reason}", exit_code: 126 }
}

// A job can reach the controlling terminal by /dev/tty, even if none of its streams is on it.
fn has_terminal() -> Bool {
  if unix.Stream.all.any(stream => Terminal.is_terminal(stream)) { return true }

  // Without /proc there can be no keeper, but a tree still works.
  stat = io.read("/proc/self/stat") catch io.Error { reason: :missing, .. } { return false }
  names_a_terminal(stat.utf8_lossy())
}

// The terminal's device is the fifth field after the program's name, which may hold anything.
fn names_a_terminal(stat: Str) -> Bool {
  stat.cut_last(')').1 is some(fields) and fields.words().get(4) is some(device) and device != "0"
}

expect names_a_terminal("7 (a) b) R 1 7 7 34816 7")
expect not names_a_terminal("7 (a) b) R 1 7 7 0 -1")

// The processes share `lock`, so it stays held for as long as they can write, even if this program
// is killed.
pub fn Processes.start(
  program: Str,
  arguments: [Text],
  variables: [exec.Variable],
  lock: io.File,
) -> Processes {
  shared_lock = match Exec.from_file(lock.handle, 0) {
    :ok(descriptor) => descriptor
    :failed(reason) => fail NotStarted { message: "{lock.name}: {reason}", exit_code: 126 }
  }

  shares_terminal = has_terminal()
  strangers = begin_adopting() catch reason {
    if shares_terminal { fail untracked("{reason}") }
    Set<Int>()  // A tree does without, as where there's no /proc.
  }

  descriptors = descriptors_ending_with(shared_lock)
  options = exec.Start { ..sharing(descriptors), env: variables }
  command = if shares_terminal {
    keeper.start(program, arguments, options)
  } else {
    start_command(program, arguments, exec.Start { ..options, group: :tree(forever) })
  }

  Processes { command, has_keeper: shares_terminal, shares_terminal, strangers }
}

// The command gets the variables and descriptors that the wrapper gave this keeper.
pub fn Processes.start_as_keeper(program: Str, arguments: [Text]) -> Processes {
  strangers = begin_adopting() catch reason { fail untracked("{reason}") }
  descriptors = descriptors_ending_with(none)
  command = start_command(program, arguments, sharing(descriptors))
  Processes { command, shares_terminal: true, strangers }
}

pub fn command_line(program: Str, arguments: [Text]) -> Command {
  exec.any_program(program, arguments)
}

fn start_command(program: Str, arguments: [Text], options: exec.Start) -> exec.Child {
  match exec.start(command_line(program, arguments), options) {
    :started(command) => command
    :failed(:missing) => fail NotStarted { message: "{program}: command not found", exit_code: 127 }
    :failed(reason) => fail NotStarted { message: "{program}: {reason}", exit_code: 126 }
    :not_runnable => fail NotStarted { message: "{program}: it isn't a program", exit_code: 126 }
  }
}

// The time between a request to stop and SIGKILL for what the command leaves behind, as in a tree.
const grace = 60s
const reaping_interval = 200ms
const killing_interval = 10ms

// How the command ended. `exit_code` is as a shell shows it.
pub data Ending { exit_code: u8, was_killed: Bool }

// Passes on signals until the job has ended.
pub fn Processes.wait(edit self, signals: SignalQueue) -> Ending {
  ending = @wait_for_command(wait => signals.next(wait))
  @wait_for_rest(ending, wait => signals.next(wait))
  ending
}

// Waits for what a command that has ended left running.
pub fn Processes.wait_for_rest(
  edit self,
  ending: Ending,
  next_signal: fn(Duration) -> SignalKind?,
) {
  // A command that succeeds has taken any signal but SIGTERM in its stride.
  if ending.exit_code == 0 { @stop_requests.retain(signal => signal is :term | :kill) }

  // A tree's helper that's killed looks like a command that was.
  if @shares_terminal or ending.was_killed {
    @wait_for_orphans(next_signal) catch e {
      say("some of the job's processes may still be running: {e}")
    }
  }
}

pub fn Processes.wait_for_command(edit self, next_signal: fn(Duration) -> SignalKind?) -> Ending {
  loop {
    pause = if @shares_terminal { reaping_interval } else { forever }
    (signal, ending) =
      tasks.race(() => @listen(pause, next_signal), () => exec.wait_for_end(@command))
    if signal is some(kind) { @forward(kind) }
    match ending {
      :exited(code) => return Ending { exit_code: u8(code), was_killed: false }
      :killed(number) => return Ending { exit_code: u8(128 + number), was_killed: true }
      :timed_out => if @shares_terminal { @reap() }
      :gone => panic("nothing waits for a command that has ended")
    }
  }
}

// Once the job is being killed, no more signals can come, and its processes soon end.
fn Processes.listen(self, wait: Duration, next_signal: fn(Duration) -> SignalKind?) -> SignalKind? {
  if not @stop_requests.has(:kill) { return next_signal(wait) }
  _ = tasks.sleep(killing_interval)
  none
}

fn Processes.wait_for_orphans(edit self, next_signal: fn(Duration) -> SignalKind?) {
  var asked_to_stop = Set<Int>(), deadline: MonotonicTime? = none
  loop {
    @reap()
    orphans = other_children().filter(pid => not @strangers.has(pid))
    if orphans.is_empty() { return }
    if not @stop_requests.is_empty() and deadline is none { deadline = Clock.monotonic() + grace }
    if @stop_requests.has(:kill) {
      // One that can't be killed is waited for, and so keeps the promise.
      for pid in orphans { _ = Exec.signal_adopted(pid, :kill) }
    } else if deadline is some(time) {
      for pid in orphans {
        if Clock.monotonic() >= time {
          // One that has become another user can't be killed.
          if Exec.signal_adopted(pid, :kill) is :failed(:denied) { fail system.FsError.denied }
        } else if not asked_to_stop.has(pid) {
          asked_to_stop.add(pid)
          _ = Exec.signal_adopted(pid, :term)
        }
      }
    }

    if @listen(reaping_interval, next_signal) is some(kind) { @forward(kind) }
  }
}

// Returns the children that this program has already.
fn begin_adopting() -> Set<Int> {
  if Exec.adopt_orphans() is :failed(reason) { fail reason }
  Set.of(other_children())
}

// The running children, apart from the command.
fn other_children() -> List<Int> {
  match Exec.adopted() {
    :ok(children) => children
    :failed(reason) => fail reason
  }
}

// A stranger's process ID may pass to one of the job's.
fn Processes.reap(edit self) {
  while Exec.reap() is :exited(pid, _) | :killed(pid, _) { _ = @strangers.swap_remove(pid) }
}

pub fn Processes.forward(edit self, signal: SignalKind) {
  asks_to_stop = signal is not :usr1 | :usr2
  if asks_to_stop { @stop_requests.push_unique(signal) }

  if @has_keeper {
    _ = Exec.signal(@command, keeper.stand_in_for(signal), group: false)
  } else {
    // The terminal has sent these to the command too, and a second Ctrl-C often skips its cleanup.
    if @shares_terminal and signal is :int | :quit { return }

    // This fails if the command has just ended, or has become another user. Either way, wait on.
    _ = Exec.signal(@command, signal, group: asks_to_stop and not @shares_terminal)
  }

  // A suspended process doesn't act on a signal until it's resumed.
  if asks_to_stop {
    _ = Exec.signal(@command, :cont, group: not @shares_terminal)
  }
}

// Ends this program by SIGINT if that's how the command ended. Only then does Ctrl-C also stop the
// shell script that ran it.
pub fn Ending.pass_on_interrupt(self) {
  if @was_killed and @exit_code == SignalKind.int.exit_code() { Signals.exit_with_signal(:int) }
}
