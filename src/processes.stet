// Runs a job's command. A job lasts until everything that its command started has ended.
import exec
import io

// The command didn't start. The codes are the ones that a shell would give.
pub data NotStarted { message: Text, exit_code: u8 }

pub type Processes { command: exec.Child }

// Well above the descriptors that scripts choose for themselves, such as 9 and 200.
const lock_descriptor = 231

// The processes share `lock`, so it stays held for as long as they can write, even if this program
// is killed.
pub fn Processes.start(
  program: Str,
  arguments: [Text],
  variables: [exec.Variable],
  lock: io.File,
) -> Processes {
  shared_lock = match Exec.from_file(lock.handle, 0) {
    :ok(descriptor) => descriptor
    :failed(reason) => fail NotStarted { message: "{lock.name}: {reason}", exit_code: 126 }
  }

  options = exec.Start {
    input: :inherit,
    output: :inherit,
    error: :inherit,
    extra_fds: [shared_lock.id()],
    first_extra_fd: lock_descriptor,
    passes_inherited_fds: true,
    env: variables,
    group: :tree(forever),
  }

  match exec.start(exec.any_program(program, arguments), options) {
    :started(command) => Processes { command }
    :failed(:missing) => fail NotStarted { message: "{program}: command not found", exit_code: 127 }
    :failed(reason) => fail NotStarted { message: "{program}: {reason}", exit_code: 126 }
    :not_runnable => fail NotStarted { message: "{program}: it isn't a program", exit_code: 126 }
  }
}

// Returns the command's exit code as a shell would show it, or none if the wait was canceled.
pub fn Processes.wait(self) -> u8? {
  match exec.wait_for_end(@command) {
    :exited(code) => u8(code)
    :killed(signal) => u8(128 + signal)
    :timed_out => none
    :gone => panic("nothing waits for a command that has ended")
  }
}
