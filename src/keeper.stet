// On a terminal, a job's command is run by its keeper, which is a second copy of this program. The
// keeper holds the job's lock until the last of its processes has ended, and kills them all if the
// wrapper goes. The wrapper talks to it by real-time signals, since a socket could displace one of
// the caller's descriptors.
import exec
import sockets { SignalQueue }
import unix { SignalKind }
import ./processes { Processes, forwarded_signals }
import ./signs
import ./store { Store }
import ./wrapper

// A kill by the wrapper's name spares it.
const name: Setting = "job-keeper"

// The wrapper sends these for `forwarded_signals`, so that a signal to the group is passed on once.
const stand_ins: List<SignalKind> = [:rt0, :rt1, :rt2, :rt3, :rt4, :rt5]

pub fn stand_in_for(signal: SignalKind) -> SignalKind {
  if forwarded_signals.find(signal) is some(at) { stand_ins[at] } else { signal }
}

pub fn start(program: Str, arguments: [Text], options: exec.Start) -> exec.Child {
  words: List<Text> = ["--", "{Process.pid()}", program]
  command = processes.command_line("/proc/self/exe", words + arguments)
  match exec.start_detached(command, exec.Start { ..options, argv0: name }) {
    :started(id) => id.into_owner()
    :failed(reason) => fail processes.untracked("{reason}")
    :not_runnable => panic("this program is running")
  }
}

pub fn is_this_process() -> Bool { Process.program_name() is :ok(own) and own == name }

// The keeper's main. It ends as the command did.
pub fn run(records: Store) -> u8 {
  words = Env.args().map(word => "{word}")
  [_, number, program, ..] = words else panic("only a wrapper starts a keeper")
  parent = number.to_int() else panic("only a wrapper starts a keeper")
  id = wrapper.innermost_job() else panic("only a wrapper starts a keeper")
  _alive = signs.hold(records.folder, :alive(id))

  // The job may have been found dead before that sign was held.
  if has_lost(parent) { return SignalKind.kill.exit_code() }

  ending = sockets.receive_signals(forwarded_signals + stand_ins, signals => {
    var running = Processes.start_as_keeper(program, words[3..]), orders = Orders { parent }
    ended = running.wait_for_command(wait => orders.next(signals, wait))
    while not has_lost(parent) and orders.next(signals, 0s) is some(signal) {
      running.forward(signal)
    }

    // A signal that the command has survived mustn't stop what it left, however late it's passed
    // on.
    if ended.exit_code == 0 {
      orders.spent = orders.expected.filter(signal => signal is not :term)
    }

    running.wait_for_rest(ended, wait => orders.next(signals, wait))
    ended
  })

  ending.pass_on_interrupt()
  ending.exit_code
}

fn has_lost(parent: Int) -> Bool { Process.identity().parent != parent }

// `expected` are signals to the whole group that the wrapper has yet to pass on. Those in `spent`
// are dropped when it does.
type Orders { parent: Int, expected: List<SignalKind> = [], spent: List<SignalKind> = [] }

// A wrapper that has gone was killed, and that's passed on like any other signal.
fn Orders.next(edit self, signals: SignalQueue, wait: Duration) -> SignalKind? {
  while not has_lost(@parent) {
    received = try signals.next(wait)
    at = stand_ins.find(received) else {
      @expected.push_unique(received)
      continue
    }

    signal = forwarded_signals[at]
    @expected.retain(other => other != signal)
    if not @spent.has(signal) { return signal }
    @spent.retain(other => other != signal)
  }

  SignalKind.kill
}
