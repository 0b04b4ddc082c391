// Puts off Ctrl-Z, for work that would hold up other programs if it were suspended.
import sockets
import unix

// Only main's own task may call this.
pub fn put_off_during<T: Owned, E>(work: fn() -> T fails E) -> T {
  var was_asked = false
  answer = sockets.receive_signals([:tstp], signals => {
    done = work() catch e {
      was_asked = signals.next(0s) is not none
      fail e
    }

    was_asked = signals.next(0s) is not none
    done
  }) catch e {
    if was_asked { suspend() }
    fail e
  }

  if was_asked { suspend() }
  answer
}

fn suspend() {
  pid = Process.pid()

  // The first process of a container can't be suspended.
  if pid > 1 { _ = ProcessControl.signal(pid, :tstp) }
}
