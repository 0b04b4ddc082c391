// Puts off Ctrl-Z, for work that would hold up other programs if it were suspended.
import sockets { SignalQueue }
import unix

// If `work` takes a Ctrl-Z from the queue itself, it returns none, and is called again once the
// program has been resumed. Only main's own task may call this.
pub fn put_off_during<T: Owned, E>(work: fn(SignalQueue) -> T? fails E) -> T {
  loop {
    if take put_off_once(work) is some(answer) { return answer }
  }
}

fn put_off_once<T: Owned, E>(work: fn(SignalQueue) -> T? fails E) -> T? {
  var was_asked = false
  answer = sockets.receive_signals([:tstp], signals => {
    done = work(signals) catch e {
      was_asked = signals.next(0s) is not none
      fail e
    }

    was_asked = done is none or signals.next(0s) is not none
    done
  }) catch e {
    if was_asked { suspend() }
    fail e
  }

  if was_asked { suspend() }
  answer
}

fn suspend() {
  pid = Process.pid()

  // The first process of a container can't be suspended.
  if pid <= 1 { return }

  // The signal takes a moment to act, and never does in a process group that no shell could resume.
  sockets.receive_signals([:cont], resumed => {
    _ = ProcessControl.signal(pid, :tstp)
    _ = resumed.next(1s)
  })
}
