// How a waiting job notices that its turn has come, while it leaves the record alone.
import server/scenarios { HostProcess, run_command, start_command, wait }
import ./machine {
  ask, kib, set_room_kib, started, three_jobs, with_record_busy, with_room_kib, write_kib,
}
import ./tables { line_table, root_disk }

with scenarios

// A run of 100K times `hundreds`, which may be from inside job 1 and may be frozen once it waits.
data Asker { hundreds: Hundreds, folder: FolderNumber, is_nested: Bool, is_frozen: Bool }
type Hundreds = Int where 1 <= it <= 12
type FolderNumber = Int where 0 <= it <= 2
type Askers = List<Asker> where it.size <= 5

// Job 1 has written 300K of its 400K, so only a measurement shows what's available.
fn start_line(askers: [Asker]) -> List<HostProcess> {
  _ = ask("a", 400)
  write_kib("/a/part", 300)
  set_room_kib(150)
  askers.map(asker => {
    job = start_command(
      "{if asker.is_nested { "DISKPROMISE_JOB=1 " } else { "" }}"
        + "run -o /w{asker.folder} -s {asker.hundreds * 100}K --wait 1h b"
    )

    wait(300ms)
    job
  })
}

test "a job that's resting after a slow turn soon notices that it can start, or is canceled" {
  with_room_kib(1000, () => {
    (first, second, _) = three_jobs()
    _ = with_record_busy("margin", [8s])
    wait(2s)
    is_canceled = each(true, false)
    if is_canceled { _ = run_command("cancel 2") } else { first.signal(each(:term, :kill)) }
    wait(1s)
    expect started() == if is_canceled { "a c" } else { "a b" }
    expect second.exit_code() == if is_canceled { some(125) } else { none }
  })
}

test "jobs that can't start leave the record alone, whatever they wait for" (askers: Askers) {
  set_time_limit(120s)
  with_room_kib(1000, () => {
    jobs = start_line(askers)
    wait(1s)
    _ = with_record_busy("margin", [11s])
    expect jobs.all(job => job.exit_code() is none and not job.stderr().contains("busy"))
  })
}

test "every waiting job that may start does, once a measurement would show it" (askers: Askers) {
  set_time_limit(120s)
  with_room_kib(1000, () => {
    jobs = start_line(askers)
    for at, asker in askers {
      if asker.is_frozen { jobs[at].signal(:stop) }
    }

    set_room_kib(each(350, 850))
    wait(3s)
    available = root_disk("--bytes").number("AVAILABLE")
    var ahead = List<Asker>()
    for row in line_table() {
      (asker, why) = (askers[row.number("JOB") - 2], row.text("WHY"))
      needed = (ahead + [asker]).sum(other => other.hundreds * 100 * kib)
      is_held_back = not asker.is_nested
        and (needed > available or ahead.any(other => other.folder == asker.folder))
      expect why != "turn" or is_held_back or asker.is_frozen
      if why != "stuck" { ahead.push(asker) }
    }
  })
}
