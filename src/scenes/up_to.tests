// The extra room that --up-to takes.
import sim
import server/scenarios { CommandResult, HostProcess, run_command, start_command, wait, write_file }
import ../sizes
import ./machine {
  ask, end_job, exists, kib, set_room_kib, size_told, start_job, started, try_size, with_room_kib,
  write_kib,
}
import ./tables { job_rows, job_table, line_shown, line_table, root_disk }

with scenarios

// The command that started last was told this size, and it's the peak of the job with this number.
fn expect_gets_kib(id: Int, size: Size) {
  peaks = job_table("--bytes").map(row => row.show(["JOB", "STATE", "PEAK"]))
  expect size_told() == size * kib and peaks.has("{id} running {size * kib}")
}

// Lets `first` succeed, and then has `waiter` find exactly `size` available.
fn succeed_and_leave_kib(first: HostProcess, waiter: HostProcess, size: Size) {
  waiter.signal(:stop)
  expect first.wait_for_exit(1m) == 0
  set_room_kib(size)
  waiter.signal(:cont)
  wait(1s)
}

test "a job that runs alone gets what's available, up to its most" {
  with_room_kib(1000, () => {
    (option, size) =
      each(("--up-to 800K", 800), ("--up-to 64P", 1000), ("--up-to 200K", 200), ("", 200))
    set_room_kib(1000)
    _ = ask("a", 200, option)
    expect_gets_kib(1, size)
    set_room_kib(1000)
    expect root_disk().text("AVAILABLE") == sizes.show((1000 - size) * kib)
  })
}

test "a job's extra is kept from others, and only more raises its peak" {
  with_room_kib(1000, () => {
    first = start_job("-o /a -s 400K export")
    write_kib("/a/part", 120)
    set_room_kib(880)
    _ = ask("b", 200, "--up-to 800K")
    expect_gets_kib(2, 600)
    expect try_size("/c", 4).exit_code == 75 and first.wait_for_exit(1m) == 0
    wait(1s)
    set_room_kib(880)
    expect_gets_kib(2, 600)
    expect root_disk().text("AVAILABLE") == "280.0 KiB"
    expect run_command("DISKPROMISE_JOB=2 more 240K") == CommandResult {}
    expect job_rows() == ["2 running 840.0 KiB 0 B 840.0 KiB b /b"]
  })
}

test "a job waits for its size alone, and is warned when it outgrows what it got" {
  with_room_kib(1000, () => {
    first = start_job("-o /a -s 880K export")
    expect run_command("run -o /b -s 200K --up-to 800K --wait 0s b").exit_code == 75
    second = ask("b", 200, "--up-to 800K")
    expect line_shown() == "2 room" and line_table()[0].text("SIZE") == "200.0 KiB"
    set_room_kib(480)
    write_kib("/a/part", 520)
    succeed_and_leave_kib(first, second, 480)
    expect_gets_kib(2, 480)
    write_kib("/b/part", 400)
    expect not second.stderr().contains("outgrown")
    write_kib("/b/rest", 120)
    expect second.stderr().lines().last()
      == "diskpromise: job 2 has outgrown its promise of 480.0 KiB"
  })
}

test "a waiting job holds back later runs by its size alone" {
  with_room_kib(1000, () => {
    first = start_job("-o /a/x -s 200K export")
    second = ask("a", 400, "--up-to 4M")
    expect line_shown() == "2 folder"
    expect try_size("/b", 360).exit_code == 0 and try_size("/b", 440).exit_code == 75
    succeed_and_leave_kib(first, second, 1000)
    expect_gets_kib(2, 1000)
  })
}

test "a later run's extra leaves the room that a waiting job needs" {
  with_room_kib(1000, () => {
    first = start_job("-o /a/x -s 200K export")
    _ = ask("a", 400)
    set_room_kib(1000)
    _ = ask("b", 40, "--up-to 4M")
    expect_gets_kib(3, 400)
    write_kib("/a/x/part", 200)
    expect first.wait_for_exit(1m) == 0
    set_room_kib(800)
    wait(1s)
    expect started() == "export b a"
  })
}

test "what the record saves for a later run with extra doesn't take a waiting job's room" {
  with_room_kib(1000, () => {
    for number in 0..each(0, 500) { write_file("/tmp/b/{number}", "") }
    first = start_job("-o /tmp/a -s 800K a")
    second = start_job("-o /tmp/c -s 400K c")
    second.signal(:stop)
    end_job(first)
    _ = start_job("-o /tmp/b -s 40K --up-to 4M b")
    expect line_shown() == "2 turn" and (size_told() else 0) > 550 * kib
    second.signal(:cont)
    wait(1s)
    expect started() == "a b c"
  })
}

test "a nested job gets what its outer job leaves, and is refused as for its size alone" {
  with_room_kib(1000, () => {
    _ = ask("a", 400)
    expect_gets_kib(1, 400)
    set_room_kib(1000)
    inner = start_command("DISKPROMISE_JOB=1 run -o /b -s 40K --up-to 4M export")
    wait(1s)
    expect_gets_kib(2, 600)
    expect inner.wait_for_exit(1m) == 0
    expect run_command("DISKPROMISE_JOB=1 run -o /b -s 640K {each("--up-to 4M", "")} quick")
      == CommandResult {
        exit_code: 75,
        stderr: "diskpromise: refused: it doesn't fit beside the job that's running it\n",
      }
  })
}

test "a wrong --up-to makes no folder, and takes no job number" {
  with_room_kib(1000, () => {
    options = each("-s 200K --up-to 196K", "-s 200K --up-to lots", "--up-to 800K")
    expect run_command("run -o /b {options} quick").exit_code == 2
    expect not exists("/b")
    _ = ask("a", 200)
    expect_gets_kib(1, 200)
  })
}

test "jobs that take extra at once are never promised the same space" {
  with_room_kib(1000, () => {
    sim.set_max_delay(100ms)
    _ = simulate(only: [], () => {
      asking =
        ["a", "b", "c"].map(name => start_command("run -o /{name} -s 100K --up-to 400K {name}"))
      wait(20s)
      asking
    })

    peaks = job_table("--bytes").map(row => row.number("PEAK"))
    expect peaks.map(peak => peak / (4 * kib)) == [100, 100, 50]
  })
}
