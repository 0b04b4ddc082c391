// The command line, and what a job's command is given. The other tests of main are in scenes/.
import server/scenarios { CommandResult, run_command }
import ./scenes/machine { size_told, start_job, with_room_kib, with_tool }
import ./scenes/tables { job_rows }

with scenarios

test "the command gets its arguments, and gives its exit code" {
  with_room_kib(900, () => {
    expect run_command("run -o /a -s 800K broken -s --wait") == CommandResult { exit_code: 3 }
    expect Exec.calls == [["broken", "-s", "--wait"]]
    expect run_command("run -o /a -s 800K absent")
      == CommandResult { exit_code: 127, stderr: "diskpromise: absent: command not found\n" }
  })
}

test "the command is told its peak in bytes" {
  with_room_kib(900, () => {
    (size, peak) = each(("0", 0), ("1.5K", 1536))
    expect run_command("run -o /a -s {size} quick") == CommandResult {} and size_told() == peak
  })
}

test "status can be asked about one disk" {
  with_room_kib(900, () => {
    for folder in ["/a", "/tmp/b"] { _ = start_job("-o {folder} -s 800K export") }
    expect job_rows().size == 2
    expect job_rows("/tmp") == ["2 running 800.0 KiB 0 B 800.0 KiB export /tmp/b"]
  })
}

test "the margin is 1 GiB until it's set" {
  with_tool(() => {
    expect run_command("margin") == CommandResult { stdout: "1.0 GiB\n" }
    expect run_command("margin 10M") == CommandResult {}
    expect run_command("margin plenty").exit_code == 2
    expect run_command("margin") == CommandResult { stdout: "10.0 MiB\n" }
  })
}
