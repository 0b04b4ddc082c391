// The record's files, when they're removed, damaged or only half saved.
import server/scenarios {
  CommandResult, check_all_or_nothing, check_concurrent, main_host, read_file, remove_file,
  run_command, wait, write_file,
}
import ./machine {
  ask, end_job, remove_folder, start_job, started, three_jobs, try_size, with_room_kib, with_tool,
}
import ./tables { job_rows }

with scenarios

test "a job whose lock file is removed or replaced keeps its promise, until it dies" {
  with_room_kib(900, () => {
    job = start_job("-o /a -s 800K export")
    remove_file("/tmp/record/job-1.lock")
    if each(true, false) { write_file("/tmp/record/job-1.lock", "") }
    expect run_command("run -o /b -s 800K --wait 0s quick").exit_code == 75
    expect job_rows() == ["1 running 800.0 KiB 0 B 800.0 KiB export /a"]
    job.signal(:kill)
    wait(1s)
    expect run_command("run -o /b -s 800K --wait 0s quick") == CommandResult {}
  })
}

test "a ledger that's removed while a job runs isn't taken for an empty one" {
  with_room_kib(900, () => {
    job = start_job("-o /a -s 800K export")
    for name in ["ledger.json", "job-1.lock"] { remove_file("/tmp/record/{name}") }
    expect run_command("margin 0") == CommandResult {
      exit_code: 125,
      stderr: "diskpromise: /tmp/record/ledger.json was removed while jobs were running, "
        + "so they have to end first\n",
    }

    expect run_command("run -o /b -s 800K --wait 0s quick").exit_code == 125
    expect job.wait_for_exit(1m) == 0
    expect run_command("margin 0") == CommandResult {}
  })
}

test "a job from a record that was removed doesn't end the new job that has its id" {
  with_room_kib(900, () => {
    first = start_job("-o /a -s 100K broken")
    remove_folder("/tmp/record")
    expect run_command("margin 100K") == CommandResult {}
    _ = start_job("-o /b -s 100K export")
    expect first.wait_for_exit(30s) == 3
    expect job_rows() == ["1 running 100.0 KiB 0 B 100.0 KiB export /b"]
  })
}

test "a job from a record that was removed doesn't take the place of the one that has its id" {
  with_room_kib(1000, () => {
    (_, stale) = (ask("a", 400), ask("b", 800))
    stale.signal(:stop)
    remove_folder("/tmp/record")
    expect run_command("margin 100K") == CommandResult {}
    (first, _) = (ask("c", 400), ask("d", 800))
    stale.signal(:cont)
    expect stale.wait_for_exit(1s) == 125
    end_job(first)
    expect started() == "a c d"
  })
}

test "no promise outlasts a power cut" {
  with_room_kib(900, () => {
    _ = start_job("-o /a -s 800K export")
    main_host().power_loss()
    main_host().start()
    expect run_command("run -o /b -s 800K --wait 0s quick") == CommandResult {}
  })
}

test "no place in line outlasts a power cut" {
  with_room_kib(1000, () => {
    _ = three_jobs()
    main_host().power_loss()
    main_host().start()
    expect try_size("/b", 800) == CommandResult {}
  })
}

test "a damaged record is reported, and never taken for an empty one" {
  with_tool(() => {
    write_file("/tmp/record/ledger.json", "oops")
    expect run_command("margin 1M") == CommandResult {
      exit_code: 125,
      stderr: "diskpromise: /tmp/record/ledger.json is damaged, or is from a newer version\n",
    }

    expect read_file("/tmp/record/ledger.json") == "oops"
  })
}

test "a record with one id twice, or with running jobs in one folder, counts as damaged" {
  with_room_kib(900, () => {
    for folder in ["/a", "/b"] { _ = start_job("-o {folder} -s 100K export") }
    saved = read_file("/tmp/record/ledger.json") else ""
    (right, wrong) = each((`"id":2`, `"id":1`), (`"/b"`, `"/a/b"`))
    write_file("/tmp/record/ledger.json", saved.replace(right, wrong))
    shown = run_command("status")
    expect shown.exit_code == 125 and shown.stderr.contains("is damaged")
  })
}

test "a record with no ids left counts as damaged" {
  with_room_kib(900, () => {
    write_file("/tmp/record/ledger.json", `{"margin":0,"jobs":[],"next_id":9223372036854775807}`)
    refused = run_command("run -o /a -s 1K quick")
    expect refused.exit_code == 125 and refused.stderr.contains("is damaged")
  })
}

test "two changes at once act as if one came after the other" {
  with_tool(() => check_concurrent("margin 1M", "margin 2M", reads: ["margin"]))
}

test "whatever fails, the record is the old one or the new one" {
  with_tool(() => check_all_or_nothing("margin 1M", reads: ["margin"]))
}
