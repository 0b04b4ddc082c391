// These tests run the real main on a simulated machine. The scripts in test/ cover what only a real
// kernel shows.
import server/scenarios {
  CommandResult, check_all_or_nothing, check_concurrent, read_file, run_command, write_file,
}

fn with_tool(scene: fn()) {
  scenarios.run(main, autostart: false, settings: ["DISKPROMISE_DIR=/tmp/record"], scene)
}

test "the margin is 1 GiB until it's set" with scenarios {
  with_tool(() => {
    expect run_command("margin") == CommandResult { stdout: "1.0 GiB\n" }
    expect run_command("margin 10M") == CommandResult {}
    expect run_command("margin plenty").exit_code == 2
    expect run_command("margin") == CommandResult { stdout: "10.0 MiB\n" }
  })
}

test "a damaged record is reported, and never taken for an empty one" with scenarios {
  with_tool(() => {
    write_file("/tmp/record/ledger.json", "oops")
    expect run_command("margin 1M") == CommandResult {
      exit_code: 125,
      stderr: "diskpromise: /tmp/record/ledger.json is damaged, or is from a newer version\n",
    }

    expect read_file("/tmp/record/ledger.json") == "oops"
  })
}

test "two changes at once act as if one came after the other" with scenarios {
  with_tool(() => check_concurrent("margin 1M", "margin 2M", reads: ["margin"]))
}

test "whatever fails, the record is the old one or the new one" with scenarios {
  with_tool(() => check_all_or_nothing("margin 1M", reads: ["margin"]))
}
