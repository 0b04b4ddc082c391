// Requests that race for the same room.
import exec { Script }
import sim
import server/scenarios { HostProcess, run_command, start_command, wait }
import ./machine { interrupt_each_file_operation, kib, start_briefly, start_job, with_room_kib }
import ./tables { root_disk }

with scenarios

// Each of these fits beside jobs 1 and 2, but no two of them do.
const rivals: List<Text> = [
  "run -o /c -s 400K --wait 0s export",
  "run -o /d -s 400K --wait 0s export",
  "more 400K --job 1",
  "more 400K --job 2",
]

fn with_two_small_jobs(scene: fn()) {
  with_room_kib(900, () => {
    for folder in ["/a", "/b"] { _ = start_job("-o {folder} -s 100K export") }
    scene()
  })
}

// A `run` that was admitted is still going, and a `more` that was granted has exited with 0.
fn expect_one_winner(racers: [HostProcess]) {
  expect racers.count(racer => racer.exit_code() == 75) == racers.size - 1
  expect racers.count(racer => racer.exit_code() == 0) + Exec.calls.size - 2 == 1
  expect root_disk("--bytes").number("PROMISED") == 600 * kib
}

test "two jobs are never promised the same space, wherever one is paused" {
  set_time_limit(120s)
  with_room_kib(900, () => {
    Exec.register("endless", Script { steps: [:sleep(24h)] })
    jobs = simulate(() => {
      started =
        ["a", "b", "c"].map(folder => start_command("run -o /{folder} -s 500K --wait 0s endless"))
      wait(1m)
      expect started.count(job => job.exit_code() is none) <= 1
      started
    })

    // A fault may stop any of them, but they're never all refused.
    expect jobs.count(job => job.exit_code() == 75) <= 2

    // Whatever failed, the space is promised exactly if a job is running.
    running = jobs.count(job => job.exit_code() is none)
    late = run_command("run -o /d -s 500K --wait 0s quick")
    expect late.exit_code == if running == 0 { 0 } else { 75 }
  })
}

test "of jobs and requests for more that ask at once, exactly one gets the space" {
  with_two_small_jobs(() => {
    sim.set_max_delay(1s)
    racers = simulate(only: [], () => {
      started = rivals.map(command => start_command(command))
      wait(20s)
      started
    })

    expect_one_winner(racers)
  })
}

test "exactly one of two requests gets the space, wherever the first is paused" {
  set_time_limit(120s)
  with_two_small_jobs(() => {
    (first, second) = each((0, 1), (0, 2), (2, 0), (2, 3), (2, 2))
    (paused, other) = interrupt_each_file_operation(
      () => start_briefly(rivals[first]),
      () => start_briefly(rivals[second]),
    )

    racers = [paused, other else start_briefly(rivals[second])]
    wait(5s)
    expect_one_winner(racers)
  })
}
