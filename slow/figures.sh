#!/bin/bash
# The exact figures that status shows as files are removed, linked and moved. They need a disk that
# nothing else is using.
set -eu
. "$(dirname "$0")/helpers.sh"

# Prints a column of the table of disks, in whole MiB.
disk_mib() {
  "$PROGRAM" status --bytes . | awk -F '  +' -v title="$1" '
    NR == 1 { for (i = 1; i <= NF; i++) if ($i == title) column = i }
    NR == 2 { printf "%.0f", $column / 1048576 }'
}

expect_equal() { [ "$1" = "$2" ] || fail "expected '$2', but got '$1': $("$PROGRAM" status)"; }

# Takes the MiB that job a has written and is promised, and those that are available.
expect_figures() {
  sleep 2
  expect_equal "$(job_mib a WRITTEN) $(job_mib a PROMISED) $(disk_mib AVAILABLE)" "$*"
}

# Takes each dead job's number and MiB.
expect_dead() {
  expect_exit 0 "$PROGRAM" status --bytes
  expect_equal "$(awk '$2 == "dead" { printf "%s:%.0f\n", $1, $4 / 1048576 }' out | xargs)" "$*"
}

# Starts a job of 100M in a, which succeeds at `finish_job`. The script writes its files for it.
start_job() {
  "$PROGRAM" run -o a -s 100M --name a sh -c 'touch ready; until [ -e finish ]; do sleep 0.1; done' \
    2> log &
  eventually test -e ready
}

# Takes what the job should have said.
finish_job() {
  touch finish
  expect_exit 0 wait $!
  expect_equal "$(cat log)" "$1"
}

fail_after() { expect_exit 1 "$PROGRAM" run -o a -s "$1" sh -c "$2; exit 1"; }

removing_an_older_file_earns_no_room() {
  append_mib a/old 100
  leave_250_mib
  start_job
  rm a/old
  expect_figures 0 100 250
  append_mib a/new 200
  expect_figures 200 0 150
  finish_job 'diskpromise: job 1 has outgrown its promise of 100.0 MiB'
}

a_file_that_grew_while_shared_only_counts_while_alone() {
  for name in db log; do
    echo x > a/$name
    sleep 0.2
  done
  cp -al a backup
  start_job
  sleep 1
  append_mib a/db 30
  expect_figures 0 100 120
  rm -r backup
  expect_figures 0 100 120
  append_mib a/db 20
  expect_figures 20 80 120
  cp -al a backup
  expect_figures 0 100 100
  finish_job ''
}

a_renamed_folder_is_promised_until_it_comes_back() {
  start_job
  append_mib a/part 40
  expect_figures 40 60 150
  mv a done
  expect_figures 0 100 110
  mv done a
  expect_figures 40 60 150
  finish_job ''
}

a_dead_job_gets_back_a_file_that_returns() {
  append_mib a/db 5
  leave_250_mib
  fail_after 100M 'head -c 10M /dev/zero >> a/db; head -c 1M /dev/zero > a/log'
  for step in 'true 11' 'mv a/db db 1' 'mv db a/db 11'; do
    ${step% *}
    expect_dead "1:${step##* }"
    expect_equal "$(disk_mib AVAILABLE)" 239
  done
}

a_retry_takes_a_file_off_its_dead_job() {
  fail_after 100M 'head -c 100M /dev/zero > a/f'
  sleep 1
  fail_after 100M 'head -c 1M /dev/zero >> a/f'
  expect_dead 2:1
  expect_equal "$(disk_mib 'LEFT BY DEAD') $(disk_mib AVAILABLE)" '1 149'
}

a_damaged_baseline_only_costs_its_own_figure() {
  for job in 1 2; do fail_after 10M "head -c ${job}M /dev/zero > a/$job"; done
  echo '?' > "$DISKPROMISE_DIR/job-1.baseline"
  expect_dead 1:0 2:2
  expect_text err "job 1 can't be measured in full"
  expect_exit 0 "$PROGRAM" run -o a -s 10M --wait 0s true
  expect_exit 0 "$PROGRAM" forget 1
  expect_dead 2:2
}

for case in \
  removing_an_older_file_earns_no_room \
  a_file_that_grew_while_shared_only_counts_while_alone \
  a_renamed_folder_is_promised_until_it_comes_back \
  a_dead_job_gets_back_a_file_that_returns \
  a_retry_takes_a_file_off_its_dead_job \
  a_damaged_baseline_only_costs_its_own_figure; do
  echo "$case"
  start_afresh
  mkdir a
  $case
done
