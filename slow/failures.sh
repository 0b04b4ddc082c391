#!/bin/bash
# Many failed runs in a folder of 100,000 files cost status and the record little.
set -eu
. "$(dirname "$0")/helpers.sh"

fail_runs() {
  for run in $(seq "$1"); do
    expect_quick_exit 1 "$PROGRAM" run -o a -s 1M sh -c "echo x > a/log$run; exit 1"
  done
}

make_files() { (cd a && seq 100000 | xargs touch); }

expect_dead() {
  expect_quick_exit 0 "$PROGRAM" status
  [ "$(grep -c ' dead ' out)" = "$1" ] && [ "$(grep -c ' dead .* 4.0 KiB ' out)" = "$1" ] \
    || fail "expected $1 dead jobs with 4.0 KiB each: $(cat out)"
}

start_afresh
fail_runs 300
make_files
expect_dead 300
expect_text out ' 1.2 MiB '
expect_quick_exit 1 "$PROGRAM" run -o a -s 1M false
rm a/log7
expect_dead 299
! grep -q '^7 ' out || fail "job 7 is still listed"

start_afresh
mkdir a
make_files
fail_runs 100
[ "$(du -sm "$DISKPROMISE_DIR" | cut -f1)" -lt 10 ] || fail "$(du -sh "$DISKPROMISE_DIR")"
expect_dead 100
