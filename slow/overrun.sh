#!/bin/bash
# An overrun just before the end is reported, even in a folder of 300,000 files.
set -eu
. "$(dirname "$0")/helpers.sh"
start_afresh

expect_exit 0 "$PROGRAM" run -o a -s 50M sh -c \
  'cd a; seq 300000 | xargs touch; sleep 8; head -c 200M /dev/zero > dump'
[ "$(cat err)" = "diskpromise: job 1 has outgrown its promise of 50.0 MiB" ] \
  || fail "expected one warning, but got: $(cat err)"
