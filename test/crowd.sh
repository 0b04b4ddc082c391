#!/bin/bash
# Many jobs at once, and a folder of many files.
set -eu
. "$(dirname "$0")/helpers.sh"
"$PROGRAM" margin 0

# Each of 30 jobs wants two fifths of the free space, so exactly two may start.
free=$(df --output=avail -B1 . | tail -1)
for job in $(seq 30); do start_idle_job "job$job" $((free / 5 * 2)); done
all_have_asked() { [ "$({ ls ./*.ready; grep -l waiting ./*.log; } | wc -l)" = 30 ]; }
eventually all_have_asked
[ "$(ls ./*.ready | wc -l)" = 2 ] || fail "expected two jobs to start: $("$PROGRAM" status)"
kill $(jobs -p)
wait

mkdir -p large/old
(cd large/old && seq 50000 | xargs touch)
start_idle_job large 10M
eventually test -e large.ready
head -c 2M /dev/urandom > large/old/25000
expect_written large 2

# Wrappers that are killed as soon as their jobs start don't each leave a list of those files.
kill $(jobs -p)
wait
for run in $(seq 4); do
  "$PROGRAM" run --out large --size 1M sh -c "echo x > large/log$run; exec sleep 300" &
  eventually test -s "large/log$run"
  kill -9 $!
done
[ "$(find record -name '*.baseline' -size +100k | wc -l)" = 1 ] || fail "$(ls -l record)"
