#!/bin/bash
# Sixty jobs wait behind one with 300,000 files, and the other commands still answer.
set -eu
. "$(dirname "$0")/helpers.sh"
start_afresh

"$PROGRAM" run -o a -s 200M sh -c 'cd a; seq 300000 | xargs touch; touch ../ready; exec sleep 900' &
first=$!
eventually test -e ready
for job in $(seq 60); do
  "$PROGRAM" run -o "w$job" -s 100M touch "w$job/ran" 2>> "$DISKPROMISE_DIR/log" &
done
until [ "$(grep -c 'waiting: only' "$DISKPROMISE_DIR/log")" = 60 ]; do
  expect_quick_exit 0 "$PROGRAM" run -o "$DISKPROMISE_DIR/other" -s 0 --wait 0s true
  expect_quick_exit 0 "$PROGRAM" status
  sleep 2
done

expect_quick_exit 0 "$PROGRAM" cancel "$(awk '$5 == "room" && ++n == 2 { print $1 }' out)"
for _ in $(seq 12); do
  expect_quick_exit 0 "$PROGRAM" more 1M --job 1
  expect_quick_exit 75 "$PROGRAM" more 60M --job 1
  expect_text err 'is available'
  expect_quick_exit 0 "$PROGRAM" status
  expect_quick_exit 0 "$PROGRAM" run -o "$DISKPROMISE_DIR/other" -s 0 --wait 0s true
  sleep 10
done

kill $first
wait
[ "$(ls w*/ran | wc -l)" = 59 ] || fail "only $(ls w*/ran | wc -l) of the waiting jobs ran"
