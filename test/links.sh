#!/bin/bash
# A file that's linked from one job's folder into another's counts for the job that wrote it.
set -eu
. "$(dirname "$0")/helpers.sh"
"$PROGRAM" margin 0

# Waits for a job's wrapper to note what it made of a link, which the given command makes.
noted_by() {
  local baseline=record/job-$1.baseline
  shift
  cp "$baseline" earlier
  "$@"
  eventually sh -c "! cmp earlier $baseline"
}

touch old-1 old-2
start_idle_job p 100M
eventually test -e p.ready
start_idle_job q 100M
writer=$!
eventually test -e q.ready

# The link comes at once, so the wrappers probably haven't seen the file without it.
append_mib q/part 8
noted_by 1 ln q/part p/link
expect_written p 0
expect_written q 8

append_mib q/part 2
expect_written p 0
expect_written q 10

kill $writer
wait $writer || true
"$PROGRAM" forget 2
expect_written p 0
rm q/part
expect_written p 0
[ "$(job_mib p PROMISED)" = 100 ] || fail "another job's file spent the promise"

# The writer may be gone before the link is seen, if a look has passed since the file was made.
"$PROGRAM" run --out r --size 9M sh -c 'head -c 3M /dev/urandom > r/part'
for old in 1 2; do
  sleep 0.05
  noted_by 1 mv old-$old p
done
noted_by 1 ln r/part p/late
expect_written p 0

# A job's own files count though they're at once linked to a backup.
mkdir pub
for part in $(seq 10); do
  append_mib p/$part 5
  ln p/$part pub
done
eventually has_written p 50
[ "$(job_mib p PROMISED)" = 50 ] || fail "written bytes are still promised"

append_mib p/whole 50
ln p/whole pub
touch p/done
eventually has_written p 100

# So does what it adds to an older file, which a backup links while it runs.
mkdir s
for name in db log; do
  echo x > s/$name
  sleep 0.05
done
start_idle_job s 10M
eventually test -e s.ready
cp -al s backup
append_mib s/db 8
expect_written s 8
append_mib s/db 8
eventually grep -q 'has outgrown its promise of 10.0 MiB' s.log
