#!/bin/bash
# What counts as written, on a real file system.
set -eu
. "$(dirname "$0")/helpers.sh"
"$PROGRAM" margin 0

mkdir a
append_mib a/replaced 3
append_mib a/rewritten 2
append_mib a/log 1
append_mib linked 5
append_mib moved 5
for job in a b; do
  start_idle_job $job 50M
  eventually test -e $job.ready
done
expect_written a 0

append_mib a/new 4
append_mib a/log 1
expect_written a 5
[ "$(job_mib a PROMISED)" = 45 ] || fail "written bytes are still promised"

# Holes take no space, and nor do more names for a file, in this job or another.
cp record/job-1.baseline baseline
truncate -s 1G a/sparse
ln a/new a/again
ln a/new b/again
ln -s ../linked a/symbolic
mkfifo a/pipe
expect_written a 5
expect_written b 0

# Blocks count as soon as they're allocated.
fallocate -l 2M a/reserved
expect_written a 7

# Last time's output is written over. The wrapper has to see it empty first, and that shows in
# its baseline, once the link to b has been noted there.
eventually sh -c '! cmp baseline record/job-1.baseline'
cp record/job-1.baseline baseline
: > a/rewritten
eventually sh -c '! cmp baseline record/job-1.baseline'
append_mib a/rewritten 2
expect_written a 9

# Files that were on the disk before don't spend the promise.
ln linked a/
mv moved a/
expect_written a 9

# Where creation times are kept, neither a reused inode nor an old date hides a new file.
if [ "$(stat -c %W a/new)" != 0 ]; then
  rm a/replaced
  append_mib a/replaced 3
  touch -d 2001-01-01 a/replaced a/new
  expect_written a 12
fi

# A job's very first write counts, and an odd folder name survives the record.
expect_exit 1 "$PROGRAM" run --out $'odd\xff\nname' --size 9M --name odd \
  sh -c 'cd odd* && head -c 3M /dev/urandom > part; exit 1'
expect_written odd 3
[ "$(job_mib odd PROMISED)" = 0 ] || fail "a dead job kept its promise"
