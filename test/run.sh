#!/bin/bash
set -eu
. "$(dirname "$0")/helpers.sh"

expect_exit 0 "$PROGRAM" --help
expect_text out usage
expect_exit 0 "$PROGRAM" run --help
expect_text out '--up-to MAX'

expect_exit 0 "$PROGRAM" margin 1M
expect_exit 0 "$PROGRAM" margin
expect_text out '1.0 MiB'

# A job asks for more from inside, even if the record's path was relative.
DISKPROMISE_DIR=record expect_exit 0 "$PROGRAM" run -o job -s 1M sh -c 'cd job && "$PROGRAM" more 1M'

# A nested job is told its own peak.
expect_exit 0 "$PROGRAM" run -o job -s 2M sh -c \
  'printenv DISKPROMISE_SIZE; "$PROGRAM" run -o inner -s 1M printenv DISKPROMISE_SIZE'
[ "$(cat out)" = $'2097152\n1048576' ] || fail "the jobs were told: $(cat out)"

# The largest MAX takes what's there, and the command is told the peak that status shows.
expect_exit 0 "$PROGRAM" run -o job -s 1M --up-to 64P --name all sh -c \
  'printenv DISKPROMISE_SIZE; "$PROGRAM" status --bytes'
told=$(head -1 out)
[ "$told" -gt 1048576 ] && [ "$told" = "$(awk '$6 == "all" { print $3 }' out)" ] \
  || fail "the job wasn't told its peak: $(cat out)"

# Missing folders are made, for the record too, and a command's own --out isn't taken for ours.
mkdir home
expect_exit 0 env -u DISKPROMISE_DIR HOME="$PWD/home" "$PROGRAM" margin 0
test -e home/.local/state/diskpromise/ledger.json
expect_exit 0 "$PROGRAM" run --out new/deep/folder --size 1M echo --out other -o another
expect_text out '--out other -o another'
test -d new/deep/folder

# A link to a folder is the same folder.
ln -s job alias
expect_exit 125 "$PROGRAM" run -o job -s 1M "$PROGRAM" run -o alias -s 1M true
expect_text err overlaps

# An overrun is reported once, however soon the job ends, and its exit code is its own.
dump='dd if=/dev/zero of=over/dump bs=1M status=none'
expect_overruns() {
  rm -rf over
  expect_exit "$2" "$PROGRAM" run -o over -s 1M --name over sh -c "$3"
  [ "$(grep -c 'has outgrown its promise of 1.0 MiB$' err)" = "$1" ] && [ "$(wc -l < err)" = "$1" ] \
    || fail "$3: expected $1 warnings, but got: $(cat err)"
}

expect_overruns 1 0 "$dump count=8"
expect_overruns 1 0 "$dump count=8; sleep 1"
expect_overruns 0 0 "$dump count=1"
expect_overruns 0 0 "\"\$PROGRAM\" more 9M; $dump count=8"
expect_overruns 1 3 "$dump count=8; exit 3"
expect_written over 8
