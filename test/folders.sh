#!/bin/bash
# A waiting job's folder is made again when its turn comes, on a real file system.
set -eu
. "$(dirname "$0")/helpers.sh"

# Runs a job in a, which does $1 once a second job is waiting. The rest is for expect_exit.
after_first_job() {
  local last_step=$1
  shift
  rm -rf record a done err
  "$PROGRAM" margin 0
  "$PROGRAM" run -o a -s 10M sh -c \
    "echo x > a/f; until grep -qs waiting err; do sleep 0.05; done; $last_step" &
  eventually test -e a/f
  expect_exit "$@"
  wait $!
}

for folder in a a/x/y; do
  for last_step in 'rm -rf a' 'mv a done'; do
    after_first_job "$last_step" 0 \
      "$PROGRAM" run -o $folder -s 10M sh -c "ls -A $folder && echo \$DISKPROMISE_JOB"
    [ "$(cat out)" = 2 ] || fail "after $last_step, the job in $folder printed: $(cat out)"
  done
  expect_text done/f x
done

after_first_job 'rm -rf a; sleep 1; mkdir a && touch a/f' 0 "$PROGRAM" run -o a -s 10M ls a
expect_text out f

# A file takes the folder's name, or a link does, which leads nowhere or to another folder.
for usurper in 'touch a' 'ln -s other a' 'mkdir other; ln -s other a'; do
  after_first_job "rm -rf a; $usurper" 125 "$PROGRAM" run -o a -s 10M touch ran
  [ ! -e ran ] && ! "$PROGRAM" status | grep -q JOB || fail "a job was started after $usurper"
done
