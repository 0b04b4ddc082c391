#!/bin/bash
# A job's promise lasts exactly as long as its processes do.
set -eu

# These jobs must have no terminal, even if the tests are run from one.
if (: < /dev/tty) 2> /dev/null; then exec setsid --wait "$0"; fi
. "$(dirname "$0")/helpers.sh"
exec < /dev/null
"$PROGRAM" margin 0
run=("$PROGRAM" run --out job --size 1M)

# Streams, other descriptors, odd arguments and the exit code all pass through.
odd=$'a \xff b'
echo hello | expect_exit 7 "${run[@]}" sh -c 'cat; printf %s "$1" >&3; exit 7' sh "$odd" 3> third
expect_text out hello
[ "$(cat third)" = "$odd" ] || fail "an argument was changed on its way"
expect_exit 0 "${run[@]}" diff <(echo same) <(echo same)
echo first > appended
echo second | "${run[@]}" sh -c 'cat <&3 >&4' 3<&0 4>> appended
[ "$(cat appended)" = $'first\nsecond' ] || fail "descriptors 3 and 4 didn't reach the command"
expect_exit 0 "${run[@]}" readlink /proc/self/fd/3 3> /dev/null
expect_text out /dev/null
expect_exit 137 "${run[@]}" sh -c 'kill -9 $$'
expect_exit 127 "${run[@]}" no-such-command
expect_exit 126 "${run[@]}" ./third

# The wrapper waits for a writer that its command leaves behind.
expect_exit 0 "${run[@]}" sh -c 'setsid sh -c "sleep 0.5; echo late > job/late" &'
expect_text job/late late

# SIGTERM reaches the command, which gets to clean up.
"${run[@]}" sh -c 'trap "exit 9" TERM; sleep 60 & touch ready; wait' > log 2>&1 &
eventually test -e ready
kill $!
expect_exit 9 wait $!

# A command may carry on from a signal, and leave a writer that has to finish.
for signal in USR1 HUP INT QUIT; do
  rm -f ready job/packed
  "${run[@]}" sh -c "trap go=1 $signal; : > ready; until [ \$go ]; do sleep 0.05; done
    (sleep 0.3; touch job/packed) & exit 0" > log 2>&1 &
  eventually test -e ready
  kill -$signal $!
  expect_exit 0 wait $!
  test -e job/packed || fail "a writer was cut short after SIG$signal"
done

# A request to stop also ends a suspended job, such as one that wants a password and has no terminal.
is_suspended() { grep -q 'State:.T' "/proc/$(cat suspended)/status"; }
for pause in STOP TSTP TTIN TTOU; do
  for signal in TERM INT HUP QUIT; do
    "${run[@]}" sh -c "trap 'exit 9' $signal; echo \$\$ > suspended; kill -$pause 0" > log 2>&1 &
    eventually is_suspended
    kill -$signal $!
    "${run[@]}" --wait 10s true 2> /dev/null || fail "SIG$signal didn't end a job after SIG$pause"
    expect_exit 9 wait $!
  done
done
"${run[@]}" sh -c 'echo $$ > suspended; kill -STOP $$' > log 2>&1 &
eventually is_suspended
kill $!
expect_exit 0 "${run[@]}" --wait 10s true
expect_exit 143 wait $!

# SIGKILL leaves no process writing without a promise, and no promise without a process.
"${run[@]}" sh -c 'setsid sleep 60 & echo $! > pid; wait' > log 2>&1 &
eventually test -s pid
expect_exit 75 "${run[@]}" --wait 0s true
kill -9 $!
expect_exit 0 "${run[@]}" --wait 30s true
is_gone "$(cat pid)" || fail "a process outlived its promise"

# The command's parent is a helper of the wrapper's, which may be killed alone.
"${run[@]}" sh -c 'echo $PPID > helper; sleep 60 3>&- & echo $! > writer; wait' > log 2>&1 &
eventually test -s writer
kill -9 "$(cat helper)"
sleep 0.5
expect_exit 75 "${run[@]}" --wait 0s true
kill "$(cat writer)"
expect_exit 137 wait $!

# Whichever processes are hit, the job's place is only free once its writer has gone, and then it is.
for signal in KILL TERM HUP; do
  for victims in wrapper helper command {wrapper,helper}\ command "helper wrapper"; do
    rm -f writer
    "${run[@]}" sh -c 'echo $PPID > helper; echo $$ > command; setsid sleep 60 & echo $! > writer; wait' \
      > log 2>&1 &
    echo $! > wrapper
    eventually test -s writer
    kill -$signal $(cat $victims) 2> /dev/null || true  # One may take the next with it.
    if "${run[@]}" --wait 300ms true 2> /dev/null; then
      is_gone "$(cat writer)" || fail "a writer outlived its promise, after SIG$signal to $victims"
    fi
    kill -9 $(cat command writer) 2> /dev/null || true
    expect_exit 0 "${run[@]}" --wait 30s true
    wait
  done
done

# Removing a job's lock file doesn't take its promise, or make it outlast the job.
start_idle_job unlocked 1M
eventually test -e unlocked.ready
rm record/*.lock
expect_exit 75 "$PROGRAM" run --out unlocked --size 1M --wait 0s true
[ "$(job_mib unlocked PROMISED)" = 1 ] || fail "a running job lost its promise"
kill -9 $!
expect_exit 0 "$PROGRAM" run --out unlocked --size 1M --wait 30s true

# A job may run another, but not in its own folder, where each would wait for the other.
expect_exit 0 "${run[@]}" "$PROGRAM" run --out other --size 1M true
expect_exit 125 "${run[@]}" "$PROGRAM" run --out job/inner --size 1M true
expect_text err 'ask for more instead'

# Nor may it do so through other jobs, or ask again for space that only its own end would free.
most=$(($(df --output=avail -B1 . | tail -1) / 5 * 3))
outer=("$PROGRAM" run --out outer/own --size $most)
for depth in 1 2 3 4; do
  for size in 1M $most; do
    for folder in outer outer/own outer/own/part; do
      expect_exit 125 "${outer[@]}" "$PROGRAM" run --out $folder --size $size --wait 1s true
      [[ $(cat err) == "diskpromise: refused: "*instead ]] || fail "it waited: $(cat err)"
    done
  done
  expect_exit 0 "${outer[@]}" "$PROGRAM" run --out outer/apart --size 1M --wait 1s true
  outer+=("$PROGRAM" run --out level$depth --size 1M)
done

# A job that only the end of its outer job would make room for is refused, unless it's told to wait.
outer=(timeout 20 "$PROGRAM" run --out outer --size $most "$PROGRAM" run --out inner)
expect_exit 75 "${outer[@]}" --size $most touch inner/ran
expect_text err "doesn't fit beside the job that's running it"
expect_exit 75 "${outer[@]}" --size $most --wait 2s touch inner/ran
expect_text err 'waiting: only'
[ ! -e inner/ran ] || fail "a job that was refused ran"
expect_exit 0 "${outer[@]}" --size 40M true
