# Shared by the scripts here, which run the built program, $PROGRAM, in an empty folder.
export DISKPROMISE_DIR="$PWD/record"

fail() {
  echo "$*"
  exit 1
}

# Runs a command, saves what it prints in the files out and err, and checks its exit code.
expect_exit() {
  local expected=$1 code=0
  shift
  "$@" > out 2> err || code=$?
  [ "$code" = "$expected" ] || fail "$*: expected exit code $expected, but got $code: $(cat err)"
}

expect_text() {
  grep -qF -- "$2" "$1" || fail "expected '$2' in $1, but got: $(cat "$1")"
}

# Retries a command for up to half a minute.
eventually() {
  for _ in $(seq 300); do
    if "$@" > /dev/null 2>&1; then return; fi
    sleep 0.1
  done
  fail "never became true: $*"
}

append_mib() { head -c "$2M" /dev/urandom >> "$1"; }

is_gone() { ! kill -0 "$1" 2> /dev/null; }

trap 'kill -9 $(jobs -p) 2> /dev/null || true; wait' EXIT

# Prints a column of the status table for the job with this name, in whole MiB.
job_mib() {
  "$PROGRAM" status --bytes | awk -v name="$1" -v title="$2" '
    $1 == "JOB" { for (i = 1; i <= NF; i++) if ($i == title) column = i }
    column && $6 == name { printf "%.0f", $column / 1048576 }'
}

has_written() { [ "$(job_mib "$1" WRITTEN)" = "$2" ]; }

expect_written() {
  has_written "$1" "$2" || fail "expected $1 to have written $2 MiB: $("$PROGRAM" status)"
}

# Starts a job that idles in the folder of its name, so that the script can write its files for it.
start_idle_job() {
  "$PROGRAM" run --out "$1" --size "$2" --name "$1" sh -c "touch $1.ready; exec sleep 300" \
    < /dev/null > "$1.log" 2>&1 &
}
