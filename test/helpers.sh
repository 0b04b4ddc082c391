# Shared by the scripts here, which run the built program, $PROGRAM, in an empty folder.
export DISKPROMISE_DIR="$PWD/record"

fail() {
  echo "$*"
  exit 1
}

# Runs a command, saves what it prints in the files out and err, and checks its exit code.
expect_exit() {
  local expected=$1 code=0
  shift
  "$@" > out 2> err || code=$?
  [ "$code" = "$expected" ] || fail "$*: expected exit code $expected, but got $code: $(cat err)"
}

expect_text() {
  grep -qF -- "$2" "$1" || fail "expected '$2' in $1, but got: $(cat "$1")"
}

# Retries a command for up to half a minute.
eventually() {
  for _ in $(seq 300); do
    if "$@" > /dev/null 2>&1; then return; fi
    sleep 0.1
  done
  fail "never became true: $*"
}

is_gone() { ! kill -0 "$1" 2> /dev/null; }

trap 'kill $(jobs -p) 2> /dev/null || true' EXIT
