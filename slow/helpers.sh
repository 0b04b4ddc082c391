# Shared by the scripts here, which take minutes. Run one at a time, with the built program in
# $PROGRAM. The jobs write on $QUIET_DISK, which nothing else may be using.
. "$(dirname "$0")/../test/helpers.sh"
DISKPROMISE_DIR=$(mktemp -d)
scratch=$(mktemp -d -p "${QUIET_DISK:-/dev/shm}")
cd "$scratch"
trap 'kill -9 $(jobs -p) 2> /dev/null || true; wait 2> /dev/null; rm -rf "$scratch" "$DISKPROMISE_DIR"' EXIT

# Sets the margin so that this much is available.
leave_250_mib() { "$PROGRAM" margin $(($(df --output=avail -B1 . | tail -1) - (250 << 20))); }

# Empties the record and the working folder.
start_afresh() {
  rm -rf "${DISKPROMISE_DIR:?}"/* ./*
  leave_250_mib
}

# Like expect_exit, for a command that has to end within 10 seconds.
expect_quick_exit() {
  local began=$SECONDS
  expect_exit "$@"
  [ $((SECONDS - began)) -lt 10 ] || fail "${*:2} took $((SECONDS - began)) seconds"
}
