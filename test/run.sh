#!/bin/bash
set -eu
. "$(dirname "$0")/helpers.sh"

expect_exit 0 "$PROGRAM" --help
expect_text out usage

expect_exit 0 "$PROGRAM" margin 1M
expect_exit 0 "$PROGRAM" margin
expect_text out '1.0 MiB'

# A job asks for more from inside, even if the record's path was relative.
DISKPROMISE_DIR=record expect_exit 0 "$PROGRAM" run -o job -s 1M sh -c 'cd job && "$PROGRAM" more 1M'
