#!/bin/bash
set -eu
. "$(dirname "$0")/helpers.sh"

expect_exit 0 "$PROGRAM" --help
expect_text out usage

expect_exit 0 "$PROGRAM" margin 1M
expect_exit 0 "$PROGRAM" margin
expect_text out '1.0 MiB'
