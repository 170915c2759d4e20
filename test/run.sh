#!/bin/sh
# Tests the output and exit codes of the built program.
set -eu
. "$(dirname "$0")/helpers.sh"

expect_exit 0 map create 0,0 10,0 10,10 0,10
expect_exit 0 map areas
expect_text out 'area 1 size 100'

expect_exit 2 missing areas
expect_text err "there's no map in missing"

expect_exit 0 --help
expect_text out usage
