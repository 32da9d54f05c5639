#!/bin/sh
# Runs the built program, $PROGRAM, on large files of three shapes. It runs in an empty folder.
set -eu
encodings=$(dirname "$0")/../encodings

expect_survey() {
  "$PROGRAM" -e "$encodings" - > out
  echo "$1" | diff - out
}

yes 'int x = 0;' | head -n 10000000 | expect_survey '-:1-10000000: ASCII, bytes 0-109999999'

# These bytes are valid Shift_JIS too.
yes 'ある日' | head -n 5000000 | expect_survey \
  '-:1-5000000: UTF-8, bytes 0-49999999, 5000000 non-ASCII lines, 5000000 doubtful'

yes 'ある日' | head -n 10000000 | tr -d '\n' | expect_survey \
  '-:1-1: UTF-8, bytes 0-89999999, 1 non-ASCII line, 1 doubtful'
