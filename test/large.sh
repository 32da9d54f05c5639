#!/bin/sh
# Runs the built program, $PROGRAM, on large files of several shapes. It runs in an empty folder.
set -eu
encodings=$(dirname "$0")/../encodings

expect_survey() {
  "$PROGRAM" -e "$encodings" - > out
  echo "$1" | diff - out
}

yes 'int x = 0;' | head -n 10000000 | expect_survey '-:1-10000000: ASCII, bytes 0-109999999'

# These bytes are valid Shift_JIS too.
yes 'ある日' | head -n 5000000 | expect_survey \
  '-:1-5000000: UTF-8, bytes 0-49999999, 5000000 non-ASCII lines, 5000000 doubtful'

yes 'ある日' | head -n 10000000 | tr -d '\n' | expect_survey \
  '-:1-1: UTF-8, bytes 0-89999999, 1 non-ASCII line, 1 doubtful'

# A conversion of 100 MB in three encodings, and one of a 90 MB line.
repeated() { for _ in $(seq 100); do cat "$1"; done; }
cat "$encodings"/*.sample > mixed
"$PROGRAM" -e "$encodings" --convert mixed > once
for name in mixed once; do
  repeated $name > hundred
  repeated hundred > $name
done
"$PROGRAM" -e "$encodings" --convert -o copies mixed
cmp once copies/mixed

yes 'ある日' | head -n 10000000 | tr -d '\n' > line
"$PROGRAM" -e "$encodings" --convert - < line | cmp - line

# There may be an error for each character.
yes "$(printf '\205\100')" | head -n 1000000 | tr -d '\n' > unmapped
{ "$PROGRAM" -e "$encodings" --convert unmapped 2>&1 || echo "exit $?"; } | tail -n 2 > out
printf '%s\n' 'unmapped:1:1999999: error: Shift_JIS character 8540 has no mapping' 'exit 2' | diff - out

# Every 250th line of 5,000,000 is a lone 表示 in EUC-JP, and has its own assumption.
table=$(printf '\311\275\274\250')
yes "$(yes "$(printf '\216\246\202\267')" | head -n 249; echo "$table")" | head -n 5000000 > lone
assumptions=$(seq -f '--assume=%.0f=EUC-JP' 250 250 5000000)
"$PROGRAM" -e "$encodings" $assumptions lone > out
[ "$(wc -l < out)" -eq 40000 ]
[ "$(tail -n 1 out)" = 'lone:5000000-5000000: EUC-JP, bytes 24999995-24999999, 1 non-ASCII line' ]
"$PROGRAM" -e "$encodings" --convert $assumptions lone > out
yes "$(yes 示す | head -n 249; echo 表示)" | head -n 5000000 | cmp - out
