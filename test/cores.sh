#!/bin/sh
# Runs the built program, $PROGRAM, on enough to keep four cores busy. It runs in an empty folder.
set -eu
encodings=$(dirname "$0")/../encodings
export STET_CORES=4

# Prints the report and the errors as they come, and then the exit code.
survey() {
  code=0
  "$PROGRAM" -e "$encodings" "$@" 2>&1 || code=$?
  echo "exit $code"
}

# Standard input is read in one piece, by one core.
report_from_stdin() { survey - < "$1" | sed "/^exit/d; s|^-|$2|"; }

# The large file has 200 MB, and its parts are cut in many different places.
cat "$encodings"/*.sample > small
printf '\225\134\r\n\377\r' >> small
cp small large
for _ in 1 2 3 4 5 6 7 8 9 10 11 12 13 14; do cat large large > twice && mv twice large; done
head -c 50000000 large > twice && cat twice >> large && rm twice
: > empty
mkdir folder
mkfifo first second

many=$(yes small | head -n 500)
report_from_stdin small small > one
for _ in $many; do echo one; done | xargs cat > many
{
  cat many
  report_from_stdin large large
  echo 'encsurvey: "gone": no such file or folder'
  report_from_stdin small first
  cat many
  echo "encsurvey: \"folder\": it's a folder"
  report_from_stdin small -
  report_from_stdin small second
  cat many
  echo 'exit 2'
} > expected

# One writer fills the pipes in turn.
timeout 60 sh -c 'cat small > first; cat small > second' &
survey $many large gone first $many empty folder - second - $many < small > out
wait
cmp expected out

# Every core stops when output is lost.
{ "$PROGRAM" -e "$encodings" $many $many large || echo $? > code; } | head -n 1 > /dev/null
[ "$(cat code)" = 141 ]
if [ -e /dev/full ]; then
  "$PROGRAM" -e "$encodings" $many large > /dev/full 2> err || echo $? > code
  [ "$(cat code)" = 2 ]
  [ "$(grep -c 'the output is incomplete' err)" = 1 ]
fi
