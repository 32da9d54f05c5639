#!/bin/sh
# Tests the output and exit codes of the built program, $PROGRAM. It runs in an empty folder.
set -eu
encodings=$(dirname "$0")/../encodings

# Runs a command, saves what it prints in the files out and err, and checks its exit code.
expect_exit() {
  expected_code=$1
  shift
  code=0
  "$@" > out 2> err || code=$?
  if [ "$code" != "$expected_code" ]; then
    echo "$*: expected exit code $expected_code, but got $code: $(cat err)"
    exit 1
  fi
}

expect_text() {
  grep -qF -- "$2" "$1" || { echo "expected '$2' in $1, but got: $(cat "$1")"; exit 1; }
}

# The name and the first line are 表 in Shift_JIS, and the second line is あ in UTF-8.
name=$(printf '\225\134.c')
printf '\225\134;\n\343\201\202\n' > "$name"
cat > expected <<'END'
-:1-1: Shift_JIS, bytes 0-3, 1 non-ASCII line
-:2-2: UTF-8, bytes 4-7, 1 non-ASCII line
-:1:2: warning: part of Shift_JIS character 955C looks like a backslash
END
expect_exit 1 "$PROGRAM" -e "$encodings" - < "$name"
diff expected out

expect_exit 1 "$PROGRAM" -e "$encodings" "$name"
expect_text out '.c:2-2: UTF-8'

# Names that can't be printed as they are still look different: 表, 能, a line break and a tab.
mkdir named
for suffix in ranges sample; do
  cp "$encodings/Shift_JIS.$suffix" "named/$(printf '\213\214').$suffix"
done
set -- "$name" "$(printf '\224\134.c')" "$(printf 'a\nb')" "$(printf 'a\tb')" 表.c
for file; do printf '\202\240\n' > "$file"; done
cat > expected <<'END'
\x{95}\.c:1-1: \x{8b}\x{8c}, bytes 0-2, 1 non-ASCII line
\x{94}\.c:1-1: \x{8b}\x{8c}, bytes 0-2, 1 non-ASCII line
a\u{a}b:1-1: \x{8b}\x{8c}, bytes 0-2, 1 non-ASCII line
a\u{9}b:1-1: \x{8b}\x{8c}, bytes 0-2, 1 non-ASCII line
表.c:1-1: \x{8b}\x{8c}, bytes 0-2, 1 non-ASCII line
END
expect_exit 0 "$PROGRAM" -e named "$@"
diff expected out

expect_exit 2 "$PROGRAM" -e "$encodings" missing
expect_text err 'no such file or folder'

expect_exit 0 "$PROGRAM" --help
expect_text out usage

if [ -e /dev/full ]; then
  expect_exit 2 sh -c '"$@" > /dev/full' sh "$PROGRAM" -e "$encodings" "$name"
  expect_text err 'the output is incomplete'
fi

# A copy keeps a name that isn't UTF-8, and its folders are made.
mkdir -p "src/$name"
printf '\225\134\n' > "src/$name/$name"
expect_exit 1 "$PROGRAM" -e "$encodings" --convert -o new/tree "./src/$name/$name"
expect_text err './src/\x{95}\.c/\x{95}\.c:1:2: warning: Shift_JIS character 955C no longer joins'
echo 表 | cmp - "new/tree/src/$name/$name"

# Links in the folder can't be used to write anywhere else.
mkdir linked elsewhere
ln -s ../elsewhere linked/src
ln -s ../elsewhere/file linked/表.c
expect_exit 2 "$PROGRAM" -e "$encodings" --convert -o linked "src/$name/$name" 表.c
expect_text err 'access is denied'
expect_text err '表.c: error: its copy linked/表.c exists already'
[ -z "$(ls -A elsewhere)" ]

# Such a refusal is one line, and so is that of a link out of the folder of encodings.
echo a > src/plain.c
expect_exit 2 "$PROGRAM" -e "$encodings" --convert -o linked src/plain.c
echo 'encsurvey: "linked/src/plain.c": access is denied' | diff - err
ln -s ../表.c named/other.ranges
expect_exit 2 "$PROGRAM" -e named 表.c
echo 'encsurvey: "named/other.ranges": access is denied' | diff - err

# A copy has its file's nine bits whatever the umask is, even if a link names the file. A pipe's copy
# is like any new file.
mkdir modes
for mode in 400 600 640 666 755 7777; do
  echo a > modes/$mode
  chmod $mode modes/$mode
done
ln -s 600 modes/link
mkfifo -m 600 modes/pipe
for mask_and_new in 000:666 022:644 077:600; do
  mask=${mask_and_new%:*}
  timeout 60 sh -c 'echo b > modes/pipe' &
  (umask "$mask" && expect_exit 0 "$PROGRAM" -e "$encodings" --convert -o "mask$mask" modes/*)
  wait
  stat -c %a "mask$mask"/modes/* > out
  printf '%s\n' 400 600 640 666 755 777 600 "${mask_and_new#*:}" | diff - out
  echo b | cmp - "mask$mask/modes/pipe"
done

# A file that isn't converted leaves nothing, not even its folder.
printf '\377\n' > src/damaged
expect_exit 2 "$PROGRAM" -e "$encodings" --convert -o unmade src/damaged
[ ! -e unmade ]

expect_exit 0 sh -c 'cat 表.c | "$@" /dev/stdin' sh "$PROGRAM" -e "$encodings" --convert
echo あ | cmp - out

if [ -e /dev/full ]; then
  expect_exit 2 sh -c '"$@" > /dev/full' sh "$PROGRAM" -e "$encodings" --convert 表.c
  expect_text err 'the output is incomplete'
fi
