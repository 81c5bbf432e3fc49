#!/bin/sh
# Tests the output and exit codes of the built program, $PROGRAM. It runs in an empty folder.
set -eu

# Runs a command, saves what it prints in the files out and err, and checks its exit code.
expect_exit() {
  expected_code=$1
  shift
  code=0
  "$@" > out 2> err || code=$?
  if [ "$code" != "$expected_code" ]; then
    echo "$*: expected exit code $expected_code, but got $code: $(cat err)"
    exit 1
  fi
}

expect_text() {
  grep -qF -- "$2" "$1" || { echo "expected '$2' in $1, but got: $(cat "$1")"; exit 1; }
}

# Three frames of two pixels, with a dancer in the first.
printf 'zzzAAAAAAAAAAAAAAA' > frames
expect_exit 0 "$PROGRAM" frames -s 2x1 -r 1 -b 0 -o sheet.png
expect_exit 0 "$PROGRAM" frames -s 2x1 -r 1 -b 0 -o -
cmp out sheet.png
expect_text err 'warning: the pose at beat 1 covers 1 of 2 pixels'

# A warning comes after the whole sheet, and only if the sheet was written.
"$PROGRAM" frames -s 2x1 -r 1 -b 0 -o - > both 2>&1
cat sheet.png err | cmp - both
expect_exit 1 sh -c '"$PROGRAM" frames -s 2x1 -r 1 -b 0 -o - > /dev/full'
test "$(wc -l < err)" = 1
expect_text err 'the disk is full'

# A warning that can't be printed doesn't fail the run.
expect_exit 0 sh -c '"$PROGRAM" frames -s 2x1 -r 1 -b 0 -o - 2> /dev/full'
cmp out sheet.png
expect_exit 0 sh -c '"$PROGRAM" frames -s 2x1 -r 1 -b 0 -o - 2>&-'
cmp out sheet.png

ln -s frames link
expect_exit 1 "$PROGRAM" frames -s 2x1 -r 1 -b 0 -o link
expect_text err 'is the file of frames'

# The shell can make standard output the file of frames, too.
cp frames original
expect_exit 1 sh -c '"$PROGRAM" frames -s 2x1 -r 1 -b 0 -o - 1<> frames'
expect_text err 'is the file of frames'
expect_exit 1 sh -c '"$PROGRAM" frames -s 2x1 -r 1 -b 0 -o - >> frames'
expect_text err 'is the file of frames'
cmp frames original

# What --page chose is printed just when a warning would be, and before it.
expect_exit 0 "$PROGRAM" frames -s 2x1 -r 1 -b 0 --page 277x190 -o page.png
test "$(head -n 1 err)" = 'dance: 1 row of 1 beat, 188 mm tall, in 21x27 pixels'
"$PROGRAM" frames -s 2x1 -r 1 -b 0 --page 277x190 -o - > both 2>&1
cat page.png err | cmp - both

mkfifo pipe
expect_exit 1 "$PROGRAM" pipe -s 2x1 -r 1 -b 0 -o sheet.png
expect_text err 'regular file'

expect_exit 0 "$PROGRAM" --help
expect_text out usage
