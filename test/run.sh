#!/bin/sh
# Tests the output and exit codes of the built program, $PROGRAM. It runs in an empty folder.
set -eu

# Runs a command, saves what it prints in the files out and err, and checks its exit code.
expect_exit() {
  expected_code=$1
  shift
  code=0
  "$@" > out 2> err || code=$?
  if [ "$code" != "$expected_code" ]; then
    echo "$*: expected exit code $expected_code, but got $code: $(cat err)"
    exit 1
  fi
}

expect_text() {
  grep -qF -- "$2" "$1" || { echo "expected '$2' in $1, but got: $(cat "$1")"; exit 1; }
}

# This plugin writes a "!" over the start of the open drawing.
printf 'set r3, 33\nstore8 [r0], r3\nhalt\n' > faulty.s
printf 'ink\n' > drawing
expect_exit 0 "$PROGRAM" assemble faulty.s -o faulty

expect_exit 1 "$PROGRAM" run --unchecked faulty drawing
expect_text err 'overwrote 1 byte of the open drawing'

expect_exit 1 "$PROGRAM" run faulty drawing
expect_text err 'rejected at'

expect_exit 0 "$PROGRAM" rewrite faulty -o fenced
expect_exit 0 "$PROGRAM" verify fenced
expect_exit 0 "$PROGRAM" run fenced drawing
printf '!nk\n' | cmp - out

# A plugin that's sent to standard output is the same as one that's saved.
expect_exit 0 "$PROGRAM" assemble faulty.s -o /dev/stdout
cmp faulty out
expect_exit 0 "$PROGRAM" rewrite faulty -o /dev/stdout
cmp fenced out
"$PROGRAM" rewrite faulty -o /dev/stdout | "$PROGRAM" verify /dev/stdin

expect_exit 2 "$PROGRAM" assemble missing -o unused
expect_text err 'no such file or folder'

# Each command that prints says so if its output is lost.
without_stdout() { "$@" >&-; }
for command in 'list fenced' 'verify fenced' 'run fenced drawing'; do
  expect_exit 2 without_stdout "$PROGRAM" $command
  expect_text err 'fence: standard output: '
done

expect_exit 0 "$PROGRAM" --help
expect_text out usage
