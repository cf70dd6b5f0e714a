#!/bin/sh
# Tests the output and exit codes of the built program, $PROGRAM. It runs in an empty folder.
set -eu

# Runs a command, saves what it prints in the files out and err, and checks its exit code.
expect_exit() {
  expected_code=$1
  shift
  code=0
  "$@" > out 2> err || code=$?
  if [ "$code" != "$expected_code" ]; then
    echo "$*: expected exit code $expected_code, but got $code: $(cat err)"
    exit 1
  fi
}

expect_text() {
  grep -qF -- "$2" "$1" || { echo "expected '$2' in $1, but got: $(cat "$1")"; exit 1; }
}

printf 'joint A 0 0\njoint B 30 0\njoint C 0 40\n' > triangle
printf 'strip a A B 2\nstrip b B C 2\nstrip c C A 2\n' >> triangle
expect_exit 0 "$PROGRAM" triangle
expect_text out '3 strips, 3 joints, 1 closed cell'

printf 'limits stress 100 twist 1\ncase wrench torque 900\n' | cat triangle - > overloaded
expect_exit 1 "$PROGRAM" - < overloaded
expect_text out 'over the limit'

printf '\377' > binary
expect_exit 2 "$PROGRAM" binary
expect_text err "isn't UTF-8"

expect_exit 2 "$PROGRAM" missing
expect_text err 'no such file or folder'

expect_exit 0 "$PROGRAM" --help
expect_text out usage

to_full_disk() { "$@" > /dev/full; }
to_nowhere() { "$@" >&-; }

# Whatever is printed, losing it gives one message and exit code 3.
for fault in to_full_disk to_nowhere; do
  for arguments in --help -h '--flows triangle --help' triangle overloaded '--flows overloaded'; do
    expect_exit 3 $fault "$PROGRAM" $arguments
    expect_text err 'twist: the output is incomplete'
    [ "$(wc -l < err)" -eq 1 ]
  done
done
