#!/bin/sh
# Tests the output and exit codes of the built program, $PROGRAM. It runs in an empty folder.
set -eu

# Runs a command, saves what it prints in the files out and err, and checks its exit code.
expect_exit() {
  expected_code=$1
  shift
  code=0
  "$@" > out 2> err || code=$?
  if [ "$code" != "$expected_code" ]; then
    echo "$*: expected exit code $expected_code, but got $code: $(cat err)"
    exit 1
  fi
}

expect_text() {
  grep -qF -- "$2" "$1" || { echo "expected '$2' in $1, but got: $(cat "$1")"; exit 1; }
}

printf 'tag,census,x,y,dbh,status\na,1,0,10,20,alive\nb,1,4,10,30,alive\n' > in
expect_exit 0 "$PROGRAM" scores in --radius 6 --plot 0,0,30,20
expect_text out '1,a,1,0.375000,0.500000,0.750000,1,1,0'

expect_exit 2 "$PROGRAM" scores missing --radius 6 --no-correction
expect_text err 'no such file or folder'

if [ -w /dev/full ]; then
  expect_exit 3 sh -c '"$PROGRAM" scores in --radius 6 --no-correction > /dev/full'
  expect_text err 'the output is incomplete'
fi

expect_exit 0 "$PROGRAM" --help
expect_text out usage
