#!/bin/sh
# Tests the output and exit codes of the built program, $PROGRAM. It runs in an empty folder.
set -eu

# Runs a command, saves what it prints in the files out and err, and checks its exit code.
expect_exit() {
  expected_code=$1
  shift
  code=0
  "$@" > out 2> err || code=$?
  if [ "$code" != "$expected_code" ]; then
    echo "$*: expected exit code $expected_code, but got $code: $(cat err)"
    exit 1
  fi
}

expect_text() {
  grep -qF -- "$2" "$1" || { echo "expected '$2' in $1, but got: $(cat "$1")"; exit 1; }
}

printf 'room,sound,use\nbed,quiet,private\nkit,noisy,private\n' > types
printf 'floor 1\n@---+---+\n|bed/kit|\n+---+---+\n' > one-home
printf 'floor 1\n@---+---+\n|bed|kit|\n+---+---+\n' > two-homes

expect_exit 0 "$PROGRAM" --types types one-home
expect_text out '0 needing attention'

expect_exit 1 "$PROGRAM" --types types two-homes
expect_text out '1  1B kit (two-homes:3:6)  beside  1A bed (two-homes:3:2)'

expect_exit 2 "$PROGRAM" --types types missing
expect_text err 'no such file or folder'

if [ -w /dev/full ]; then
  expect_exit 3 sh -c '"$PROGRAM" --types types one-home > /dev/full'
fi

expect_exit 0 "$PROGRAM" --help
expect_text out usage
