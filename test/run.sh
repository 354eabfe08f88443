#!/bin/sh
# Tests the output and exit codes of the built program, $PROGRAM. It runs in an empty folder.
set -eu

# Runs a command, saves what it prints in the files out and err, and checks its exit code.
expect_exit() {
  expected_code=$1
  shift
  code=0
  "$@" > out 2> err || code=$?
  if [ "$code" != "$expected_code" ]; then
    echo "$*: expected exit code $expected_code, but got $code: $(cat err)"
    exit 1
  fi
}

expect_text() {
  grep -qF -- "$2" "$1" || { echo "expected '$2' in $1, but got: $(cat "$1")"; exit 1; }
}

cat > plinth <<END
push: 90 N
material cork: 200 kg/m3
foot: 600 x 400 at 0 0
board block: cork 600 x 400 x 1000 at 0 0 0
END
expect_exit 0 "$PROGRAM" plinth
expect_text out 'It tips to the front with a push of 94.1 N'

if [ -w /dev/full ]; then
  expect_exit 3 sh -c '"$PROGRAM" plinth > /dev/full'
  expect_text err 'the report is incomplete'
fi

expect_exit 2 "$PROGRAM" missing
expect_text err 'no such file or folder'

expect_exit 0 "$PROGRAM" --help
expect_text out usage
