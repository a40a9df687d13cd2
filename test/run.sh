#!/bin/sh
# Tests the output and exit codes of the built program, $PROGRAM. It runs in an empty folder.
set -eu

# Runs a command, saves what it prints in the files out and err, and checks its exit code.
expect_exit() {
  expected_code=$1
  shift
  code=0
  "$@" > out 2> err || code=$?
  if [ "$code" != "$expected_code" ]; then
    echo "$*: expected exit code $expected_code, but got $code: $(cat err)"
    exit 1
  fi
}

expect_text() {
  grep -qF -- "$2" "$1" || { echo "expected '$2' in $1, but got: $(cat "$1")"; exit 1; }
}

printf 'buy a tan D05 300 0.01\nbuy b lim D05 100 0.01\n' > in
expect_exit 0 "$PROGRAM" --pace 1ms in
expect_text out 'order a filled: 300 shares, cost 3.00, 0 unfilled'
expect_text out 'broker filled              400  4.00'

expect_exit 2 "$PROGRAM" missing
expect_text err 'no such file or folder'

expect_exit 0 "$PROGRAM" --help
expect_text out usage

# SIGTERM while the input is still open: the order is canceled, and the statement still comes.
mkfifo live
"$PROGRAM" --gather 1h < live > stopped &
worker=$!
exec 3> live
echo 'buy a tan D05 300 38.50' >&3
for _ in $(seq 300); do
  if grep -qs accepted stopped; then break; fi
  sleep 0.1
done
kill -TERM "$worker"
expect_exit 143 wait "$worker"
expect_text stopped 'order a canceled: 0 shares, cost 0.00, 300 unfilled'
expect_text stopped 'broker filled'
