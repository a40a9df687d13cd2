#!/bin/sh
# Tests the output and exit codes of the built program, $PROGRAM. It runs in an empty folder.
set -eu
. "$(dirname "$0")/helpers.sh"

# Starts the worker with these options, and saves what it prints in the files out and err.
start() {
  "$PROGRAM" "$@" > out 2> err &
  worker=$!
}

expect_text() {
  grep -qF -- "$2" "$1" || fail "expected '$2' in $1, but got: $(cat "$1")"
}

# Waits up to 30 seconds for the text to be in the file, and kills the worker if it never is.
wait_for_text() {
  for _ in $(seq 300); do
    if grep -qsF -- "$2" "$1"; then return; fi
    sleep 0.1
  done
  kill -KILL "$worker"
  expect_text "$1" "$2"
}

case="a run from a file"
printf 'buy a tan D05 300 0.01\nbuy b lim D05 100 0.01\n' > in
start --pace 1ms in
expect_exit 0
expect_text out 'order a filled: 300 shares, cost 3.00, fee 0.00, 0 unfilled'
expect_text out 'broker filled              400  4.00  0.00'

case="a missing file"
start missing
expect_exit 2
expect_text err 'no such file or folder'

case="the help"
start --help
expect_exit 0
expect_text out usage
expect_text out 'limit ID PORTFOLIO PRICE'

# The order is canceled, and the statement still comes.
case="SIGTERM while the input is still open"
mkfifo live
"$PROGRAM" --gather 1h < live > stopped &
worker=$!
exec 3> live
echo 'buy a tan D05 300 38.50' >&3
wait_for_text stopped accepted
kill -TERM "$worker"
expect_exit 143
expect_text stopped 'order a canceled: 0 shares, cost 0.00, fee 0.00, 300 unfilled'
expect_text stopped 'broker filled'

case="SIGTERM when refusals have filled a standard error that nobody is reading"
mkfifo unread
exec 4<> unread
{ echo 'buy a tan D05 300 38.50'; seq 20000; } > mistakes
"$PROGRAM" --gather 1h mistakes > stalled 2> unread &
worker=$!
wait_for_text stalled accepted
sleep 1
kill -TERM "$worker"
wait_for_text stalled 'broker filled'
expect_exit 143
expect_text stalled 'order a canceled: 0 shares, cost 0.00, fee 0.00, 300 unfilled'

# A short sleep overruns many times over, which mustn't add to a block's life. Order b can't fill.
case="a very fast broker"
printf 'buy a tan D05 100 10\nbuy b lim D05 100 5\n' > in
"$PROGRAM" --pace 1us --life 2s in > expired &
worker=$!
wait_for_text expired 'order b expired'
expect_exit 0

# SIGHUP stops a run too, unless it's under nohup. Then the order lasts until the input cancels it.
hang_up() {
  output=$1
  shift
  exec 3>&-
  "$@" "$PROGRAM" --gather 1h < live > "$output" &
  worker=$!
  exec 3> live
  echo 'buy a tan D05 300 38.50' >&3
  wait_for_text "$output" accepted
  kill -HUP "$worker"
}

case="SIGHUP"
hang_up hung_up env --default-signal=HUP
expect_exit 129
expect_text hung_up 'broker filled'

case="SIGHUP under nohup"
hang_up ignored nohup
sleep 0.2
printf 'buy b lim D05 100 1\ncancel a\ncancel b\n' >&3
exec 3>&-
expect_exit 0
expect_text ignored 'order b canceled'
