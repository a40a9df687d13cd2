#!/bin/sh
# Stops the built program while it has 100,000 open orders, and times that against a whole run.
set -eu
. "$(dirname "$0")/helpers.sh"

now_ms() { date +%s%3N; }

# Starts the worker with these options, and waits up to a minute for it to print a match.
start() {
  text=$1
  shift
  : > out
  "$PROGRAM" "$@" in > out &
  worker=$!
  for _ in $(seq 600); do
    if grep -q -- "$text" out; then return; fi
    sleep 0.1
  done
  kill -KILL "$worker"
  fail "it never printed '$text'"
}

# Sends SIGTERM, and expects that to end the worker within this many milliseconds.
expect_stop_within() {
  stopped=$(now_ms)
  kill -TERM "$worker"
  expect_exit 143
  took=$(($(now_ms) - stopped))
  [ "$took" -le "$1" ] || fail "it took $took ms, and a whole run takes $whole_run"
}

expect_prompt_statement() {
  expect_stop_within $((2 * whole_run))
  [ "$(grep -c ' unfilled$' out)" = 100000 ] || fail "some orders have no result"
  tail -n 1 out | grep -q '^broker filled' || fail "there's no statement"
}

seq 100000 | sed 's/.*/buy o& tan D05 1000 38.50/' > in
started=$(now_ms)
"$PROGRAM" in > out
whole_run=$(($(now_ms) - started))

# The first order sets a market that's too high for the others, so they stay open.
sed -i '1s/38.50/50/' in

case="one block at the broker"
start 'sent: .* o100000$' --gather 1s --life 1h --slots 1000
expect_prompt_statement

case="all still being gathered"
start 'o100000 accepted' --gather 1h
expect_prompt_statement

case="a later signal, while the broker is slow"
start 'sent: .* o100000$' --gather 1s --life 1h --slots 1000 --pace 30s
kill -TERM "$worker"
sleep 1
expect_stop_within "$whole_run"

case="hundreds of blocks, some at the broker and some waiting for room"
awk '{ $6 = NR == 1 ? 5000 : 1 + NR % 200; print }' in > spread && mv spread in
start 'o100000 accepted' --life 1h --slots 100 --band 0
expect_prompt_statement
