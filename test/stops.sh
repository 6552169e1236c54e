#!/bin/sh
# Stops or kills the built program, $PROGRAM, while a command is running.
. "$(dirname "$0")/common.sh"

# Each command holds the lock, so that a killed build's commands keep the next build out.
project lock <<'END'
{"steps": [{"name": "a", "command": "[ /dev/fd/10 -ef .rebuild/lock ]"}]}
END
build 0

# The command exits with 0 when it's told to stop, and has a child of its own.
for signal in TERM KILL; do
  project $signal <<'END'
{"steps": [
  {"name": "slow", "outputs": ["a"],
   "command": "trap 'sleep 0.1; echo > tidied; exit 0' TERM; echo half >> a; [ -f pid ] || { sleep 30 & echo $! > pid; wait; }; echo rest >> a"}
]}
END
  "$PROGRAM" > first 2>&1 &
  builder=$!
  await test -s pid
  build 2
  expect_text log 'another build is running'
  kill -s $signal $builder
  wait $builder 2> /dev/null && exit 1
  [ $signal = KILL ] || expect_text first 'stopped slow'
  [ $signal = KILL ] || [ -f tidied ] || fail "the command had no time to clean up"
  build 0
  expect_text account 'slow: its last run was interrupted'
  printf 'half\nrest\n' | cmp - a
  expect_gone "$(cat pid)"
done

is_suspended() { grep -q '^State:.T' "/proc/$1/status"; }
has_ended() { ! grep -qs '^State:.[^Z]' "/proc/$1/status"; }

# The builder is suspended, so that a stop signal and a command's end reach it together. Until the
# file `go` is there, the command stops half way. It exits with 0 at SIGTERM.
project suspended <<'END'
{"steps": [{"name": "a", "outputs": ["g"], "command":
  "trap 'exit 0' TERM; echo half > g; [ -f go ] || { echo $$ $PPID > pids; for _ in $(seq 3000); do sleep 0.01; done; }; echo whole > g"}]}
END

for _ in $(seq 20); do
  rm -rf .rebuild go pids
  "$PROGRAM" > first 2> log &
  builder=$!
  await test -s pids
  read -r command watcher < pids
  kill -s STOP $builder
  await is_suspended $builder
  kill -s TERM $builder "$command"
  await has_ended "$watcher"
  kill -s CONT $builder
  wait $builder 2> /dev/null && fail "the stopped build succeeded: $(cat first)"
  grep -q '^stopped a' first || fail "expected a to be stopped: $(cat first log)"

  touch go
  build 0
  grep -qx 'ran     a: its last run was interrupted' account || fail "$(cat account)"
  [ "$(cat g)" = whole ]
done
