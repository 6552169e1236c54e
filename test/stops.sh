#!/bin/sh
# Suspends the built program, $PROGRAM, so that a stop signal and a command's end reach it together.
. "$(dirname "$0")/common.sh"

is_suspended() { grep -q '^State:.T' "/proc/$1/status"; }
has_ended() { ! grep -qs '^State:.[^Z]' "/proc/$1/status"; }

# Until the file `go` is there, the command stops half way. It exits with 0 at SIGTERM.
cat > build.json <<'END'
{"steps": [{"name": "a", "outputs": ["g"], "command":
  "trap 'exit 0' TERM; echo half > g; [ -f go ] || { echo $$ $PPID > pids; for _ in $(seq 3000); do sleep 0.01; done; }; echo whole > g"}]}
END

for _ in $(seq 20); do
  rm -rf .rebuild go pids
  "$PROGRAM" > first 2> log &
  builder=$!
  await test -s pids
  read -r command watcher < pids
  kill -s STOP $builder
  await is_suspended $builder
  kill -s TERM $builder "$command"
  await has_ended "$watcher"
  kill -s CONT $builder
  wait $builder 2> /dev/null && fail "the stopped build succeeded: $(cat first)"
  grep -q '^stopped a' first || fail "expected a to be stopped: $(cat first log)"

  touch go
  build 0
  grep -qx 'ran     a: its last run was interrupted' account || fail "$(cat account)"
  [ "$(cat g)" = whole ]
done
