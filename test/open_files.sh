#!/bin/bash
# Runs the built program, $PROGRAM, with more jobs than its limit on open files allows.
. "$(dirname "$0")/common.sh"
time_limit=600

# Prints a build file with $1 steps, each of which has the fields $2 with & for its number.
steps() {
  echo '{"steps": ['
  seq "$1" | sed "s|.*|{\"name\": \"s&\", $2},|; \$s/,\$//"
  echo ']}'
}

many_sleepers() {
  project "sleepers$1" < <(steps 700 '"command": "sleep 1"')
  (ulimit -n 256; build 0 -j "$1")
  expect_totals '700 steps, 700 ran'
}

many_sleepers 64 &
other=$!
(many_sleepers 128)
wait $other

# Builds afresh at -j $1 under the limit $2, with $3 of those files already open. Each step of the
# first half reads a source and reports a link, and each of the second reads one of their outputs.
account_of() {
  rm -rf .rebuild out
  (
    for ((fd = 3; fd < 3 + $3; fd++)); do eval "exec $fd< source"; done
    ulimit -n "$2"
    exec "$PROGRAM" -j $1 2> log
  ) || echo "exit code $?"
}

mkdir mixed
cd mixed
echo text > source
ln -s source alias
{
  echo '{"steps": [{"name": "bad", "command": "exit 1"}'
  for n in $(seq 8); do
    cat <<END
, {"name": "a$n", "inputs": ["source"], "outputs": ["out/$n/a"],
   "command": "echo alias > \"\$REBUILD_READS\"; cat alias > out/$n/a"}
, {"name": "b$n", "inputs": ["out/$n/a"], "outputs": ["out/$n/b"], "command": "cp out/$n/a out/$n/b"}
END
  done
  echo ']}'
} > build.json

# The limits begin below the least that one command needs, and leave every remainder after a few.
for inherited in 0 100; do
  for spare in $(seq 14 45) 64 100; do
    limit=$((inherited + spare))
    serial=$(account_of 1 $limit $inherited)
    [[ $serial == *'17 steps, 16 ran, 1 failed'* ]] || { [ "$spare" -lt 32 ] && continue; } ||
      fail "-j 1 failed under $limit: $serial"
    for jobs in 3 1000 '1000 --timeout 600'; do
      parallel=$(account_of $jobs $limit $inherited)
      [ "$parallel" = "$serial" ] ||
        fail "-j $jobs differs under $limit, with $inherited open: $(tail -n 2 <<< "$parallel")"
    done
  done
done

# Fewer at a time is still many. Each of these steps waits until all have begun.
project together < <(steps 50 '"command": "touch begun.&; for _ in $(seq 300); do set -- begun.*; [ $# -lt 50 ] \|\| exit 0; sleep 0.1; done; exit 1"')
(ulimit -n 256; build 0 -j 50)

# The limit falls to less than the builder already has open, once all the first commands have begun.
if command -v prlimit > /dev/null; then
  project lowered < <(steps 60 '"outputs": ["out/&"], "command": "for _ in $(seq 600); do [ -f go ] \&\& break; touch begun.&; sleep 0.05; done; echo > out/&"')
  "$PROGRAM" -j 30 > account 2> log &
  builder=$!
  await test -f begun.30
  sleep 0.5
  prlimit --pid $builder --nofile=40:
  touch go
  wait $builder || fail "$(tail -n 2 account log)"
fi
