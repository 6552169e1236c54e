#!/bin/bash
# Runs the built program, $PROGRAM, with more jobs than its limit on open files allows.
set -eu

# Prints a build file with $1 steps, each of which has the fields $2 with & for its number.
steps() {
  echo '{"steps": ['
  seq "$1" | sed "s|.*|{\"name\": \"s&\", $2},|; \$s/,\$//"
  echo ']}'
}

many_sleepers() {
  mkdir "sleepers$1"
  cd "sleepers$1"
  steps 700 '"command": "sleep 1"' > build.json
  (ulimit -n 256; exec "$PROGRAM" -j "$1" > account 2> log) || { tail -n 2 account log; exit 1; }
  [ "$(tail -1 account)" = '700 steps, 700 ran' ]
}

many_sleepers 64 &
other=$!
(many_sleepers 128)
wait $other
