#!/bin/sh
# Tries commands whose helpers outlive them, through the built program, $PROGRAM.
set -eu

# Builds, and checks the totals. No build here should come near 30 s.
build() {
  totals=$1
  shift
  timeout -s KILL 30 "$PROGRAM" "$@" > out 2> err || true
  [ "$(tail -1 out)" = "$totals" ] || { echo "$PWD: expected '$totals', but got: $(tail out err)"; exit 1; }
}

expect_text() {
  grep -qF -- "$2" "$1" || { echo "$PWD: expected '$2' in $1, but got: $(tail "$1")"; exit 1; }
}

# Moves to a new folder, whose build file is standard input.
top=$PWD
project() {
  mkdir "$top/$1"
  cd "$top/$1"
  cat > build.json
}

project tees <<'END'
{"steps": [
  {"name": "a", "command": "bash -c 'exec > >(tee a); echo hi'", "outputs": ["a"]},
  {"name": "b", "command": "bash -c 'echo hi | tee >(sort > b)'", "outputs": ["b"]}
]}
END
for _ in $(seq 10); do
  rm -f a b
  build '2 steps, 2 ran'
  expect_text a hi
  expect_text b hi
done

project ends <<'END'
{"steps": [
  {"name": "late", "command": "echo half > g; (sleep 0.5; echo whole > g; exit 1) &", "outputs": ["g"]},
  {"name": "use", "command": "grep -q whole g", "inputs": ["g"]},
  {"name": "server", "command": "sleep 30 &"},
  {"name": "limited", "command": "sleep 30 &", "timeout": 1}
]}
END
build '4 steps, 2 ran, 2 failed' -j 4
expect_text out 'failed  server: it left processes running, which were killed'
expect_text out 'failed  limited: timed out after 1 s'
build '4 steps, 2 skipped, 2 not needed' -t use
expect_text g whole
