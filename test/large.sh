#!/bin/sh
# Runs a wide build, a long cycle and a large file through the built program, $PROGRAM.
set -eu

expect_totals() {
  expected_code=$1 expected=$2
  shift 2
  code=0
  "$PROGRAM" "$@" > account 2> log || code=$?
  if [ "$code" != "$expected_code" ] || [ "$(tail -1 account)" != "$expected" ]; then
    echo "expected '$expected', but got exit code $code: $(tail -n 3 account log)"
    exit 1
  fi
}

# The first step finds out by running that it reads all the others' outputs.
mkdir src
for n in $(seq 1000); do echo "$n" > "src/$n"; done
seq -f 'out/%g' 1000 > list
{
  echo '{"steps": [{"name": "link", "inputs": ["list"], "outputs": ["all"],'
  echo '"command": "cat list >> \"$REBUILD_READS\"; cat $(cat list) > all"}'
  seq 1000 |
    sed 's|.*|, {"name": "&", "command": "cp src/& out/&", "inputs": ["src/&"], "outputs": ["out/&"]}|'
  echo ']}'
} > build.json
expect_totals 0 '1,001 steps, 1,001 ran' -j 64
seq 1000 | cmp - all
expect_totals 0 '1,001 steps, 1,001 skipped'
echo 1001 >> src/1000
expect_totals 0 '1,001 steps, 2 ran, 999 skipped'
seq 1001 | cmp - all
expect_totals 0 '1,001 steps, 1,000 skipped, 1 not needed' -t out
expect_totals 0 '1,001 steps, 1,001 skipped' -t all

{
  echo '{"steps": [{"name": "c0", "command": "true", "inputs": ["c100000"], "outputs": ["c0"]}'
  for n in $(seq 100000); do
    echo ", {\"name\": \"c$n\", \"command\": \"true\", \"inputs\": [\"c$((n - 1))\"], \"outputs\": [\"c$n\"]}"
  done
  echo ']}'
} > cycle.json
expect_totals 1 '100,001 steps, 100,001 blocked' cycle.json
expect_totals 1 '100,001 steps, 100,001 blocked' cycle.json -t c7

echo '{"steps": [{"name": "check", "command": "true", "inputs": ["huge"]}]}' > huge.json
truncate -s 300M huge
expect_totals 0 '1 step, 1 ran' huge.json
expect_totals 0 '1 step, 1 skipped' huge.json
printf x | dd of=huge bs=1M seek=299 conv=notrunc 2> /dev/null
expect_totals 0 '1 step, 1 ran' huge.json
