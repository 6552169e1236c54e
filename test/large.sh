#!/bin/sh
# Runs a wide build, a long cycle and a large file through the built program, $PROGRAM.
. "$(dirname "$0")/common.sh"
time_limit=600

# The first step finds out by running that it reads all the others' outputs.
mkdir src
for n in $(seq 1000); do echo "$n" > "src/$n"; done
seq -f 'out/%g' 1000 > list
{
  echo '{"steps": [{"name": "link", "inputs": ["list"], "outputs": ["all"],'
  echo '"command": "cat list >> \"$REBUILD_READS\"; cat $(cat list) > all"}'
  seq 1000 |
    sed 's|.*|, {"name": "&", "command": "cp src/& out/&", "inputs": ["src/&"], "outputs": ["out/&"]}|'
  echo ']}'
} > build.json
build 0 -j 64
expect_totals '1,001 steps, 1,001 ran'
seq 1000 | cmp - all
build 0
expect_totals '1,001 steps, 1,001 skipped'
echo 1001 >> src/1000
build 0
expect_totals '1,001 steps, 2 ran, 999 skipped'
seq 1001 | cmp - all
build 0 -t out
expect_totals '1,001 steps, 1,000 skipped, 1 not needed'
build 0 -t all
expect_totals '1,001 steps, 1,001 skipped'

{
  echo '{"steps": [{"name": "c0", "command": "true", "inputs": ["c100000"], "outputs": ["c0"]}'
  for n in $(seq 100000); do
    echo ", {\"name\": \"c$n\", \"command\": \"true\", \"inputs\": [\"c$((n - 1))\"], \"outputs\": [\"c$n\"]}"
  done
  echo ']}'
} > cycle.json
build 1 cycle.json
expect_totals '100,001 steps, 100,001 blocked'
build 1 cycle.json -t c7
expect_totals '100,001 steps, 100,001 blocked'

echo '{"steps": [{"name": "check", "command": "true", "inputs": ["huge"]}]}' > huge.json
truncate -s 300M huge
build 0 huge.json
expect_totals '1 step, 1 ran'
build 0 huge.json
expect_totals '1 step, 1 skipped'
printf x | dd of=huge bs=1M seek=299 conv=notrunc 2> /dev/null
build 0 huge.json
expect_totals '1 step, 1 ran'
