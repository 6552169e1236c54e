#!/bin/sh
# Tries commands whose helpers outlive them, through the built program, $PROGRAM.
. "$(dirname "$0")/common.sh"

project tees <<'END'
{"steps": [
  {"name": "a", "command": "bash -c 'exec > >(tee a); echo hi'", "outputs": ["a"]},
  {"name": "b", "command": "bash -c 'echo hi | tee >(sort > b)'", "outputs": ["b"]}
]}
END
for _ in $(seq 10); do
  rm -f a b
  build 0
  expect_totals '2 steps, 2 ran'
  expect_text a hi
  expect_text b hi
done

project ends <<'END'
{"steps": [
  {"name": "late", "command": "echo half > g; (sleep 0.5; echo whole > g; exit 1) &", "outputs": ["g"]},
  {"name": "use", "command": "grep -q whole g", "inputs": ["g"]},
  {"name": "server", "command": "sleep 30 &"},
  {"name": "limited", "command": "sleep 30 &", "timeout": 1}
]}
END
build 1 -j 4
expect_totals '4 steps, 2 ran, 2 failed'
expect_text account 'failed  server: it left processes running, which were killed'
expect_text account 'failed  limited: timed out after 1 s'
build 0 -t use
expect_totals '4 steps, 2 skipped, 2 not needed'
expect_text g whole

# These helpers would go on writing to their steps' outputs.
project writers <<'END'
{"steps": [
  {"name": "background", "command": "echo half > a; (sleep 20; echo rest >> a) &", "outputs": ["a"]},
  {"name": "quiet", "command": "echo half > q; (sleep 20; echo rest) >> q 2>&1 &", "outputs": ["q"]}
]}
END
build 1
expect_text account 'failed  background: it left processes running'
expect_text account 'failed  quiet: it left processes running'

# A command leaves the bytes of its last success, and fails while one of its processes is at work.
project deserter <<'END'
{"steps": [
  {"name": "a", "command": "echo a > a; [ ! -f die ] || { sleep 20 & exit 1; }", "outputs": ["a"]}
]}
END
build 0
mv a die
build 1
expect_text account 'failed  a: exit code 1'
rm die
build 0
expect_text account 'a: its last run was interrupted'

# Each way of leaving a helper, with each exit code. A quick one writes the output and the report.
project kinds < /dev/null
echo 1 > source
cat > quick <<'END'
sleep 0.5; echo source > "$REBUILD_READS"; cat source > "$1"; exit 9
END
cat > slow <<'END'
echo $$ > "$1"; trap '' TERM; exec sleep 60
END
for helper in quick slow; do
  for code in 0 3; do
    n=0
    for way in '@ &' '@ > /dev/null 2>&1 &' 'setsid @ &' 'setsid @ >&- 2>&- &' '( (@ &) & ) &'; do
      n=$((n + 1))
      name=$helper$code.$n
      line="${way%@*}sh $helper $name${way#*@} exit $code"
      echo "{\"name\": \"$name\", \"outputs\": [\"$name\"], \"command\": \"$line\"},"
    done
  done
done | sed '1s/^/{"steps": [/; $s/,$/]}/' > build.json
build 1 -j 20
expect_totals '20 steps, 5 ran, 15 failed'
mv account first
echo 2 > source
build 1 -j 20
expect_totals '20 steps, 5 ran, 15 failed'
for n in $(seq 5); do
  expect_text first "ran     quick0.$n: it had no earlier success"
  expect_text account "ran     quick0.$n: input source changed"
  expect_text "quick0.$n" 2
  expect_text account "quick3.$n: exit code 3 (it had to run because it had no earlier success)"
  expect_text account "slow0.$n: it left processes running, which were killed (it had to run because its last run was interrupted)"
  expect_text account "slow3.$n: exit code 3 (it had to run because its last run was interrupted)"
done
for pid in $(cat slow?.?); do expect_gone "$pid"; done

# A helper keeps its command's job. A command that leaves none costs no wait, or these would take 40 s.
{
  echo '{"steps": [{"name": "first", "command": "(sleep 0.5; echo > done) &"}'
  seq 20 | sed 's/.*/, {"name": "&", "command": "test -f done"}/'
  echo ']}'
} > serial.json
build 0 -j 1 serial.json
expect_totals '21 steps, 21 ran'

# The build is stopped when only a helper is left, which then tidies up and exits with 0.
project stopped <<'END'
{"steps": [{"name": "a", "outputs": ["g"], "command": "echo > g; [ -f tidied ] || sh helper $$ &"}]}
END
cat > helper <<'END'
trap 'echo > tidied; exit 0' TERM
while grep -qs '^State:.[^Z]' "/proc/$1/status"; do sleep 0.01; done
sleep 60 &
kill -s TERM "$(cat builder)"
wait
END
sh -c 'echo $$ > builder; exec "$PROGRAM"' > account 2> log &
wait $! 2> /dev/null && fail "the stopped build succeeded: $(cat account)"
expect_text account 'stopped a'
[ -f tidied ] || fail "the helper had no time to clean up"
build 0
expect_totals '1 step, 1 ran'
expect_text account 'a: its last run was interrupted'

# The builder is hashing until a helper has printed more than a pipe holds. No step has a time limit.
project busy <<'END'
{"steps": [
  {"name": "chatty", "command": "(sleep 0.5; printf '%0300000d' 0; : > huge) &"},
  {"name": "first", "command": "echo > f", "outputs": ["f"]},
  {"name": "check", "command": "true", "inputs": ["f", "huge"]}
]}
END
truncate -s 500G huge
build 0 -j 2
expect_totals '3 steps, 3 ran'
