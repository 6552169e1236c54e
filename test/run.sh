#!/bin/sh
# Tries the built program, $PROGRAM, with real commands, files and signals.
. "$(dirname "$0")/common.sh"

# A file that's yet to be made is reported after a cd, and through a link to its folder.
project hidden <<'END'
{"steps": [
  {"name": "use", "outputs": ["result"],
   "command": "(cd / && echo include/h >> \"$REBUILD_READS\"); cat include/h > result"},
  {"name": "gen", "command": "head -1 source > made/h", "inputs": ["source"], "outputs": ["made/h"]}
]}
END
ln -s made include
printf 'one\nnote\n' > source
build 0 -j 1
expect_text account 'again because it read include/h before gen had made it'
expect_text log 'use | cat:'
printf 'one\nedit\n' > source
build 0
expect_text account 'skipped use: include/h was made again, but came out unchanged'
cp -p source times
printf 'two\nedit\n' > source
touch -r times source
build 0
expect_text result two
touch source made/h result
build 0
expect_text account '2 steps, 2 skipped'
build 2 -j 0

# These commands touch their inputs' metadata, or make links, and that isn't a change.
project links <<'END'
{"steps": [
  {"name": "hard", "command": "chmod +x source; ln source hard", "inputs": ["source"], "outputs": ["hard"]},
  {"name": "soft", "command": "ln -s hard soft", "inputs": ["hard"], "outputs": ["soft"]},
  {"name": "use", "command": "cat soft >> result", "inputs": ["soft"], "outputs": ["result"]}
]}
END
for word in one two; do
  echo $word > source
  build 0
  [ "$(grep -c running log)" = 3 ]
  [ "$(cat result)" = $word ]
done

project failures <<'END'
{"steps": [
  {"name": "background", "command": "echo half > a; (sleep 20; echo rest >> a) &", "outputs": ["a"]},
  {"name": "quiet", "command": "echo half > q; (sleep 20; echo rest) >> q 2>&1 &", "outputs": ["q"]},
  {"name": "killed", "command": "echo half > b; kill -9 $$", "outputs": ["b"]},
  {"name": "folder", "command": "true", "outputs": ["keep"]},
  {"name": "pipe", "command": "true", "inputs": ["pipe"]}
]}
END
mkdir keep
touch keep/file
mkfifo pipe
build 1
expect_text account 'failed  background: it left processes running'
expect_text account 'failed  quiet: it left processes running'
expect_text account 'failed  killed: killed by signal 9'
expect_text account "failed  folder: it couldn't be run"
expect_text account "blocked pipe: input pipe can't be read"
[ -f keep/file ]

# A program is killed after it has written the bytes of the last success, and its shell lives on.
project victim <<'END'
{"steps": [
  {"name": "a", "command": "echo a > a; [ ! -f die ] || sh -c 'kill -9 $$'; exit $?", "outputs": ["a"]}
]}
END
build 0
mv a die
build 1
rm die
build 0
expect_text account 'a: its last run was interrupted'

# A killed step is taken out. Its output stays distrusted in a copy, and until it's touched or edited.
project abandoned <<'END'
{"steps": [{"name": "a", "command": "echo half > g; kill -9 $$", "outputs": ["g"]}]}
END
build 1
echo '{"steps": [{"name": "b", "command": "cat g > o", "inputs": ["g"], "outputs": ["o"]}]}' > build.json
touch g
build 1
chmod +x g
cp -RPp "$top/abandoned" "$top/abandoned_copy"
for folder in abandoned abandoned_copy; do
  cd "$top/$folder"
  build 1
  expect_text account 'blocked b: it needs g from a, which was interrupted and no longer makes it'
done
echo mine > g
touch -r ../abandoned/g g
build 0
expect_text o mine
cd "$top/abandoned"
touch g
build 0
expect_text o half

# A command leaves the bytes of its last success, and fails while one of its processes is at work.
project deserter <<'END'
{"steps": [
  {"name": "a", "command": "echo a > a; [ ! -f die ] || { sleep 20 & exit 1; }", "outputs": ["a"]}
]}
END
build 0
mv a die
build 1
expect_text account 'failed  a: exit code 1'
rm die
build 0
expect_text account 'a: its last run was interrupted'

# Each command holds the lock, so that a killed build's commands keep the next build out.
project lock <<'END'
{"steps": [{"name": "a", "command": "[ /dev/fd/10 -ef .rebuild/lock ]"}]}
END
build 0

# The command exits with 0 when it's told to stop, and has a child of its own.
for signal in TERM KILL; do
  project $signal <<'END'
{"steps": [
  {"name": "slow", "outputs": ["a"],
   "command": "trap 'sleep 0.1; echo > tidied; exit 0' TERM; echo half >> a; [ -f pid ] || { sleep 30 & echo $! > pid; wait; }; echo rest >> a"}
]}
END
  "$PROGRAM" > first 2>&1 &
  builder=$!
  await test -s pid
  build 2
  expect_text log 'another build is running'
  kill -s $signal $builder
  wait $builder 2> /dev/null && exit 1
  [ $signal = KILL ] || expect_text first 'stopped slow'
  [ $signal = KILL ] || [ -f tidied ] || fail "the command had no time to clean up"
  build 0
  expect_text account 'slow: its last run was interrupted'
  printf 'half\nrest\n' | cmp - a
  expect_gone "$(cat pid)"
done
