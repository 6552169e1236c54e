#!/bin/sh
# Tries the built program, $PROGRAM, with real commands, files and links.
. "$(dirname "$0")/common.sh"

# A file that's yet to be made is reported after a cd, and through a link to its folder.
project hidden <<'END'
{"steps": [
  {"name": "use", "outputs": ["result"],
   "command": "(cd / && echo include/h >> \"$REBUILD_READS\"); cat include/h > result"},
  {"name": "gen", "command": "head -1 source > made/h", "inputs": ["source"], "outputs": ["made/h"]}
]}
END
ln -s made include
printf 'one\nnote\n' > source
build 0 -j 1
expect_text account 'again because it read include/h before gen had made it'
expect_text log 'use | cat:'
printf 'one\nedit\n' > source
build 0
expect_text account 'skipped use: include/h was made again, but came out unchanged'
cp -p source times
printf 'two\nedit\n' > source
touch -r times source
build 0
expect_text result two
touch source made/h result
build 0
expect_text account '2 steps, 2 skipped'
build 2 -j 0

# These commands touch their inputs' metadata, or make links, and that isn't a change.
project links <<'END'
{"steps": [
  {"name": "hard", "command": "chmod +x source; ln source hard", "inputs": ["source"], "outputs": ["hard"]},
  {"name": "soft", "command": "ln -s hard soft", "inputs": ["hard"], "outputs": ["soft"]},
  {"name": "use", "command": "cat soft >> result", "inputs": ["soft"], "outputs": ["result"]}
]}
END
for word in one two; do
  echo $word > source
  build 0
  [ "$(grep -c running log)" = 3 ]
  [ "$(cat result)" = $word ]
done

project failures <<'END'
{"steps": [
  {"name": "killed", "command": "echo half > b; kill -9 $$", "outputs": ["b"]},
  {"name": "folder", "command": "true", "outputs": ["keep"]},
  {"name": "pipe", "command": "true", "inputs": ["pipe"]}
]}
END
mkdir keep
touch keep/file
mkfifo pipe
build 1
expect_text account 'failed  killed: killed by signal 9'
expect_text account "failed  folder: it couldn't be run"
expect_text account "blocked pipe: input pipe can't be read"
[ -f keep/file ]
