#!/bin/sh
# Kills real commands, and tries the built program, $PROGRAM, on what they leave.
. "$(dirname "$0")/common.sh"

# A program is killed after it has written the bytes of the last success, and its shell lives on.
project victim <<'END'
{"steps": [
  {"name": "a", "command": "echo a > a; [ ! -f die ] || sh -c 'kill -9 $$'; exit $?", "outputs": ["a"]}
]}
END
build 0
mv a die
build 1
rm die
build 0
expect_text account 'a: its last run was interrupted'

# A killed step is taken out. Its output stays a leftover in a copy, and until it's touched or edited.
project taken_out <<'END'
{"steps": [{"name": "a", "command": "echo half > g; kill -9 $$", "outputs": ["g"]}]}
END
build 1
echo '{"steps": [{"name": "b", "command": "cat g > o", "inputs": ["g"], "outputs": ["o"]}]}' > build.json
touch g
build 1
chmod +x g
cp -RPp "$top/taken_out" "$top/taken_out_copy"
for folder in taken_out taken_out_copy; do
  cd "$top/$folder"
  build 1
  expect_text account 'blocked b: it needs g from a, which was interrupted and no longer makes it'
done
echo mine > g
touch -r ../taken_out/g g
build 0
expect_text o mine
cd "$top/taken_out"
touch g
build 0
expect_text o half
