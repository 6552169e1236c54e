#!/bin/sh
# Asks the built program, $PROGRAM, for targets beside files that would take minutes to hash.
. "$(dirname "$0")/common.sh"

cat > build.json <<'END'
{"steps": [
  {"name": "small", "command": "true"},
  {"name": "big", "command": "echo > made", "inputs": ["source"], "outputs": ["made"]},
  {"name": "killed", "command": "echo half > left; kill -9 $$", "outputs": ["left"]}
]}
END
echo > source
build 1
expect_totals '3 steps, 2 ran, 1 failed'

# This notes the leftover, which a later build would compare with the note.
echo '{"steps": []}' > empty.json
build 0 empty.json
expect_totals '0 steps'

truncate -s 200G source made left
build 0 -t small
expect_totals '3 steps, 1 skipped, 2 not needed'
rm source made left
