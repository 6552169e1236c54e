#!/bin/sh
# Asks the built program, $PROGRAM, for targets beside files that would take minutes to hash.
set -eu

expect_totals() {
  expected=$1
  shift
  code=0
  timeout 30 "$PROGRAM" "$@" > account 2> log || code=$?
  [ "$code: $(tail -1 account)" = "$expected" ] ||
    { echo "expected '$expected', but got $code: $(cat account log)"; exit 1; }
}

cat > build.json <<'END'
{"steps": [
  {"name": "small", "command": "true"},
  {"name": "big", "command": "echo > made", "inputs": ["source"], "outputs": ["made"]},
  {"name": "killed", "command": "echo half > left; kill -9 $$", "outputs": ["left"]}
]}
END
echo > source
expect_totals '1: 3 steps, 2 ran, 1 failed'

# This notes the leftover, which a later build would compare with the note.
echo '{"steps": []}' > empty.json
expect_totals '0: 0 steps' empty.json

truncate -s 200G source made left
expect_totals '0: 3 steps, 1 skipped, 2 not needed' -t small
rm source made left
