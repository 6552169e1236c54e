#!/bin/sh
# Tries time limits on real commands, through the built program, $PROGRAM.
. "$(dirname "$0")/common.sh"

# Its first argument is the file that shows that it had time to tidy up.
cat > tidy <<'END'
trap 'sleep 0.2; echo tidied > "$1"; exit 0' TERM
sleep 60 & wait
END

cat > build.json <<'END'
{"steps": [
  {"name": "polite", "timeout": 2, "command": "trap 'printf bye; exit 0' TERM; sleep 60 & wait"},
  {"name": "family", "timeout": 2, "command": "sh tidy child & setsid sh tidy stray & wait"},
  {"name": "orphan", "timeout": 2, "command": "(trap '' TERM; exec sleep 60) & echo $! > pid; wait"},
  {"name": "flood", "timeout": 1, "command": "trap '' TERM; yes"},
  {"name": "mute", "timeout": 1, "command": "exec sleep 60 >&- 2>&-"},
  {"name": "free", "command": "sleep 3"}
]}
END

# This isn't run by `build`, since the flood has to be kept off the disk.
timeout -s KILL "$time_limit" "$PROGRAM" -j 6 2>&1 > account | grep -v '| y$' > log || true
expect_totals '6 steps, 1 ran, 5 failed'
for name in polite family orphan; do expect_text account "failed  $name: timed out after 2 s"; done
for name in flood mute; do expect_text account "failed  $name: timed out after 1 s"; done
expect_text log 'polite | bye'
expect_text child tidied
expect_text stray tidied
expect_gone "$(cat pid)"

# Nothing will ever write to these reports, or stop doing so.
cat > build.json <<'END'
{"steps": [
  {"name": "pipe", "timeout": 1, "command": "r=$REBUILD_DEPFILE; rm \"$r\"; mkfifo \"$r\"; echo > \"$r\""},
  {"name": "endless", "command": "ln -sf /dev/zero \"$REBUILD_READS\""}
]}
END
build 1 -j 2
expect_totals '2 steps, 2 failed'
expect_text account 'failed  pipe: timed out after 1 s'
expect_text account "failed  endless: its report can't be read"

# The command ends in time, but the builder is suspended until after the limit.
cat > build.json <<'END'
{"steps": [{"name": "quick", "timeout": 2, "command": "echo > began; read line < go; seq 1000"}]}
END
mkfifo began go
"$PROGRAM" > account 2> log &
builder=$!
read -r _ < began
kill -s STOP $builder
echo > go
sleep 3
kill -s CONT $builder
wait $builder || true
expect_text account 'ran     quick'

# The builder is hashing until `hang` gets SIGTERM. Meanwhile `chatty` prints more than a pipe holds.
truncate -s 500G huge
cat > build.json <<'END'
{"steps": [
  {"name": "hang", "timeout": 4, "command": "trap ': > huge' TERM; sleep 60 & wait"},
  {"name": "chatty", "timeout": 3, "command": "sleep 0.5; yes | head -n 100000"},
  {"name": "first", "command": "echo > f", "outputs": ["f"]},
  {"name": "check", "command": "true", "inputs": ["f", "huge"]}
]}
END
build 1 -j 3
expect_totals '4 steps, 3 ran, 1 failed'
expect_text account 'failed  hang: timed out after 4 s'
