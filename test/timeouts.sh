#!/bin/sh
# Tries time limits on real commands, through the built program, $PROGRAM.
set -eu

# Builds from standard input, and checks the totals and that it took less than so many seconds.
build() {
  seconds=$1 totals=$2
  shift 2
  cat > build.json
  timeout -s KILL "$seconds" "$PROGRAM" "$@" 2>&1 > out | grep -v '| y$' > err || true
  [ "$(tail -1 out)" = "$totals" ] || { echo "expected '$totals', but got: $(tail out err)"; exit 1; }
}

expect_text() {
  grep -qF -- "$2" "$1" || { echo "expected '$2' in $1, but got: $(tail "$1")"; exit 1; }
}

# Its first argument is the file that shows that it had time to tidy up.
cat > tidy <<'END'
trap 'sleep 0.2; echo tidied > "$1"; exit 0' TERM
sleep 60 & wait
END

build 30 '6 steps, 1 ran, 5 failed' -j 6 <<'END'
{"steps": [
  {"name": "polite", "timeout": 2, "command": "trap 'printf bye; exit 0' TERM; sleep 60 & wait"},
  {"name": "family", "timeout": 2, "command": "sh tidy child & setsid sh tidy stray & wait"},
  {"name": "orphan", "timeout": 2, "command": "(trap '' TERM; exec sleep 60) & echo $! > pid; wait"},
  {"name": "flood", "timeout": 1, "command": "trap '' TERM; yes"},
  {"name": "mute", "timeout": 1, "command": "exec sleep 60 >&- 2>&-"},
  {"name": "free", "command": "sleep 3"}
]}
END
for name in polite family orphan; do expect_text out "failed  $name: timed out after 2 s"; done
for name in flood mute; do expect_text out "failed  $name: timed out after 1 s"; done
expect_text err 'polite | bye'
expect_text child tidied
expect_text stray tidied
if kill -0 "$(cat pid)" 2> /dev/null; then echo "a process outlived its limit"; exit 1; fi

# Nothing will ever write to these reports, or stop doing so.
build 30 '2 steps, 2 failed' -j 2 <<'END'
{"steps": [
  {"name": "pipe", "timeout": 1, "command": "r=$REBUILD_DEPFILE; rm \"$r\"; mkfifo \"$r\"; echo > \"$r\""},
  {"name": "endless", "command": "ln -sf /dev/zero \"$REBUILD_READS\""}
]}
END
expect_text out 'failed  pipe: timed out after 1 s'
expect_text out "failed  endless: its report can't be read"

# The command ends in time, but the builder is suspended until after the limit.
cat > build.json <<'END'
{"steps": [{"name": "quick", "timeout": 2, "command": "echo > began; read line < go; seq 1000"}]}
END
mkfifo began go
"$PROGRAM" > out 2> err &
builder=$!
read -r _ < began
kill -s STOP $builder
echo > go
sleep 3
kill -s CONT $builder
wait $builder || true
expect_text out 'ran     quick'

# The builder is hashing until `hang` gets SIGTERM. Meanwhile `chatty` prints more than a pipe holds.
truncate -s 500G huge
build 30 '4 steps, 3 ran, 1 failed' -j 3 <<'END'
{"steps": [
  {"name": "hang", "timeout": 4, "command": "trap ': > huge' TERM; sleep 60 & wait"},
  {"name": "chatty", "timeout": 3, "command": "sleep 0.5; yes | head -n 100000"},
  {"name": "first", "command": "echo > f", "outputs": ["f"]},
  {"name": "check", "command": "true", "inputs": ["f", "huge"]}
]}
END
expect_text out 'failed  hang: timed out after 4 s'
