# Helpers that the scripts in this folder share. With no #! line, it isn't run as a test itself.
set -eu
top=$PWD

# A build is killed after this many seconds. A script whose builds are meant to be long raises it.
time_limit=30

fail() {
  echo "$PWD: $*"
  exit 1
}

# Moves to a new folder, whose build file is standard input.
project() {
  mkdir "$top/$1"
  cd "$top/$1"
  cat > build.json
}

# Builds with the other arguments, and expects the exit code $1. Standard output goes to the file
# `account`, and standard error to `log`.
build() {
  expected_code=$1
  shift
  exit_code=0
  timeout -s KILL "$time_limit" "$PROGRAM" "$@" > account 2> log || exit_code=$?
  [ "$exit_code" = "$expected_code" ] ||
    fail "expected exit code $expected_code, but got $exit_code: $(tail account log)"
}

expect_totals() {
  [ "$(tail -1 account)" = "$1" ] || fail "expected '$1', but got: $(tail account log)"
}

expect_text() {
  grep -qF -- "$2" "$1" || fail "expected '$2' in $1, but got: $(tail "$1")"
}

expect_gone() {
  if kill -0 "$1" 2> /dev/null; then fail "process $1 outlived its build"; fi
}

# Waits until the command succeeds.
await() {
  tries=0
  until "$@"; do
    tries=$((tries + 1))
    [ "$tries" -lt 3000 ] || fail "gave up waiting until: $*"
    sleep 0.01
  done
}
