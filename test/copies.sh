#!/bin/sh
# Builds a project with $PROGRAM, and then again after it's been copied or moved.
set -eu
top=$PWD

build() { "$PROGRAM" > account 2> log || { echo "$PWD: $(cat account log)"; exit 1; }; }

# A compiler reports such names when it's given -I"$PWD".
mkdir original
cd original
cat > build.json <<'END'
{"steps": [{"name": "use", "outputs": ["result"],
  "command": "echo \"$PWD/h\" > \"$REBUILD_READS\"; cat \"$PWD/h\" > result"}]}
END
echo old > h
build
cp -Rp "$top/original" "$top/copy"
cd "$top/copy"
echo new > h
build
[ "$(cat result)" = new ] || { echo "the copy's result is stale: $(cat account)"; exit 1; }
