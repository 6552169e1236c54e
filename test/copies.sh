#!/bin/sh
# Builds a project with $PROGRAM, and then again after it's been copied or moved.
. "$(dirname "$0")/common.sh"

# Builds $top/original/app, from the folder $2. Its step reads and reports $1, which the shell
# expands. The step makes the link `own` and the file `usual`, and the user made the other links.
build_original() {
  cd "$top"
  rm -rf original other
  mkdir -p original/app
  ln -s app original/shortcut
  cd "original/$2"
  for file in g h ../h; do echo old > $file; done
  ln -s h alias
  ln -s usual config
  cat > build.json <<END
{"steps": [{"name": "use", "outputs": ["result", "own", "usual"], "command":
  "ln -s g own; echo usual > usual; echo \"$1\" > \"\$REBUILD_READS\"; cat \"$1\" > result"}]}
END
  build 0
}

# Whichever file is edited, a copy's result is what its command would read now.
check_copy() {
  for edited in other/app/g other/app/h other/app/config other/h original/app/h; do
    build_original "$1" "$2"
    cp -RPp "$top/original" "$top/other"
    rm "$top/$edited"
    echo new > "$top/$edited"
    cd "$top/other/$2"
    build 0
    eval "cmp result \"$1\"" || fail "$1 is stale after $edited: $(cat account)"
  done
}

for name in h alias own config ../h '$PWD/h' '$PWD//./h' '$PWD/alias' '$PWD/own' '$PWD/config' \
  '$PWD/../h' "$top/original/app/h"; do
  check_copy "$name" app
done

check_copy '$PWD/h' shortcut

# A step whose names are all relative has nothing to redo after a move.
for name in h alias own config ../h; do
  build_original $name app
  mv "$top/original" "$top/other"
  cd "$top/other/app"
  build 0
  grep -q '^skipped use' account || fail "$name was redone: $(cat account)"
done
