# Reviews

## 2027-01-07, after time limits (aaed219)
I read all the code, and ran the built program with real commands.

These held:
- **Time limits:** wrong values in the file and the option. Commands that ignore SIGTERM, stop themselves, leave
  the group, tidy up with their output redirected, or flood (32 at once). Ending just inside the limit, also
  while the builder is suspended. Signals during the grace and during hashing. 600 steps at `-j 200`.
- **The rest:** a build nested in a step that times out, limits of 16 to 256 open files, a journal that's cut
  short, 14 odd header names through gcc, a folder name that isn't UTF-8, 5,000 steps, and 200,000 inputs.

### Bugs, worst first
**1. The builder empties a source file that a report was linked to.** Start with `echo h > deps.txt; echo 1 > h`.
```json
{"steps": [{"name": "a", "inputs": ["deps.txt"], "outputs": ["o"],
  "command": "ln -sf \"$PWD/deps.txt\" \"$REBUILD_READS\"; sleep 1; cat $(cat deps.txt) > o"}]}
```
Build, which works. Then `echo 2 > h`, build and press Ctrl-C during the sleep, and build again.
- Right: o holds 2 and deps.txt is untouched, since it's a source that no command writes.
- Seen: deps.txt is now 0 bytes, and so is o. The build says `ran a` and exits with 0, and the next skips it.

**2. A step that read a stale file doesn't run again if its depfile can't be read,** though it named the file in
`$REBUILD_READS`. gcc removes its `-o` file when it fails. With `#include "g.h"` in m.c, run `rebuild -t c`:
```json
{"steps": [
  {"name": "c", "inputs": ["m.c"], "outputs": ["m.o"],
   "command": "echo g.h > \"$REBUILD_READS\"; cc -M m.c -o \"$REBUILD_DEPFILE\" && cc -c m.c"},
  {"name": "g", "outputs": ["g.h"], "command": "echo > g.h"}]}
```
- Right: g runs, c runs again, and the exit code is 0, by SPEC.md's last rule and README.md's "Report a file
  even if it's missing and the command then fails". That's what happens with `>` in place of `-o`.
- Seen: `failed  c: exit code 1` and `2 steps, 1 failed, 1 not needed`, in every build, with no word of the
  report. With `-j 1` and no target, g runs but c still fails. An old g.h that makes c fail does the same,
  and so does a depfile that's cut off before its colon.

**3. A command that has a limit can keep the build from ending, by leaving a named pipe as its report.**
```json
{"steps": [{"name": "a", "timeout": 1,
  "command": "rm \"$REBUILD_DEPFILE\"; mkfifo \"$REBUILD_DEPFILE\"; cc -M m.c > \"$REBUILD_DEPFILE\""}]}
```
- Right: `failed  a: timed out after 1 s` and exit code 1, by rule 9 of NOTES.md.
- Seen: no account after 30 s, when I sent SIGTERM. The next build, with the command changed to `true`, exited
  with 3 over .rebuild/reports/0.d. A pipe at `$REBUILD_READS` hangs it too. With a link to /dev/zero for a
  depfile, the builder was killed after 8 s with no account, it seems for want of memory, so try that with care.

**4. gcc's depfile is refused for C++ that imports a module.** u.cc has `import m;`, m.cc is compiled first, and
the command is `g++ -std=c++20 -fmodules-ts -MD -MF "$REBUILD_DEPFILE" -c u.cc`. g++ 12 exits with 0, and ends
its rules with the line `CXX_IMPORTS += m.c++m`.
- Right: the step succeeds, since README.md takes "Makefile rules, as compilers write them".
- Seen: `failed  u: its report can't be read: the depfile has a line that isn't a rule`.

**5. A step that isn't needed runs, and fails the build, through a link that's about to lead elsewhere.** Start
with `echo 1 > x; ln -s x p`, and build with just L. Then add the others, and run `rebuild -j 1 -t L`.
```json
{"steps": [{"name": "L", "outputs": ["l"], "command": "ln -s p l"},
  {"name": "P", "outputs": ["p"], "command": "ln -s y p"},
  {"name": "X", "outputs": ["x"], "command": "false"},
  {"name": "Y", "outputs": ["y"], "command": "echo 2 > y"}]}
```
- Right: X isn't needed, and the exit code is 0. NOTES.md says that a link that a step has yet to make "only
  brings in that step".
- Seen: `failed  X: exit code 1` and exit code 1, though l leads to y. The same build again exits with 0.

### For the owner to decide
I saw each of these. README.md or NOTES.md allows them, but they could hurt.
- **A hung step can take twice its limit in every build.** With a limit of 2 s,
  `echo local.cfg > "$REBUILD_READS"; echo x > log; sleep 30` runs twice each time. Nothing was stale: local.cfg
  never exists, but log was made in its folder. This bears on the open question in NOTES.md.
- **The account can leave out a timeout.** A step that appends to its own input and hangs runs four times, and
  says only `its files kept changing`. One that reports a file whose maker then fails says only `blocked`.
- **What a timed-out run wrote is still hashed,** and again before its next run. `truncate -s 40G disk.img;
  sleep 60` with a limit of 1 s took 45 s to fail, and 92 s in the next build. `yes > log` took 6 s for a 2 s limit.
- **No limit is enforced while standard error isn't read.** Beside a step that prints a lot, a hung step lasted
  until I read the pipe, and a 3 s command with a 1 s limit counted as a success.
- **A wrong output stays, with exit code 0,** after each of the three edits during a run that README.md lists
  under Limits. An old file is also used with exit code 0 if an output's folder is linked during the build, or
  if the file is neither declared nor reported.
- **A failed step's half-written output becomes a source** once the step is taken out, after `echo half > g;
  exit 1`. Only interrupted runs leave leftovers.
- **A step that rewrites its input with the same bytes never succeeds,** as a package manager may do to its
  lock file. It runs four times, and fails with `its files kept changing`.

## 2027-01-07, a second look (977fd21)
The code is as it was above, so those five bugs stand. I looked elsewhere, with the built program and real commands.

These held:
- 6,000 random builds, with and without targets, whose reported inputs reverse, fail and form cycles. Each matched a
  model that builds from scratch, and a successful one reran no step that was asked for when it was repeated.
- A chain and a cycle of 10,000 steps. File times from 1901 to 2440. Reported names that aren't UTF-8 or hold a NUL.
  Pipes, looping links and folders as a step's files. Odd options and JSON, and a build file from a pipe.
- Closed or full standard streams, SIGKILL and SIGQUIT to the builder, orphans in overlapping steps, and a step that
  runs the builder in a subfolder or in its own folder.

### Bugs, worst first
The first three leave a wrong output with exit code 0, against rule 4 of NOTES.md. README.md's Limits has none of them.

**6. A reported file is ignored after it's dropped from its step's outputs.** Start with `echo 1 > cfg.def`.
```json
{"steps": [{"name": "a", "outputs": ["o", "cfg"],
  "command": "[ -e cfg ] || cp cfg.def cfg; echo cfg > \"$REBUILD_READS\"; cp cfg o"}]}
```
Build. Take "cfg" out of the outputs, as you would to keep your own edits to it, and build. Then `echo 2 > cfg`, and build.
- Right: a runs and o holds 2, since cfg is now a source that a reported. A build from scratch gives 2.
- Seen: `skipped a: nothing changed`, in that build and the next, and o holds 1. A config.h from `cc -MD` does the same.

**7. In a copy of a repository, a reported file beside the project's folder is only watched in the original.** Start
with `mkdir -p r/app r/lib; echo 1 > r/lib/x`, and this in r/app:
```json
{"steps": [{"name": "a", "outputs": ["o"],
  "command": "f=$(realpath ../lib/x); echo \"$f\" > \"$REBUILD_READS\"; cat \"$f\" > o"}]}
```
Build in r/app. Then `cp -a r r2; echo 2 > r2/lib/x`, and build in r2/app.
- Right: a runs and o holds 2, as from scratch. NOTES.md sees to this only for files inside the project's folder.
- Seen: `skipped a: nothing changed`, and o holds 1. Cargo's depfile names a dependency with `path = "../lib"` in just
  this way, and there the copy kept the old program.

**8. A `#` in a name in Cargo's depfile hides that file and all that follow it.** In a `cargo new m`, make src/C#.txt,
and let src/main.rs be `fn main() { print!("v1 {}", include_str!("C#.txt")); }`.
```json
{"steps": [{"name": "a", "inputs": ["Cargo.toml"], "outputs": ["app"],
  "command": "cargo build && cp target/debug/m app && cp target/debug/m.d \"$REBUILD_DEPFILE\""}]}
```
Build, change v1 to v2 in main.rs, and build. Cargo 1.95 writes `…/m: …/src/C#.txt …/src/main.rs`.
- Right: a runs. `make` would take that `#` for a comment, but README.md takes rules "as compilers write them".
- Seen: `skipped a: nothing changed`, and app prints v1. With the name C.txt it's rebuilt. rustc's own depfile, from
  `--emit=dep-info`, fails the step instead, with `the depfile has a line that isn't a rule`.

**9. When a dependency turns around, the stale steps run one at a time, and the builder takes minutes.** Here g.h was
read by every object, and is then made from them. This is gen.py:
```python
import json, sys
objs = [f"o/{i}" for i in range(int(sys.argv[1]))]
g = {"name": "g", "inputs": objs if sys.argv[2] == "after" else [], "outputs": ["g.h"], "command": "echo > g.h"}
print(json.dumps({"steps": [g] + [{"name": o, "inputs": ["list"], "outputs": [o],
  "command": f'cp list "$REBUILD_READS"; cat $(cat list) > {o}'} for o in objs]}))
```
```sh
echo g.h > list; python3 gen.py 2000 before > build.json; rebuild -j 4
echo > h; echo h > list; python3 gen.py 2000 after > build.json; rebuild -j 4
```
- Right: the second build takes about 6 s, as it does once .rebuild/ is removed. SPEC.md runs stale steps "a few at a time".
- Seen: 84 s. With 5,000 objects I stopped it after 280 s with 1,430 steps to go, against 15 s from scratch. Eight
  objects that each sleep for 1 s took 8.2 s at `-j 8`, against 1.1 s.

### For the owner to decide
I saw each of these too. The documents allow them or are silent, but they could hurt.
- **A helper that ends just after its command fails the step.** Python's `multiprocessing` pool with the "spawn" method,
  and `bash -c 'exec > >(tee log); echo hi'`, each failed 10 times in 10 with `it left processes running`.
- **A depfile that's written after a `cd` watches the wrong names, with no warning.** After `cd s && cc -MD -MF
  "$REBUILD_DEPFILE" -c m.c`, an edit to s/h.h gives `nothing changed`.
- **README.md's `-M -MG` doesn't find a header that's made in an `-I` folder,** since gcc reports g.h for gen/g.h. With
  `-t` its maker isn't needed and the step fails. With `-j 1` and no target, only the second build works.
- **A change of permissions doesn't spread.** Add `chmod +x s` to the step that makes s, and the step that copies s is
  skipped, so the copy can't be run.
- **A half-written leftover is used, with exit code 0,** after a plain `cp -r` of the project once it has been noted. So it
  is if its lines in the journal are damaged, where NOTES.md only says that a step may run again.
- **Two build files in one folder share their steps' records.** If each has a step cc, with its own output, every
  switch between them reruns it, saying `its command changed`.
- **A step that removes .rebuild/ stops the build with exit code 3,** so a step that cleans the folder has to spare it.
- **A command of 140 KB can't be run,** as a link of 10,000 objects might be. It fails with `/bin/sh: it's too large`.
- **Lowering the builder's limit on open files mid-build fails steps instead of slowing them.** At 24 files, with 16
  commands running, the other 24 failed with `the path or the operation is invalid`. The next build ran them.
