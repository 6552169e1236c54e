# Notes

## Open questions about the spec
None.

## Rules that must always hold
1. A step whose command and inputs are byte for byte the same as at its last success, with its
   outputs intact, never reruns. That holds even if the step that makes an input has just run. An
   output that an interrupted run left isn't intact, whatever its bytes.
2. An interrupted step's output never counts as current, however I edit the build file or the build is
   stopped.
3. A step that read a stale file runs again.
4. After a build that succeeds, my targets' outputs are what a whole build from scratch would have made.
5. No more commands run at once than I allowed, and none starts before its declared inputs are made.
6. The build ends when its commands do, and its account gives a true reason for every needed step.
7. A build that succeeds with `-j 1` doesn't fail because the builder ran out of open files at a
   higher -j.
8. A step that isn't needed never runs, and leaving it out never makes its stale or half-written output
   count as current later.
9. A command that has a time limit can't keep the build from ending, even if it ignores SIGTERM or never
   stops printing.
10. A command that ends within its time limit is never said to have timed out.
11. Whatever a command does with its reports, and however a build ends, the builder changes no file of mine
    but the steps' outputs.
12. A run never counts as a success while something that it started is still running.

README.md gives the limits to these.

## Other rules
### Steps
- A step is known by its name, so a renamed one runs again. One that's taken out and put back doesn't.
- An output's name is relative and has no `..`, though its folder may be a link. It can't be the build
  file or on the way to it, be in .rebuild/, or belong to two steps. An unknown field in the build file
  is refused too, and so is a `"timeout"` with a point or an exponent, even `30.0`.
- Adding or dropping a declared input reruns the step, unless the step also reported that file. A file's
  permissions and times aren't part of its content, nor is a time limit part of the command.
- A step is blocked if a declared input is missing, even one that was made and then removed in this build,
  or if it's in a cycle, as when it declares its own output as an input.
- A step fails if it doesn't make an output, or reports something that can't be read, such as a folder or
  a device other than /dev/null. What it wrote stays, to look at, and the steps that don't need it carry on.
- A step whose files keep changing under it fails after four runs in one build, so it shouldn't report
  its own scratch files, unless they're declared as outputs. Runs that follow a read of a file that was
  yet to be made aren't counted.
- Needed steps get their first turns in the build file's order, however late they were brought in.

### Targets and links
- A target that ends in a slash names a step or a folder, and never a file. `.` is every step that has an
  output, and an empty target fits nothing. `"default": null` is the same as no default.
- A target's links are followed as they stand when the build starts. A folder isn't searched for links to
  outputs that are declared elsewhere.
- An output that's a link is judged by the file that it leads to, so it can't lead to a folder, to
  /dev/null or to nothing. If another step makes that file, it's an input, as if it had been reported. But until
  the link's step has settled, the link only brings in that step, since it may come to lead elsewhere.

### Reports
- A report is read when its run ends, so one that's stopped with the build brings in no maker. It's read
  through a link, but can't be read if it's a folder, a pipe or a device other than /dev/null. Whatever is
  left in place of a report, or of the folder of reports, is removed without following a link, so a file or
  a folder that's moved there is lost.
- A depfile with a line that isn't a rule can't be read, and none of its lines count. `a.o::a.c` names a.c, as it
  does for make. The colon that ends the targets ends a word, so in `a.o:#b` the `#` begins a comment.
- A step's report of its own output is ignored. A link that the name passes through on the way to that
  output is an input, and if the output is a link, so is all that it leads to. Once that output is dropped,
  it's compared with what the step's last success left.
- A project file that's reported by an absolute name is watched by its relative name too. So in a copy of
  the project, the step runs again if the file changes in either the copy or the original.
- A step that newly reports a file runs again if the file's maker ran at the same time, since nothing shows
  when it was read. It does too if the file is missing and its folder changed during the run, since it might
  have been removed after it was read.
- A missing reported file doesn't block its step, which runs again when the file appears. One that can't be
  made, through a failure or a cycle, only blocks a step that's otherwise unchanged. A changed step runs, to
  show whether it still reads that file.

### Leftovers
- An interrupted step with no outputs has no leftovers, so it's skipped if it's unchanged since its last success.
- A leftover is known by where it is, whatever name or link leads to it, so a step whose new output is a link
  to one is blocked. One that's itself a link is released when the link is replaced or removed, and not when
  what it leads to changes or is missing.
- A `chmod` doesn't release a leftover, nor does a copy of the project that keeps file times. A copy that
  doesn't keep them counts as a touch, once the file has been noted.
- A step that isn't needed is still its outputs' maker, so its leftovers aren't noted. One that was noted
  earlier is judged by its time alone in a build that begins without needing its maker.

### Commands and the journal
- Commands get no standard input, and each run gets its whole time limit.
- Helpers get their 2 s however the command ended, and no SIGTERM when those are up. At a time limit or a stop
  signal, a command and its helpers get SIGTERM and 2 s from then.
- A command starts beside others only if that leaves the builder 12 files to open. One that would run
  alone always starts. Finding that they're short may print the runtime's advice to raise `ulimit -n`.
- A second build in the same folder waits 2 s for the first, and is then refused.
- A damaged line in the journal is dropped with a warning, so its step may run again.
- An interruption that the journal has no leftovers for only makes its own step run again. A success that it
  has no reported outputs for ignores a dropped one until the step next runs. Older versions wrote both.
