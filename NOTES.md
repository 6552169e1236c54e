# Notes

## Open questions about the spec
None.

## Rules that must always hold
1. A step whose command and inputs are byte for byte the same as at its last success, with its
   outputs intact, never reruns. That holds even if the step that makes an input has just run. An
   output that an interrupted run left isn't intact, whatever its bytes.
2. An interrupted step's output never counts as current, however I edit the build file or the build is
   stopped.
3. A step that read a stale file runs again.
4. After a build that succeeds, my targets' outputs are what a whole build from scratch would have made.
5. No more commands run at once than I allowed, and none starts before its declared inputs are made.
6. The build ends when its commands do, and its account gives a true reason for every needed step.
7. A build that succeeds with `-j 1` doesn't fail because the builder ran out of open files at a
   higher -j.
8. A step that isn't needed never runs, and leaving it out never makes its stale or half-written output
   count as current later.
9. A command that has a time limit can't keep the build from ending, even if it ignores SIGTERM or never
   stops printing.
10. A command that ends within its time limit is never said to have timed out.
11. Whatever a command does with its reports, and however a build ends, the builder changes no file of mine
    but the steps' outputs.
12. A run never counts as a success while something that it started is still running.

README.md gives the limits to these.

## Other rules
- A step is known by its name, so a renamed one runs again. One that's taken out and put back doesn't.
- A target's links are followed as they stand when the build starts. One that ends in a slash names a
  step or a folder, and never a file. `.` is every step that has an output, and an empty target fits
  nothing. A folder isn't searched for links to outputs that are declared elsewhere.
- `"default": null` is the same as no default.
- A link that a step has yet to make or check only brings in that step, since it may come to lead
  elsewhere. What it leads to brings in its maker once that step has settled.
- If my target is a link, and the step that makes what it leads to fails, the build fails, even if the
  link's own step is current.
- A run's report is read when it ends, so one that's stopped with the build brings in no maker.
- Needed steps get their first turns in the build file's order, however late they were brought in.
- An interrupted step with no outputs has nothing to distrust, so it's skipped if it's unchanged since
  its last success.
- File names are relative to the folder that the builder is run in, wherever the build file is.
- An output's name is relative and has no `..`, though its folder may be a link. It can't be the build
  file or on the way to it, be in .rebuild/, or belong to two steps. An unknown field in the build file
  is refused too.
- An output that's a link is judged by the file that it leads to, so it can't lead to a folder, to
  /dev/null or to nothing. If another step makes that file, it's an input, as if it had been reported.
- Adding or dropping a declared input reruns the step, unless the step also reported that file.
- A file's permissions and times aren't part of its content.
- After a failure, the steps that don't need the failed one carry on. What it wrote stays, to look at.
- A step fails if it doesn't make an output, or reports something that can't be read, such as a folder or
  a device other than /dev/null.
- A command that's killed, or that exits with 129 to 192 as a shell then does, counts as interrupted.
  So does one that's stopped for using the terminal, whose helpers have to be killed, or that times out,
  even if it then exits with 0.
- Helpers get their 2 s however the command ended, and no SIGTERM when those are up. If the time limit or a
  stop signal comes first, they get SIGTERM and 2 s from then.
- A run that timed out runs again if it may have read a stale file, but never just for running out of time.
- Each run of a step gets its whole time limit. The limit isn't part of the command, so changing it reruns
  nothing.
- A `"timeout"` with a point or an exponent is refused, even `30.0`.
- A leftover is known by where it is, whatever name or link leads to it. A `chmod` doesn't release it,
  nor does a copy of the project that keeps file times. A copy that doesn't keep them counts as a touch,
  once the file has been noted.
- A leftover that's a link is released when the link itself is replaced or removed, and not when what it
  leads to changes. A step whose new output is a link to a leftover is blocked.
- A leftover that's missing when a build finds no step making it is a missing source from that build
  on. A link that leads nowhere isn't missing.
- A step that isn't needed still makes its outputs, so its leftovers aren't noted. One that was noted
  earlier is judged by its time alone in a build that begins without needing its maker.
- Interruptions that were recorded before leftovers were kept only make their own step run again.
- A missing declared input blocks its step, even if it was made and then removed in this build. A
  missing reported one doesn't, and the step runs again when it appears.
- A report can't be read if it's gone, a folder, a pipe or a device other than /dev/null. Nor can a depfile
  with a line that isn't a rule, and then none of its lines count.
- A report that's a link is read through it. Whatever a command leaves in place of a report, or of the folder
  of reports, is removed without following a link, so a file or a folder that's moved there is lost.
- The depfile `a.o::a.c` names a.c, as it does for make. The colon that ends the targets ends a word, so in
  `a.o:#b` the `#` begins a comment.
- A step's report of its own output is ignored. A link that the name passes through on the way to that
  output is an input, and if the output is a link, so is all that it leads to.
- Once that output is dropped, it's compared with what the step's last success left. A success that was
  recorded before such reports were kept still ignores it, until the step next runs.
- A project file that's reported by an absolute name is watched by its relative name too. So in a copy of
  the project, the step runs again if the file changes in either the copy or the original.
- A step that newly reports a file whose maker ran at the same time always runs again, since nothing
  shows when it read the file.
- A step that newly reports a missing file runs a second time if that file's folder changed during the
  run, since the file might have been removed after it was read.
- A step whose files keep changing under it fails after four runs in one build, so it shouldn't report
  its own scratch files, unless they're declared as outputs. Runs that follow a read of a file that was
  yet to be made aren't counted.
- Steps in a cycle are blocked, and that includes a step that declares its own output as an input.
- A reported input that can't be made, through a failure or a cycle, only blocks a step that's otherwise
  unchanged. A changed step runs, to show whether it still reads that file.
- A command starts beside others only if that leaves the builder 12 files to open. One that would run
  alone always starts. Finding that they're short may print the runtime's advice to raise `ulimit -n`.
- Commands get no standard input. When the build is stopped, they have 2 s after SIGTERM.
- A second build in the same folder waits 2 s for the first, and is then refused.
- A damaged line in the journal is dropped with a warning, so its step may run again.
