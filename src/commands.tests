import exec { FakeExec, FakeStreams, Script, Scripts }

with Exec, Scripts = FakeExec.new(), Net = FakeStreams.new()

fn printed() -> Text {
  Stderr.write.calls.map(call => call.args.bytes.utf8_lossy()).join("")
}

fn Commands.next_failures(edit self) -> List<(Size, Failure?)> {
  @wait().map(ending => (ending.step, ending.failure()))
}

test "commands run side by side, and their lines aren't mixed" {
  Exec.register("/bin/sh", Script { steps: [:stdout("o"), :sleep(2s), :stdout("ne\ntwo")] }, [
    "slow",
  ])
  Exec.register("/bin/sh", Script { steps: [:sleep(1s), :stderr("oops\n")], code: 3 }, ["bad"])
  var commands = Commands.new()
  commands.start(0, Step { name: "a", command: "slow" })
  commands.start(1, Step { name: "b", command: "bad" })
  expect commands.next_failures() == [(1, :exited(3))]
  expect commands.next_failures() == [(0, none)]
  expect printed() == "b | oops\na | one\na | two\n"
}

test "a line that doesn't end is printed in pieces" {
  piece = "x".repeat(max_held_bytes)
  Exec.register("/bin/sh", Script { steps: [:stdout(piece), :sleep(1s), :stdout("y")] })
  var commands = Commands.new()
  commands.start(0, Step { name: "a", command: "true" })
  _ = commands.wait()
  expect printed() == "a | {piece}\na | y\n"
}

test "a command that can't start has failed" {
  Exec.register("/bin/sh", Script { runnable: false })
  var commands = Commands.new()
  commands.start(0, Step { name: "a", command: "true" })
  expect commands.next_failures() == [(0, :not_run("/bin/sh didn't start"))]
}

test "a command is stopped at its limit, or killed 2 s later, and what it printed is shown" {
  ignores_signals = each(false, true)
  Exec.register("/bin/sh", Script { steps: [:stdout("no answer"), :sleep(1h)], ignores_signals })
  var commands = Commands.new()
  began = Clock.monotonic()
  commands.start(0, Step { name: "a", command: "hang", timeout: 30 })
  expect commands.next_failures() == [(0, :timed_out(30))]
  expected = if ignores_signals { 32s } else { 30s }
  expect expected <= Clock.monotonic() - began < expected + 200ms
  expect printed() == "a | no answer\n"
}

test "a command that ends in time hasn't timed out, however late that's noticed" {
  Exec.register("/bin/sh", Script { steps: [:sleep(900ms)] })
  var commands = Commands.new()
  commands.start(0, Step { name: "a", command: "true", timeout: 1 })
  _ = tasks.sleep(each(0s, 1s, 1h))
  if each(false, true) { commands.poll() }
  if each(false, true) {
    commands.tend_during(() => {})
  }

  expect commands.next_failures() == [(0, none)]
}

type Seconds = Int where 1 <= it <= 9

// The command takes half a second less than `needs`, so it never ends just at its limit.
data Job { needs: Seconds, limit: Seconds?, ignores_signals: Bool, then_busy: Seconds? }
type Jobs = List<Job> where it.size <= 6

test "just the commands that outlast their limits time out, even while there's other work" (
  jobs: Jobs,
) {
  var commands = Commands.new()
  for id, job in jobs {
    script = Script {
      steps: [:sleep(1s * job.needs - 500ms)],
      ignores_signals: job.ignores_signals,
    }

    Exec.register("/bin/sh", script, ["job{id}"])
    timeout = job.limit.map(seconds => Timeout(seconds))
    commands.start(id, Step { name: "s{id}", command: "job{id}", timeout })
    if job.then_busy is some(seconds) {
      commands.tend_during(() => { _ = tasks.sleep(1s * seconds) })
    }
  }

  var failures = List<(Size, Failure?)>()
  while failures.size < jobs.size { failures += commands.next_failures() }
  for id, job in jobs {
    expected: Failure? = if job.limit is some(limit) and limit < job.needs {
      :timed_out(limit)
    } else {
      none
    }

    expect failures.has((id, expected))
  }
}

fn ending(status: exec.ExitStatus, complete: Bool = true) -> Ending {
  Ending { step: 0, ended: exec.RunResult { status, complete } }
}

test "a command isn't interrupted if all of it ended by itself, or it never began" {
  expect not ending(:exited(each(0, 1, 128, 193, 255))).is_interrupted()
  expect not ending(each(:not_runnable, :failed(:missing)), complete: false).is_interrupted()
}

test "a command is interrupted if it, or a process of its own, was killed or stopped" {
  expect ending(:exited(each(0, 1)), complete: false).is_interrupted()
  expect ending(each(:killed(9), :exited(129), :exited(192), :needs_terminal, :failed(:busy)))
    .is_interrupted()
}
