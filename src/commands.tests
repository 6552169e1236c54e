import exec { FakeExec, FakeStreams, Script, Scripts }

with Exec, Scripts = FakeExec.new(), Net = FakeStreams.new()

fn printed() -> Text {
  Stderr.write.calls.map(call => call.args.bytes.utf8_lossy()).join("")
}

test "commands run side by side, and their lines aren't mixed" {
  Exec.register("/bin/sh", Script { steps: [:stdout("o"), :sleep(2s), :stdout("ne\ntwo")] }, [
    "slow",
  ])
  Exec.register("/bin/sh", Script { steps: [:sleep(1s), :stderr("oops\n")], code: 3 }, ["bad"])
  var commands = Commands.new()
  commands.start(0, Step { name: "a", command: "slow" })
  commands.start(1, Step { name: "b", command: "bad" })
  expect commands.wait() == [Ending { step: 1, failure: :exited(3) }]
  expect commands.wait() == [Ending { step: 0, failure: none }]
  expect printed() == "b | oops\na | one\na | two\n"
}

test "a command that can't start has failed" {
  Exec.register("/bin/sh", Script { runnable: false })
  var commands = Commands.new()
  commands.start(0, Step { name: "a", command: "true" })
  expect commands.wait() == [Ending { step: 0, failure: :not_run("/bin/sh didn't start") }]
}
