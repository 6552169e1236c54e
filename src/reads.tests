// Builds whose steps report what they read, or whose inputs change while they run.
import server/scenarios { read_file, remove_file, start_command, wait, write_file }
import ./plan { Step }
import ./project { account_of, build, declare, step, with_project }

test "a step whose input is edited while it runs, even back again, runs again" with scenarios {
  with_project([step("a", "sleep 2; read source; sleep 2; write a", "source", "a")], () => {
    write_file("source", "one")
    process = start_command("")
    wait(1s)
    write_file("source", "two")
    wait(2s)
    write_file("source", "one")
    expect process.wait_for_exit(1m) == 0 and read_file("a") == "one"
  })
}

test "a step that changes its own input fails in the end" with scenarios {
  with_project([step("a", "say !; write source", "source", "")], () => {
    write_file("source", "one")
    doubt = "source may have changed during its last run"
    causes = "it had no earlier success" + "; then again because {doubt}".repeat(3)
    expect account_of(exit_code: 1) == [
      "failed  a: its files kept changing: {doubt} (it had to run because {causes})",
      "1 step, 1 failed",
    ]
    expect read_file("source") == "one!!!!"
  })
}

fn generator() -> Step {
  step("gen", "sleep 2; read source; write gen/h", "source", "gen/h")
}

test "a reported file is an input from then on, even if it wasn't there" with scenarios {
  with_project([step("a", "include source; report extra; write a", "", "a")], () => {
    write_file("source", "one")
    _ = build()
    expect build() == ["skipped a: nothing changed"]
    file = each("source", "extra")
    write_file(file, "two")
    expect build() == ["ran a: input {file} changed"]
  })
}

test "a step that asks for a file before it's made runs again, and next time waits" with scenarios {
  file = each("gen/h", "/here/./gen/h")
  jobs = each("-j 1", "-j 2")
  with_project([step("a", "include {file}; write a", "", "a"), generator()], () => {
    write_file("source", "one")
    verb = if jobs == "-j 1" { "read" } else { "may have read" }
    expect build(jobs)[0]
      == "ran a: it had no earlier success; then again because it {verb} {file} before gen had made it"
    write_file("source", "two")
    expect build(jobs) == ["ran a: input {file} changed", "ran gen: input source changed"]
    expect read_file("a") == "two"
  })
}

test "an early read of an old file is only redone if the file comes out different" with scenarios {
  steps = [
    step("a", "include gen/h; write a", "", "a"),
    step("b", "read a; write b", "a", "b"),
    generator(),
  ]
  left_over = each("one", "stale")
  with_project(steps, () => {
    write_file("source", "one")
    write_file("gen/h", left_over)
    lines = build("-j 1")
    expect lines[0].contains("again") == (left_over == "stale")
    expect lines[1] == "ran b: it had no earlier success" and read_file("b") == "one"
  })
}

test "a stale read is noticed even if the maker ends before the reader" with scenarios {
  maker = step("gen", "say half; write h; sleep 2; say +half; write h", "", "h")
  with_project([step("a", "sleep 1; include h; sleep 9; write a", "", "a"), maker], () => {
    _ = build()
    expect read_file("a") == "half+half"
  })
}

test "a file that's read just after it's made isn't said to have been read before" with scenarios {
  with_project([step("a", "sleep 5; include gen/h; write a", "", "a"), generator()], () => {
    write_file("source", "one")
    expect build()[0].ends_with("again because it may have read gen/h before gen had made it")
  })
}

test "a newly reported file that's edited or removed during the run is noticed" with scenarios {
  is_removed = each(false, true)
  with_project([step("a", "include source; sleep 2; write a", "", "a")], () => {
    write_file("source", "one")
    process = start_command("")
    wait(1s)
    if is_removed { remove_file("source") } else { write_file("source", "two") }
    expect process.wait_for_exit(1m) == if is_removed { 1 } else { 0 }
    expect read_file("a") == if is_removed { none } else { some("two") }
  })
}

test "a reported file whose maker fails blocks the step only while it's still read" with scenarios {
  broken = step("gen", "fail", "", "gen/h")
  reader = step("a", "include gen/h; write a", "", "a")
  with_project([reader, generator()], () => {
    write_file("source", "one")
    _ = build()
    declare([reader, broken])
    expect build(exit_code: 1)[0] == "blocked a: it needs gen/h from gen, which failed"
    declare([step("a", "write a", "", "a"), broken])
    expect build(exit_code: 1)[0] == "ran a: its command changed"
  })
}

test "a dependency that has turned around isn't a cycle, but one each way is" with scenarios {
  with_project([step("a", "write a", "", "a"), step("b", "include a; write b", "", "b")], () => {
    _ = build()
    declare([step("a", "read b; write a", "b", "a"), step("b", "say new; write b", "", "b")])
    expect build() == ["ran a: its command changed", "ran b: its command changed"]
    declare([step("a", "include b; write a", "", "a"), step("b", "include a; write b", "", "b")])
    expect build(exit_code: 1).all(line => line.contains("which makes a cycle"))
  })
}

test "a step may find any number of files that are yet to be made, one after another"
    with scenarios {
  // Like a compiler, it may first look for each one where it isn't, in a folder that's changing.
  search = each("", "write a; report localN;")
  includes = List.filled_by(8, n => "{search} include hN;".replace("N", "{n}")).join("")
  makers = List.filled_by(8, n => step("h{n}", "sleep {n + 1}; say {n}; write h{n}", "", "h{n}"))
  with_project(makers + [step("a", "{includes} write a", "", "a")], () => {
    _ = build("-j 9")
    expect read_file("a") == "01234567"
  })
}

test "a step may report its own output, but not a folder" with scenarios {
  with_project(
    [step("a", "write a; report ./a", "", "a"), step("b", "report /tmp", "", "")],
    () => {
      lines = build(exit_code: 1)
      expect lines[0] == "ran a: it had no earlier success"
      expect lines[1].starts_with("failed b: /tmp can't be read")
    },
  )
}

test "a reported file that becomes the step's own output isn't a cycle" with scenarios {
  command = "say x; write scratch; include scratch; write a"
  with_project([step("a", command, "", "a")], () => {
    expect build(exit_code: 1)[0].starts_with("failed a: its files kept changing")
    declare([step("a", command, "", "a scratch")])
    expect build() == ["ran a: scratch may have changed during its last run"]
    expect build() == ["skipped a: nothing changed"]
    declare([step("a", command, "scratch", "a scratch")])
    expect build(exit_code: 1) == ["blocked a: it needs scratch from a, which makes a cycle"]
  })
}
