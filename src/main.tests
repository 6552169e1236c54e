// These tests run the real main on a simulated machine.
import server/scenarios {
  CommandResult, power_loss, read_file, remove_file, run_command, start_command, wait, write_file,
}
import ./plan { Step }
import ./project { build, declare, step, with_project }

fn chain() -> List<Step> {
  [
    step("last", "read out/size; write final", "./out/size", "final"),
    step("first", "measure source; write out/size", "source", "out/size"),
  ]
}

test "a build file that's missing or wrong is refused" with scenarios {
  with_project([step("a", "fail", "", "x"), step("b", "fail", "", "./x")], () => {
    expect run_command("")
      == CommandResult { exit_code: 2, stderr: "rebuild: both a and b make ./x\n" }
    expect run_command("other.json")
      == CommandResult { exit_code: 2, stderr: "rebuild: \"other.json\": no such file or folder\n" }
    write_file("other.json", `{"steps": [{"name": " ", "command": "true"}]}`)
    refused = run_command("other.json")
    expect refused.exit_code == 2 and refused.stderr.contains(`"steps[0].name": can't be blank`)
    declare([step("a", "fail", "", each("build.json", ".rebuild/journal"))])
    expect run_command("").stderr.contains("which the builder itself uses")
  })
}

test "an edit spreads only as far as outputs change" with scenarios {
  with_project(chain(), () => {
    write_file("source", "one")
    expect build()
      == ["ran last: it had no earlier success", "ran first: it had no earlier success"]
    write_file("source", "one")
    expect build() == ["skipped last: nothing changed", "skipped first: nothing changed"]
    write_file("source", "two")
    expect build() == [
      "skipped last: ./out/size was made again, but came out unchanged",
      "ran first: input source changed",
    ]
    write_file("source", "three")
    expect build() == ["ran last: input ./out/size changed", "ran first: input source changed"]
    expect read_file("final") == "5"
  })
}

test "an output that's lost or edited is made again" with scenarios {
  with_project(chain(), () => {
    write_file("source", "one")
    _ = build()
    remove_file("out/size")
    write_file("final", "9")
    expect build() == [
      "ran last: output final wasn't what it last made",
      "ran first: output out/size was missing",
    ]
    expect read_file("final") == "3"
  })
}

test "a failure or a cycle blocks only the steps that need it" with scenarios {
  steps = [
    step("a", "write a; fail", "", "a"),
    step("b", "write b", "a", "b"),
    step("c", "write c", "d", "c"),
    step("d", "write d", "c", "d"),
    step("e", "write e", "d", "e"),
    step("f", "write f", "nowhere", "f"),
    step("g", "say nothing", "", "g"),
    step("h", "sleep 5; write h", "", "h"),
  ]

  with_project(steps, () => {
    expect build(exit_code: 1) == [
      "failed a: exit code 1 (it had to run because it had no earlier success)",
      "blocked b: it needs a from a, which failed",
      "blocked c: it needs d from d, which makes a cycle",
      "blocked d: it needs c from c, which makes a cycle",
      "blocked e: it needs d from d, which was blocked",
      "blocked f: input nowhere is missing, and no step makes it",
      "failed g: it didn't make g (it had to run because it had no earlier success)",
      "ran h: it had no earlier success",
    ]
  })
}

test "an input that's removed after it was made isn't said to have no maker" with scenarios {
  steps = [step("a", "write a", "", "a"), step("move", "read a; write b; remove a", "a", "b")]

  with_project(steps, () => {
    expect build(exit_code: 1)[1].starts_with("blocked move: input a has gone since a made it")
  })
}

test "as many commands run at once as are allowed" with scenarios {
  jobs = each(1, 2, 3, 6)
  with_project(List.filled_by(6, n => step("s{n}", "sleep 10", "", "")), () => {
    began = Clock.monotonic()
    _ = build("-j {jobs}")
    expect 60s / jobs <= Clock.monotonic() - began < 60s / jobs + 5s
  })
}

test "a step whose input is edited while it runs, even back again, runs again" with scenarios {
  with_project([step("a", "sleep 2; read source; sleep 2; write a", "source", "a")], () => {
    write_file("source", "one")
    process = start_command("")
    wait(1s)
    write_file("source", "two")
    wait(2s)
    write_file("source", "one")
    expect process.wait_for_exit(1m) == 0 and read_file("a") == "one"
  })
}

test "a step that changes its own input fails in the end" with scenarios {
  with_project([step("a", "say !; write source", "source", "")], () => {
    write_file("source", "one")
    expect build(exit_code: 1)[0].starts_with("failed a: its files kept changing")
    expect read_file("source") == "one!!!!"
  })
}

fn generator() -> Step {
  step("gen", "sleep 2; read source; write gen/h", "source", "gen/h")
}

test "a reported file is an input from then on, even if it wasn't there" with scenarios {
  with_project([step("a", "include source; report extra; write a", "", "a")], () => {
    write_file("source", "one")
    _ = build()
    expect build() == ["skipped a: nothing changed"]
    file = each("source", "extra")
    write_file(file, "two")
    expect build() == ["ran a: input {file} changed"]
  })
}

test "a step that asks for a file before it's made runs again, and next time waits" with scenarios {
  file = each("gen/h", "/here/./gen/h")
  jobs = each("-j 1", "-j 2")
  with_project([step("a", "include {file}; write a", "", "a"), generator()], () => {
    write_file("source", "one")
    verb = if jobs == "-j 1" { "read" } else { "may have read" }
    expect build(jobs)[0]
      == "ran a: it had no earlier success; then again because it {verb} {file} before gen had made it"
    write_file("source", "two")
    expect build(jobs) == ["ran a: input {file} changed", "ran gen: input source changed"]
    expect read_file("a") == "two"
  })
}

test "an early read of an old file is only redone if the file comes out different" with scenarios {
  steps = [
    step("a", "include gen/h; write a", "", "a"),
    step("b", "read a; write b", "a", "b"),
    generator(),
  ]
  left_over = each("one", "stale")
  with_project(steps, () => {
    write_file("source", "one")
    write_file("gen/h", left_over)
    lines = build("-j 1")
    expect lines[0].contains("again") == (left_over == "stale")
    expect lines[1] == "ran b: it had no earlier success" and read_file("b") == "one"
  })
}

test "a stale read is noticed even if the maker ends before the reader" with scenarios {
  maker = step("gen", "say half; write h; sleep 2; say +half; write h", "", "h")
  with_project([step("a", "sleep 1; include h; sleep 9; write a", "", "a"), maker], () => {
    _ = build()
    expect read_file("a") == "half+half"
  })
}

test "a file that's read just after it's made isn't said to have been read before" with scenarios {
  with_project([step("a", "sleep 5; include gen/h; write a", "", "a"), generator()], () => {
    write_file("source", "one")
    expect build()[0].ends_with("again because it may have read gen/h before gen had made it")
  })
}

test "a newly reported file that's edited or removed during the run is noticed" with scenarios {
  is_removed = each(false, true)
  with_project([step("a", "include source; sleep 2; write a", "", "a")], () => {
    write_file("source", "one")
    process = start_command("")
    wait(1s)
    if is_removed { remove_file("source") } else { write_file("source", "two") }
    expect process.wait_for_exit(1m) == if is_removed { 1 } else { 0 }
    expect read_file("a") == if is_removed { none } else { some("two") }
  })
}

test "a link's target that's edited or replaced during the run is noticed, as is a new target"
    with scenarios {
  // The file `older` was written before the build, so its own time gives nothing away.
  edit_file = each(
    "remove source; say two; write source",
    "rename older source",
    "remove alias; link older alias",
  )
  declared = each("", "alias")
  with_project([step("setup", "link source alias", "", "")], () => {
    write_file("source", "one")
    write_file("older", "two")
    _ = build()
    declare([
      step("a", "include alias; sleep 2; write a", declared, "a"),
      step("editor", "sleep 1; {edit_file}", "", ""),
    ])
    expect build()[0].ends_with("again because alias may have changed during its last run")
    expect read_file("a") == "two"
  })
}

test "a reported file whose maker fails blocks the step only while it's still read" with scenarios {
  broken = step("gen", "fail", "", "gen/h")
  reader = step("a", "include gen/h; write a", "", "a")
  with_project([reader, generator()], () => {
    write_file("source", "one")
    _ = build()
    declare([reader, broken])
    expect build(exit_code: 1)[0] == "blocked a: it needs gen/h from gen, which failed"
    declare([step("a", "write a", "", "a"), broken])
    expect build(exit_code: 1)[0] == "ran a: its command changed"
  })
}

test "a dependency that has turned around isn't a cycle, but one each way is" with scenarios {
  with_project([step("a", "write a", "", "a"), step("b", "include a; write b", "", "b")], () => {
    _ = build()
    declare([step("a", "read b; write a", "b", "a"), step("b", "say new; write b", "", "b")])
    expect build() == ["ran a: its command changed", "ran b: its command changed"]
    declare([step("a", "include b; write a", "", "a"), step("b", "include a; write b", "", "b")])
    expect build(exit_code: 1).all(line => line.contains("which makes a cycle"))
  })
}

test "a step may find any number of files that are yet to be made, one after another"
    with scenarios {
  // Like a compiler, it may first look for each one where it isn't, in a folder that's changing.
  search = each("", "write a; report localN;")
  includes = List.filled_by(8, n => "{search} include hN;".replace("N", "{n}")).join("")
  makers = List.filled_by(8, n => step("h{n}", "sleep {n + 1}; say {n}; write h{n}", "", "h{n}"))
  with_project(makers + [step("a", "{includes} write a", "", "a")], () => {
    _ = build("-j 9")
    expect read_file("a") == "01234567"
  })
}

test "a step may report its own output, but not a folder" with scenarios {
  with_project(
    [step("a", "write a; report ./a", "", "a"), step("b", "report /tmp", "", "")],
    () => {
      lines = build(exit_code: 1)
      expect lines[0] == "ran a: it had no earlier success"
      expect lines[1].starts_with("failed b: /tmp can't be read")
    },
  )
}

test "a file that a step reads through a link of its own making is an input" with scenarios {
  linker = step("a", "link gen/h alias; include alias; write a", "", "a alias")
  with_project([linker, generator()], () => {
    write_file("source", "one")
    if each(false, true) { write_file("gen/h", "stale") }
    _ = build("-j 1")
    expect read_file("a") == "one"
    expect build() == ["skipped a: nothing changed", "skipped gen: nothing changed"]
    write_file("source", "two")
    _ = build("-j 1")
    expect read_file("a") == "two"
  })
}

test "a reported file that becomes the step's own output isn't a cycle" with scenarios {
  command = "say x; write scratch; include scratch; write a"
  with_project([step("a", command, "", "a")], () => {
    expect build(exit_code: 1)[0].starts_with("failed a: its files kept changing")
    declare([step("a", command, "", "a scratch")])
    expect build() == ["ran a: scratch may have changed during its last run"]
    expect build() == ["skipped a: nothing changed"]
    declare([step("a", command, "scratch", "a scratch")])
    expect build(exit_code: 1) == ["blocked a: it needs scratch from a, which makes a cycle"]
  })
}

test "an interrupted step runs again, even if it left the bytes of its last success"
    with scenarios {
  steps = [
    step("a", "read source; write a; sleep 10", "source", "a"),
    step("b", "write b", "", "b"),
  ]
  with_project(steps, () => {
    write_file("source", "one")
    _ = build()
    remove_file("a")
    process = start_command("")
    wait(1s)
    process.signal(each(:int, :term, :hup, :kill))
    expect process.wait_for_exit(5s) is some(code) and code > 128
    expect read_file("a") == "one"
    expect build() == ["ran a: its last run was interrupted", "skipped b: nothing changed"]
  })
}

test "Ctrl-C still gives an account, and finished work is kept" with scenarios {
  with_project([step("a", "write a", "", "a"), step("b", "sleep 10; write b", "a", "b")], () => {
    process = start_command("")
    wait(1s)
    process.signal(:int)
    expect process.wait_for_exit(5s) == 130
    expect process.stdout().lines() == [
      "ran     a: it had no earlier success",
      "stopped b: the build was stopped first (it had to run because it had no earlier success)",
      "2 steps, 1 ran, 1 stopped",
    ]
    expect build() == ["skipped a: nothing changed", "ran b: its last run was interrupted"]
  })
}

test "a build that can't write its own files says so, and accounts for every step" with scenarios {
  with_project(chain(), () => {
    write_file("source", "one")
    write_file(".rebuild/clock/in-the-way", "")
    expect build(exit_code: 3)
      == ["stopped last: the build was stopped first", "stopped first: the build was stopped first"]
  })
}

test "a second build in the same folder is refused" with scenarios {
  with_project([step("a", "sleep 10; say x; write a", "", "a")], () => {
    first = start_command("")
    wait(1s)
    expect run_command("") == CommandResult {
      exit_code: 2,
      stderr: "rebuild: another build is running in this folder\n",
    }

    expect first.wait_for_exit(1m) == 0 and read_file("a") == "x"
  })
}

// These steps sync their outputs, because the simulation may also cut the power after a later
// build.
test "whatever fails during a build, the next one makes the right outputs" with scenarios {
  set_time_limit(120s)
  steps = [
    step("a", "say <; write a; include gen/h; write a; sync a", "", "a"),
    step("gen", "say [; write gen/h; read source; write gen/h; sync gen/h", "source", "gen/h"),
  ]

  with_project(steps, () => {
    write_file("source", "one")
    if each(false, true) { _ = build() }
    write_file("source", "two")
    ended = simulate(() => run_command("-j 2"))
    if ended.exit_code == 0 { expect ended.stdout.ends_with("2 steps, 2 ran\n") }
    _ = build()
    expect read_file("a") == "<[two"
    expect build() == ["skipped a: nothing changed", "skipped gen: nothing changed"]
  })
}

test "outputs that a power cut took after their step's success are made again" with scenarios {
  with_project(chain(), () => {
    write_file("source", "one")
    _ = build()
    power_loss()
    expect read_file("final") != "3"
    _ = build()
    expect read_file("final") == "3"
  })
}

test "a depfile reports inputs too, and one that isn't understood fails its step" with scenarios {
  with_project(
    [step("a", "depfile a.o: source", "", ""), step("b", "depfile source", "", "")],
    () => {
      write_file("source", "one")
      expect build(exit_code: 1)[1].starts_with("failed b: its report can't be read: the depfile")
      write_file("source", "two")
      expect build(exit_code: 1)[0] == "ran a: input source changed"
    },
  )
}

test "a depfile needs no space after its colon" with scenarios {
  with_project([step("c", "depfile a.o:a.c x:y.h; write a.o", "", "a.o")], () => {
    for file in ["a.c", "x:y.h"] { write_file(file, "one") }
    expect build() == ["ran c: it had no earlier success"]
    file = each("a.c", "x:y.h")
    write_file(file, "two")
    expect build() == ["ran c: input {file} changed"]
  })
}

test "an edit is seen in a header whose name has a backslash before a colon" with scenarios {
  with_project([step("c", `depfile a.o: a\:b.h; read a\:b.h; write out/a`, "", "out/a")], () => {
    write_file(`a\:b.h`, "one")
    _ = build()
    write_file(`a\:b.h`, "two")
    expect build() == [`ran c: input a\:b.h changed`]
    expect read_file("out/a") == "two"
  })
}

test "a # only begins a depfile's comment where it begins a word" with scenarios {
  steps = ["a", "b", "c"].map(name => {
    step(name, "read {name}.d; write $DEPFILE; write {name}.o", "", "{name}.o")
  })

  with_project(steps, () => {
    write_file("a.d", "a.o: src/C#.txt src/main.rs\n")
    write_file("b.d", "b.o: src/F#.txt\n\nsrc/F#.txt:\n\n# env-dep:MODE=fast\n")
    write_file("c.d", "#c.o: src/F#.txt\nc.o: src/C\\#.txt #old src/main.rs\n")
    for file in ["src/C#.txt", "src/F#.txt", "src/main.rs"] { write_file(file, "one") }
    expect build("-j 1") == steps.map(each => "ran {each.name}: it had no earlier success")
    for file in ["src/F#.txt", "src/main.rs"] { write_file(file, "two") }
    expect build("-j 1") == [
      "ran a: input src/main.rs changed",
      "ran b: input src/F#.txt changed",
      "skipped c: nothing changed",
    ]
  })
}

test "a step may report /dev/null, and write to it" with scenarios {
  steps = [
    step("n", "include /dev/null; write e", "", "e"),
    step("m", "depfile f: /dev/null; say noise; write /dev/null; read e; write f", "e", "f"),
  ]

  with_project(steps, () => {
    expect build() == ["ran n: it had no earlier success", "ran m: it had no earlier success"]
    expect build() == ["skipped n: nothing changed", "skipped m: nothing changed"]
  })
}

test "a run that ends after a stop signal was sent is interrupted, however late that's heard"
    with scenarios {
  ending = each("", "fail")
  with_project([step("a", "say half; write g; sleep 2; {ending}", "", "g")], () => {
    process = start_command("")
    wait(1s)
    process.signal(:stop)
    process.signal(each(:int, :term, :hup))
    wait(2s)
    process.signal(:cont)
    expect process.wait_for_exit(5s) is some(code) and code > 128
    expect process.stdout().starts_with("stopped a")
    expect run_command("").stdout.contains("its last run was interrupted")
  })
}
