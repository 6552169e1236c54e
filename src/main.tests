// The basics of a build: what runs, what fails or is blocked, and what survives a crash. Like the
// other tests of whole builds, these run the real main on a simulated machine.
import server/scenarios {
  CommandResult, power_loss, read_file, remove_file, run_command, start_command, wait, write_file,
}
import ./plan { Step }
import ./project { account_of, build, declare, step, with_project }

fn chain() -> List<Step> {
  [
    step("last", "read out/size; write final", "./out/size", "final"),
    step("first", "measure source; write out/size", "source", "out/size"),
  ]
}

test "a build file that's missing or wrong is refused" with scenarios {
  with_project([step("a", "fail", "", "x"), step("b", "fail", "", "./x")], () => {
    expect run_command("")
      == CommandResult { exit_code: 2, stderr: "rebuild: both a and b make ./x\n" }
    expect run_command("other.json")
      == CommandResult { exit_code: 2, stderr: "rebuild: \"other.json\": no such file or folder\n" }
    write_file("other.json", `{"steps": [{"name": " ", "command": "true"}]}`)
    refused = run_command("other.json")
    expect refused.exit_code == 2 and refused.stderr.contains(`"steps[0].name": can't be blank`)
    declare([step("a", "fail", "", each("build.json", ".rebuild/journal"))])
    expect run_command("").stderr.contains("which the builder itself uses")
  })
}

test "an edit spreads only as far as outputs change" with scenarios {
  with_project(chain(), () => {
    write_file("source", "one")
    expect build()
      == ["ran last: it had no earlier success", "ran first: it had no earlier success"]
    write_file("source", "one")
    expect build() == ["skipped last: nothing changed", "skipped first: nothing changed"]
    write_file("source", "two")
    expect build() == [
      "skipped last: ./out/size was made again, but came out unchanged",
      "ran first: input source changed",
    ]
    write_file("source", "three")
    expect build() == ["ran last: input ./out/size changed", "ran first: input source changed"]
    expect read_file("final") == "5"
  })
}

test "an output that's lost or edited is made again" with scenarios {
  with_project(chain(), () => {
    write_file("source", "one")
    _ = build()
    remove_file("out/size")
    write_file("final", "9")
    expect build() == [
      "ran last: output final wasn't what it last made",
      "ran first: output out/size was missing",
    ]
    expect read_file("final") == "3"
  })
}

test "the account names each kind of change" with scenarios {
  cut = step("cut", "measure v.txt; write h", "v.txt", "h")
  use = step("use", "read h; write u", "h", "u")
  out = step("out", "say made; write o", "", "o")
  opt = step("opt", "report local.cfg", "", "")
  first = [
    cut,
    use,
    step("cmd", "say 1; write c", "", "c"),
    step("add", "#", "p", ""),
    step("drop", "#", "p q", ""),
    out,
    opt,
  ]

  with_project(first, () => {
    for file in ["v.txt", "p", "q"] { write_file(file, "1") }
    expect account_of()
      == first.map(each => "ran     {each.name}: it had no earlier success") + ["7 steps, 7 ran"]
    declare([
      cut,
      use,
      step("cmd", "say 2; write c", "", "c"),
      step("add", "#", "p q", ""),
      step("drop", "#", "p", ""),
      out,
      opt,
    ])
    for file in ["v.txt", "o", "local.cfg"] { write_file(file, "2") }
    expect account_of() == [
      "ran     cut: input v.txt changed",
      "skipped use: h was made again, but came out unchanged",
      "ran     cmd: its command changed",
      "ran     add: input q was added",
      "ran     drop: input q was dropped",
      "ran     out: output o wasn't what it last made",
      "ran     opt: input local.cfg changed",
      "7 steps, 6 ran, 1 skipped",
    ]
  })
}

test "a failure or a cycle blocks only the steps that need it" with scenarios {
  steps = [
    step("a", "write a; fail", "", "a"),
    step("b", "write b", "a", "b"),
    step("c", "write c", "d", "c"),
    step("d", "write d", "c", "d"),
    step("e", "write e", "d", "e"),
    step("f", "write f", "nowhere", "f"),
    step("g", "say nothing", "", "g"),
    step("h", "sleep 5; write h", "", "h"),
  ]

  with_project(steps, () => {
    expect build(exit_code: 1) == [
      "failed a: exit code 1 (it had to run because it had no earlier success)",
      "blocked b: it needs a from a, which failed",
      "blocked c: it needs d from d, which makes a cycle",
      "blocked d: it needs c from c, which makes a cycle",
      "blocked e: it needs d from d, which was blocked",
      "blocked f: input nowhere is missing, and no step makes it",
      "failed g: it didn't make g (it had to run because it had no earlier success)",
      "ran h: it had no earlier success",
    ]
    expect account_of(exit_code: 1).last() == "8 steps, 1 skipped, 2 failed, 5 blocked"
  })
}

test "an input that's removed after it was made isn't said to have no maker" with scenarios {
  steps = [step("a", "write a", "", "a"), step("move", "read a; write b; remove a", "a", "b")]

  with_project(steps, () => {
    expect build(exit_code: 1)[1].starts_with("blocked move: input a has gone since a made it")
  })
}

test "as many commands run at once as are allowed" with scenarios {
  jobs = each(1, 2, 3, 6)
  with_project(List.filled_by(6, n => step("s{n}", "sleep 10", "", "")), () => {
    began = Clock.monotonic()
    _ = build("-j {jobs}")
    expect 60s / jobs <= Clock.monotonic() - began < 60s / jobs + 5s
  })
}

test "a build that can't write its own files says so, and accounts for every step" with scenarios {
  with_project(chain(), () => {
    write_file("source", "one")
    write_file(".rebuild/clock/in-the-way", "")
    expect build(exit_code: 3)
      == ["stopped last: the build was stopped first", "stopped first: the build was stopped first"]
  })
}

test "a second build in the same folder is refused" with scenarios {
  with_project([step("a", "sleep 10; say x; write a", "", "a")], () => {
    first = start_command("")
    wait(1s)
    expect run_command("") == CommandResult {
      exit_code: 2,
      stderr: "rebuild: another build is running in this folder\n",
    }

    expect first.wait_for_exit(1m) == 0 and read_file("a") == "x"
  })
}

// These steps sync their outputs, because the simulation may also cut the power after a later
// build.
test "whatever fails during a build, the next one makes the right outputs" with scenarios {
  set_time_limit(120s)
  steps = [
    step("a", "say <; write a; include gen/h; write a; sync a", "", "a"),
    step("gen", "say [; write gen/h; read source; write gen/h; sync gen/h", "source", "gen/h"),
  ]

  with_project(steps, () => {
    write_file("source", "one")
    if each(false, true) { _ = build() }
    write_file("source", "two")
    ended = simulate(() => run_command("-j 2"))
    if ended.exit_code == 0 { expect ended.stdout.ends_with("2 steps, 2 ran\n") }
    _ = build()
    expect read_file("a") == "<[two"
    expect build() == ["skipped a: nothing changed", "skipped gen: nothing changed"]
  })
}

test "outputs that a power cut took after their step's success are made again" with scenarios {
  with_project(chain(), () => {
    write_file("source", "one")
    _ = build()
    power_loss()
    expect read_file("final") != "3"
    _ = build()
    expect read_file("final") == "3"
  })
}
