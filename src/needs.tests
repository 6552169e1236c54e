// Builds that ask for only some of the steps.
import json
import server/scenarios {
  CommandResult, read_file, remove_file, run_command, start_command, wait, write_file,
}
import ./plan { Step }
import ./project { account_of, as_user, build, declare, step, with_project }

// Builds, and returns each step's heading and name.
fn outcomes(arguments: Str, exit_code: Int = 0) -> Text {
  build("-j 1 {arguments}", exit_code).map(line => Text(line.cut(':').0)).join(", ")
}

test "a target that fits nothing is refused before anything runs" with scenarios {
  with_project([step("a", "write a", "", "a")], () => {
    expect run_command("-t a -t 'no such/file'")
      == CommandResult { exit_code: 2, stderr: "rebuild: no step or output matches no such/file\n" }
    expect read_file("a") is none
  })
}

test "a report brings in a maker and all that it needs, and the others harm nothing"
    with scenarios {
  steps = [
    step("tool", "say new; write tool", "", "tool"),
    step("gen", "read tool; write h", "tool", "h"),
    step("use", "include h; write result", "", "result"),
    step("deploy", "write deployed", "result", "deployed"),
    step("loop", "write x", "x", "x"),
    step("lacking", "write y", "nowhere", "y"),
  ]

  with_project(steps, () => {
    if each(false, true) { write_file("h", "stale") }
    expect outcomes("-t result") == "ran tool, ran gen, ran use"
    expect read_file("result") == "new" and read_file("deployed") is none
    expect account_of("--target use").last() == "6 steps, 3 skipped, 3 not needed"
  })
}

test "the makers of a blocked step's other inputs are needed all the same" with scenarios {
  steps = [
    step("broken", "fail", "", "x"),
    step("use", "write result", "x nowhere y", "result"),
    step("other", "write y", "", "y"),
  ]

  with_project(steps, () => {
    expect outcomes("-t use", exit_code: 1) == "failed broken, blocked use, ran other"
  })
}

test "a step that's left out stays interrupted, and its leftover isn't noted" with scenarios {
  steps = [
    step("r", "include g; write p", "", "p"),
    step("a", "say half; write g; follow fate; remove g; say whole; write g", "", "g"),
    step("x", "#", "", ""),
    step("loop", "write x", "x", "x"),
  ]

  with_project(steps, () => {
    write_file("fate", "die")
    expect account_of("-t x -t g -t a", exit_code: 1) == [
      "failed  a: exit code 137 (it had to run because it had no earlier success)",
      "ran     x: it had no earlier success",
      "4 steps, 1 ran, 1 failed, 2 not needed",
    ]
    expect outcomes("-t x") == "skipped x" and read_file("g") == "half"
    write_file("g", "mine")
    write_file("fate", "")
    if each(false, true) {
      declare(steps[..1])
      expect outcomes("-t p", exit_code: 1) == "blocked r"
      return
    }

    expect account_of("-t p") == [
      "ran     r: it had no earlier success; then again because it read g before a had made it",
      "ran     a: its last run was interrupted",
      "4 steps, 2 ran, 2 not needed",
    ]
    expect read_file("g") == "whole" and read_file("p") == "whole"
  })
}

test "each link's maker is needed, but not the maker of where a stale link led" with scenarios {
  steps = [
    step("use", "read alias; write result", "alias", "result"),
    step("outer", "link middle alias", "", "alias"),
    step("inner", "link new middle", "", "middle"),
    step("new", "say new; write new", "", "new"),
    step("old", "say old; write old", "", "old"),
  ]

  with_project(steps, () => {
    as_user(each("#", "link old alias"))
    expect outcomes("-t use") == "ran use, ran outer, ran inner, ran new"
    expect read_file("result") == "new"
  })
}

test "an output that links to another step's brings in that step, and then follows its changes"
    with scenarios {
  steps = [
    step("use", "read lib; write o; report o", "lib", "o"),
    step("alias", "link lib.1 lib", "", "lib"),
    step("library", "read src; write lib.1", "src", "lib.1"),
    step("other", "fail", "", ""),
  ]

  with_project(steps, () => {
    write_file("src", "1")
    expect account_of("-t use") == [
      "ran     use: it had no earlier success",
      "ran     alias: it had no earlier success; then again because it read lib.1 before library had made it",
      "ran     library: it had no earlier success",
      "4 steps, 3 ran, 1 not needed",
    ]
    write_file("src", "2")
    expect account_of("-t o") == [
      "ran     use: input lib changed",
      "ran     alias: input lib.1 changed",
      "ran     library: input src changed",
      "4 steps, 3 ran, 1 not needed",
    ]
    expect read_file("o") == "2"
  })
}

test "a target that's a skipped link isn't left leading to a stale or half-written file"
    with scenarios {
  alias = step("alias", "link lib.1 lib", "", "lib")
  with_project([alias], () => {
    write_file("lib.1", "by hand")
    _ = build()
    if each(false, true) {
      declare([alias, step("library", "say made; write lib.1", "", "lib.1")])
      expect outcomes("-t lib") == "skipped alias, ran library"
      as_user("read lib; write seen")
      expect read_file("seen") == "made"
    } else {
      declare([alias, step("library", "say half; write lib.1; die", "", "lib.1")])
      expect outcomes("-t lib", exit_code: 1) == "skipped alias, failed library"
    }
  })
}

test "an input that's linked elsewhere during the build brings in its new maker" with scenarios {
  steps = [
    step("use", "read out/a; write result", "stamp out/a", "result"),
    step("configure", "link release out; write stamp", "", "stamp"),
    step("gen", "say fresh; write release/a", "", "release/a"),
  ]

  with_project(steps, () => {
    write_file("release/a", "stale")
    expect outcomes("-t use") == "ran use, ran configure, ran gen"
    expect read_file("result") == "fresh"
  })
}

test "a build that's stopped accounts for needed steps that have had no turn" with scenarios {
  steps = [
    step("slow", "sleep 10; write s", "", "s"),
    step("use", "include h; write result", "s", "result"),
    step("gen", "write h", "tool", "h"),
    step("tool", "write tool", "", "tool"),
    step("other", "write o", "", "o"),
  ]

  with_project(steps, () => {
    _ = build()
    remove_file("s")
    process = start_command("-j 1 -t use")
    wait(1s)
    process.signal(:int)
    expect process.wait_for_exit(5s) == 130
    expect process.stdout().lines()[1..] == [
      "stopped use: the build was stopped first",
      "stopped gen: the build was stopped first",
      "stopped tool: the build was stopped first",
      "5 steps, 4 stopped, 1 not needed",
    ]
  })
}

fn declare_with_default(targets: [Text], steps: [Step]) {
  write_file(
    "build.json",
    "\{\"default\": {json.encode(targets)}, \"steps\": {json.encode(steps)}}",
  )
}

test "--all with -t is refused, and so is a wrong default, even if it isn't used" with scenarios {
  steps = [step("a", "write a", "", "a")]
  with_project(steps, () => {
    expect account_of("--all -t a", exit_code: 2) == []
    arguments = each("", "--all", "-t a")
    declare_with_default([], steps)
    expect account_of(arguments, exit_code: 2) == []
    declare_with_default(["a", "nope"], steps)
    expect run_command(arguments)
      == CommandResult { exit_code: 2, stderr: "rebuild: no step or output matches nope\n" }
    expect read_file("a") is none
  })
}

test "a project is built a target at a time, by default, and as a whole" with scenarios {
  steps = [
    step("cc", "follow m.c; write out/m.o", "m.c", "out/m.o"),
    step("link", "read out/m.o; write bin/app", "out/m.o", "bin/app"),
    step("header", "follow v.txt; write gen/v.h", "v.txt", "gen/v.h"),
    step("manual", "read gen/v.h; write doc/html/index", "gen/v.h", "doc/html/index"),
    step("lint", "read m.c; write docs/lint", "m.c", "docs/lint"),
  ]

  with_project(steps, () => {
    declare_with_default(["./bin/app"], steps)
    write_file("m.c", "include gen/v.h")
    write_file("v.txt", "say 1")
    expect account_of("-t link") == [
      "ran     cc: it had no earlier success; then again because it read gen/v.h before header had made it",
      "ran     link: it had no earlier success",
      "ran     header: it had no earlier success",
      "5 steps, 3 ran, 2 not needed",
    ]
    expect read_file("bin/app") == "1" and read_file("doc/html/index") is none

    write_file("v.txt", "say 2")
    expect account_of("-t doc") == [
      "ran     header: input v.txt changed",
      "ran     manual: it had no earlier success",
      "5 steps, 2 ran, 3 not needed",
    ]
    expect read_file("bin/app") == "1" and read_file("doc/html/index") == "2"

    expect account_of("") == [
      "ran     cc: input gen/v.h changed",
      "ran     link: input out/m.o changed",
      "skipped header: nothing changed",
      "5 steps, 2 ran, 1 skipped, 2 not needed",
    ]
    expect read_file("bin/app") == "2"

    write_file("v.txt", "fail")
    write_file("m.c", "include plain.h")
    write_file("plain.h", "3")
    expect account_of("--target bin/app") == [
      "ran     cc: input m.c changed",
      "ran     link: input out/m.o changed",
      "failed  header: exit code 1 (it had to run because input v.txt changed)",
      "5 steps, 2 ran, 1 failed, 2 not needed",
    ]
    expect account_of("-t lint -t nope", exit_code: 2) == []
    expect account_of("--all", exit_code: 1) == [
      "skipped cc: nothing changed",
      "skipped link: nothing changed",
      "failed  header: exit code 1 (it had to run because input v.txt changed)",
      "blocked manual: it needs gen/v.h from header, which failed",
      "ran     lint: it had no earlier success",
      "5 steps, 1 ran, 2 skipped, 1 failed, 1 blocked",
    ]
  })
}
