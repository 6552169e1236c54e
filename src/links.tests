// Builds whose files are reached through links, which the user or the steps make and change.
import server/scenarios { read_file, run_command, write_file }
import ./plan { Step }
import ./project { build, declare, expect_nothing_to_do, in_empty_project, step, with_project }

// Sends what's written in out/ to `folder`.
fn configure(folder: Str) -> Step {
  step("configure", "remove out; link {folder} out; say {folder}; write stamp", "", "stamp")
}

test "a step waits for an output whose folder is linked elsewhere during the build" with scenarios {
  in_empty_project(() => {
    write_file("release/a", "stale")
    declare([
      configure("release"),
      step("use", "read out/a; write result", "stamp out/a", "result"),
      step("gen", "say fresh; write out/a", "stamp", "out/a"),
    ])
    _ = build("-j 1")
    expect read_file("result") == "fresh"
  })
}

type Folder = debug | release

table Spelling | name_of_a: Str {
  plain        | "out/a"
  dotted       | "./out//a"
  absolute     | "/here/out/a"
  file_link    | "alias"
  folder_link  | "top/out/a"
}

// One build, which sends out/ to a folder, makes out/a there and reads it.
data Round {
  folder: Folder,
  spelling: Spelling,
  is_declared: Bool,
  is_reader_first: Bool,
  is_serial: Bool,
  is_read_back: Bool,  // Its maker reports out/a too.
}

type Rounds = List<Round> where it.size <= 12

test "an output is made before it's used, wherever its folder is sent" (rounds: Rounds)
    with scenarios {
  set_time_limit(120s)
  in_empty_project(() => {
    for folder in Folder.all { write_file("{folder.name}/a", "stale") }
    declare([step("user", "link out/a alias; link /here top", "", "")])
    _ = build()
    for number, round in rounds {
      name = round.spelling.name_of_a
      reader = if round.is_declared {
        step("use", "read {name}; write result", "stamp {name}", "result")
      } else {
        step("use", "include {name}; write result", "stamp", "result")
      }

      read_back = if round.is_read_back { "report out/a" } else { "" }
      maker = step("gen", "sleep 1; say {number}; write out/a; {read_back}", "stamp", "out/a")
      steps: List<Step> = if round.is_reader_first { [reader, maker] } else { [maker, reader] }
      declare([configure(round.folder.name)] + steps)
      _ = build(if round.is_serial { "-j 1" } else { "-j 3" })
      expect read_file("result") == "{number}"
      expect_nothing_to_do()
    }
  })
}

test "a folder's link that's changed during the run that first reports a file in it is noticed"
    with scenarios {
  in_empty_project(() => {
    for folder in Folder.all { write_file("{folder.name}/a", folder.name) }
    declare([configure("debug")])
    _ = build()
    declare([
      step("use", "include out/a; sleep 2; write result", "", "result"),
      step("editor", "sleep 1; remove out; link release out", "", ""),
    ])
    _ = build()
    expect read_file("result") == "release"
  })
}

test "a link's target that's edited or replaced during the run is noticed, as is a new target"
    with scenarios {
  // The file `older` was written before the build, so its own time gives nothing away.
  edit_file = each(
    "remove source; say two; write source",
    "rename older source",
    "remove alias; link older alias",
  )
  declared = each("", "alias")
  with_project([step("setup", "link source alias", "", "")], () => {
    write_file("source", "one")
    write_file("older", "two")
    _ = build()
    declare([
      step("a", "include alias; sleep 2; write a", declared, "a"),
      step("editor", "sleep 1; {edit_file}", "", ""),
    ])
    expect build()[0].ends_with("again because alias may have changed during its last run")
    expect read_file("a") == "two"
  })
}

test "a file that a step reads through a link of its own making is an input" with scenarios {
  linker = step("a", "link gen/h alias; include alias; write a", "", "a alias")
  generator = step("gen", "sleep 2; read source; write gen/h", "source", "gen/h")
  with_project([linker, generator], () => {
    write_file("source", "one")
    if each(false, true) { write_file("gen/h", "stale") }
    _ = build("-j 1")
    expect read_file("a") == "one"
    expect build() == ["skipped a: nothing changed", "skipped gen: nothing changed"]
    write_file("source", "two")
    _ = build("-j 1")
    expect read_file("a") == "two"
  })
}

test "a step that reads through its own link waits for the maker of the next link" with scenarios {
  reader = step("use", "link middle alias; include alias; write result", "", "alias result")
  in_empty_project(() => {
    for version in ["one", "two"] {
      write_file(version, version)
      declare([reader, step("pick", "link {version} middle", "", "middle")])
      _ = build("-j 1")
      expect read_file("result") == version
    }
  })
}

test "a link to a step's own output is an input, which the user may replace" with scenarios {
  reader = step("use", "say usual; write usual; include config; write result", "", "usual result")
  in_empty_project(() => {
    for change in ["link usual config", "remove config; say mine; write config"] {
      declare([step("user", change, "", "")])
      _ = build()
      declare([reader])
      _ = build()
    }

    expect read_file("result") == "mine"
  })
}

test "a reported name that comes to lead through the step's own link still waits" with scenarios {
  steps = [
    step("use", "link h alias; include name; write result", "", "alias result"),
    step("gen", "read source; write h", "source", "h"),
  ]

  in_empty_project(() => {
    for file in ["source", "h", "name"] { write_file(file, "one") }
    declare(steps)
    _ = build("-j 1")
    declare([step("user", "remove name; link alias name", "", "")])
    _ = build()
    write_file("source", "two")
    declare(steps)
    _ = build("-j 1")
    expect read_file("result") == "two"
  })
}

type Owner = user | other_step | reader

// A step reports file0. Each file is a link to the next, but for the last. A link that's diverted
// leads to a source of its own instead.
data Chain {
  owners: List<Owner>,
  diverted: List<Bool>,
  version: Int = 0,  // what the last file holds
  is_reader_first: Bool,
  declares_targets: Bool,  // A step that makes a link has its target as an input.
}

fn Chain.text(self) -> Text {
  if @diverted.find(true) is some(at) { "decoy{at}" } else { "{@version}" }
}

fn Chain.target(self, at: Int) -> Text {
  if @diverted[at] { "decoy{at}" } else { "file{at + 1}" }
}

fn Chain.command(self, at: Int) -> Text {
  if at == @diverted.size { return "say {@version}; write file{at};" }
  "link {@target(at)} file{at};"
}

// A step can't link to the reader's output and be read by it too, so the user makes those links.
fn Chain.owner(self, at: Int) -> Owner {
  if @owners[at] is :other_step and @owners[at..].has(:reader) { :user } else { @owners[at] }
}

fn Chain.check_build(self, jobs: Str) {
  var by_user = "#;", by_reader = "", outputs = "result", steps = List<Step>()
  for at in 0..@owners.size {
    write_file("decoy{at}", "decoy{at}")
    match @owner(at) {
      :user => by_user += "remove file{at}; {@command(at)}"
      :other_step => {
        input = if @declares_targets and at < @diverted.size { @target(at) } else { "" }
        steps.push(step("make{at}", "sleep 1; {@command(at)}", input, "file{at}"))
      }
      :reader => {
        by_reader += @command(at)
        outputs += " file{at}"
      }
    }
  }

  declare([step("user", "{by_user} fail", "", "")])
  _ = build(exit_code: 1)  // It fails so that it's never skipped.
  reader = step("use", "{by_reader} include file0; write result", "", outputs)
  steps.insert(if @is_reader_first { 0 } else { steps.size }, reader)
  declare(steps)
  _ = build(jobs)
  expect read_file("result") == @text()
  expect_nothing_to_do()
}

type Owners = List<Owner> where 1 <= it.size <= 4
type Changes = List<u8> where it.size <= 12  // Each one takes three builds.

test "a step ends up with what its input leads to, whoever makes and changes each link" (
  owners: Owners,
  changes: Changes,
  is_reader_first: Bool,
  declares_targets: Bool,
  is_serial: Bool,
) with scenarios {
  set_time_limit(120s)
  jobs = if is_serial { "-j 1" } else { "-j 3" }
  in_empty_project(() => {
    diverted = List.filled(owners.size - 1, false)
    var chain = Chain { owners, diverted, is_reader_first, declares_targets }
    chain.check_build(jobs)
    for change in changes {
      at = Int(change) % owners.size
      if at < chain.diverted.size {
        chain.diverted[at] = not chain.diverted[at]
      } else {
        chain.version += 1
      }

      chain.check_build(jobs)
    }
  })
}

test "a step that only links to another's output doesn't fail while that's being made"
    with scenarios {
  in_empty_project(() => {
    declare([
      step("library", "sleep 1; say one; write lib.1", "", "lib.1"),
      step("alias", "link lib.1 lib", "", "lib"),
      step("use", "read lib; write result", "lib", "result"),
    ])
    _ = build()
    expect read_file("result") == "one"
  })
}

test "a folder that's swapped during the run that first reports a file in it is noticed"
    with scenarios {
  in_empty_project(() => {
    write_file("include/a", "old")
    write_file("next/a", "new")
    declare([
      step("use", "include include/a; sleep 2; write result", "", "result"),
      step("editor", "sleep 1; rename include last; rename next include", "", ""),
    ])
    _ = build()
    expect read_file("result") == "new"
  })
}

type Depth = Int where 1 <= it <= 4
type Swap = by_rename | by_link

test "a step ends up with the new file, whichever part of its name is replaced while it runs" (
  depth: Depth,
  swap: Swap,
  is_declared: Bool,
  is_through_link: Bool,
) with scenarios {
  parts = ["a", "b", "c", "file"]
  replaced = parts[..depth].join("/")
  name = if is_through_link { "alias" } else { "a/b/c/file" }
  replace = match swap {
    :by_rename => "rename next/{replaced} {replaced}"
    :by_link => "link /here/next/{replaced} {replaced}"
  }

  in_empty_project(() => {
    write_file("a/b/c/file", "old")
    write_file("next/a/b/c/file", "new")
    declare([step("user", "link a/b/c/file alias", "", "")])
    _ = build()
    declare([
      step(
        "use",
        "include {name}; sleep 2; write result",
        if is_declared { name } else { "" },
        "result",
      ),
      step("editor", "sleep 1; rename {replaced} last; {replace}", "", ""),
    ])
    _ = build()
    expect read_file("result") == "new"
    expect_nothing_to_do()
  })
}

test "new files in the folders above a reported file don't make its step run twice" with scenarios {
  in_empty_project(() => {
    write_file("a/b/file", "one")
    declare([step("use", "include a/b/file; write x; write a/x; write a/b/x", "", "x a/x a/b/x")])
    expect build() == ["ran use: it had no earlier success"]
  })
}

test "no output can be on the way to the build file" with scenarios {
  output =
    each("plan.json", "top", "top/middle.json", "middle.json", "build.json", "top/build.json")
  in_empty_project(() => {
    links = "link /here top; link top/middle.json plan.json; link build.json middle.json"
    declare([step("user", links, "", "")])
    _ = build()
    declare([step("a", "fail", "", output)])
    refused = run_command("plan.json")
    expect refused.exit_code == 2 and refused.stderr.contains("which the builder itself uses")
  })
}

test "steps that wait for each other aren't blocked if a link has since broken their cycle"
    with scenarios {
  reader = step("a", "include alias; write a", "", "a")
  in_empty_project(() => {
    declare([step("user", "link b alias", "", "")])
    _ = build()
    declare([
      reader,
      step("b", "write b", "", "b"),
      step("c", "include d; write c", "", "c"),
      step("d", "write d", "", "d"),
    ])
    _ = build()
    declare([
      reader,
      step("b", "read a; write b", "a", "b"),
      step("c", "say new; write c", "", "c"),
      step("d", "write d", "c", "d"),
      step("editor", "sleep 1; remove alias; link c alias", "", ""),
    ])
    _ = build()
    expect read_file("b") == "new"
  })
}
