// Builds that follow an interrupted run, whose step may no longer make what it left.
import server/scenarios {
  HostProcess, power_loss, read_file, remove_file, run_command, start_command, wait, write_file,
}
import ./plan { Step }
import ./project {
  account_lines, as_user, build, declare, expect_nothing_to_do, in_empty_project, step,
}

const needs_leftover = "it needs g from a, which was interrupted and no longer makes it"

test "a leftover blocks its readers once its step is gone, until the user writes it"
    with scenarios {
  a = step("a", "say half; write g; die", "", "g")
  b = step("b", "read g; write o", "g", "o")
  r = step("r", "include g; write p", "", "p")
  x = step("x", "say q; write q", "", "q")
  in_empty_project(() => {
    declare([a, b, x])
    expect build("-j 1", exit_code: 1)[1] == "blocked b: it needs g from a, which failed"
    declare([b, x])
    expect build("-j 1", exit_code: 1)
      == ["blocked b: {needs_leftover}", "skipped x: nothing changed"]
    declare([b, r, x])
    expect run_command("-j 1").stdout.lines() == [
      "blocked b: {needs_leftover}",
      "blocked r: {needs_leftover} (it had to run because it had no earlier success)",
      "skipped x: nothing changed",
      "3 steps, 1 skipped, 2 blocked",
    ]
    expect read_file("g") == "half"

    write_file("g", "mine")
    expect build("-j 1") == [
      "ran b: it had no earlier success",
      "ran r: input g changed",
      "skipped x: nothing changed",
    ]
    expect read_file("o") == "mine" and read_file("p") == "mine"
  })
}

// The file out/g is made by either of two steps, or by none.
type Maker = a | renamed | dropped | taken_out

table Spelling | name_of_g: Str {
  plain        | "out/g"
  dotted       | "./out//g"
  folder_link  | "linked/g"
}

// What a maker's command does after writing. It learns that from a file that it doesn't report.
table Fate      | action: Str | is_interrupted: Bool {
  succeeds      | ""          | false
  fails         | "fail"      | false
  dies          | "die"       | true
  build_stopped | "sleep 60"  | true
  build_killed  | "sleep 60"  | true
}

table Reader       | command: Str                   | inputs: Str | name_of_g: Str {
  declares         | "read out/g; write o"          | "out/g"     | "out/g"
  reports          | "include out/g; write o"       | ""          | "out/g"
  reports_absolute | "include /here/out/g; write o" | ""          | "/here/out/g"
  declares_link    | "read alias; write o"          | "alias"     | "alias"
}

data Build { maker: Maker, spelling: Spelling, fate: Fate, reader: Reader, is_reader_first: Bool }

type Event = build(Build) | write | touch | remove | chmod
type Events = List<Event> where it.size <= 16

// A leftover blocks its readers until it's made again, or is missing in a build where no step makes
// it, or is handled after such a build. Everyone writes the same bytes, so they give nothing away.
data Model {
  interrupted: Text? = none,  // the step whose run left the file, while it's a leftover
  is_noted: Bool = false,
  is_handled: Bool = false,  // The user has written, touched or removed it since.
}

fn is_there() -> Bool { read_file("out/g") is not none }

fn Build.making_step(self) -> Step? {
  command = "say same; write out/g; follow fate"
  match @maker {
    :a | :renamed => step(@maker.name, command, "", @spelling.name_of_g)
    :dropped | :taken_out => none
  }
}

fn Build.run(self) -> HostProcess {
  write_file("fate", @fate.action)
  var steps = List<Step>()
  if @making_step() is some(maker) { steps.push(maker) }
  if @maker is :dropped { steps.push(step("a", "write other", "", "other")) }
  reader = step("use", @reader.command, @reader.inputs, "o")
  steps.insert(if @is_reader_first { 0 } else { steps.size }, reader)
  declare(steps)

  process = start_command("-j 1")
  wait(10s)
  if process.exit_code() is none {
    process.signal(if @fate is :build_killed { :kill } else { :term })
  }

  expect process.wait_for_exit(10s) is not none
  process
}

fn Model.check(edit self, build: Build) {
  if @is_noted and @is_handled { self = Model {} }
  if build.making_step() is none and not is_there() { self = Model {} }

  process = build.run()
  if build.making_step() is some(maker) {
    has_run = process.stderr().lines().has("running {maker.name}")
    expect has_run or @interrupted is none
    if has_run {
      self = Model { interrupted: if build.fate.is_interrupted { some(maker.name) } else { none } }
    }

    expect (process.exit_code() == 0) == (not has_run or build.fate is :succeeds)
    return
  }

  line = account_lines(process.stdout()).first_where(line => line.contains(" use: "))
    else panic("every step has a line")
  maker = @interrupted else {
    expect (process.exit_code() == 0) == is_there() and not line.contains("no longer makes it")
    return
  }

  need = "it needs {build.reader.name_of_g} from {maker}"
  expect line.starts_with("blocked use: {need}, which was interrupted and no longer makes it")
  expect process.exit_code() == 1
  if not @is_noted { self = Model { interrupted: maker, is_noted: true } }
}

fn Model.apply(edit self, event: Event) {
  match event {
    :build(build) => return @check(build)
    :chmod => return if is_there() { as_user("chmod out/g") }
    :touch if is_there() => as_user("touch out/g")
    :touch | :write => as_user("remove out/g; say same; write out/g")
    :remove => remove_file("out/g")
  }

  @is_handled = true
}

test "what an interrupted run left is a leftover until it's made again or the user handles it" (
  first: Build,
  events: Events,
) with scenarios {
  set_time_limit(120s)
  in_empty_project(() => {
    write_file("out/g", "same")
    as_user("link out linked; link out/g alias")
    var model = Model {}
    model.check(Build { ..first, maker: :a, fate: :succeeds })
    remove_file("out/g")
    model.check(Build { ..first, maker: :renamed })
    for event in events { model.apply(event) }
  })
}

fn reader() -> Step { step("b", "read g; write o", "g", "o") }

// Leaves g half written, and has a build note it.
fn leave_g(command: Str = "say half; write g") {
  declare([step("a", "{command}; die", "", "g")])
  _ = build(exit_code: 1)
  expect_g_left_over()
}

fn expect_g_left_over() {
  declare([reader()])
  expect build(exit_code: 1) == ["blocked b: {needs_leftover}"]
}

test "a leftover that's missing is a missing source at once, even if it was noted as missing"
    with scenarios {
  in_empty_project(() => {
    declare([step("a", "say half; write g; die", "", "g")])
    _ = build(exit_code: 1)
    remove_file("g")
    if each(false, true) {
      noted = `{"distrusted":["g",{"step":"a","noted":{}}]}`
      write_file(".rebuild/journal", noted + "\n")
    }

    declare([reader(), step("r", "report g", "", "")])
    ended = run_command("-j 1")
    expect ended.stderr == "running r\n"
    expect account_lines(ended.stdout)
      == ["blocked b: input g is missing, and no step makes it", "ran r: it had no earlier success"]
  })
}

test "a power cut doesn't bring back a leftover that was released as missing" with scenarios {
  in_empty_project(() => {
    declare([
      step("a", "say half; write out/sub/g; sync out/sub/g; sync out; die", "", "out/sub/g"),
    ])
    _ = build(exit_code: 1)
    declare([])
    as_user("remove out/sub/g;" + each("", "remove out/sub"))
    _ = build()
    power_loss()
    expect read_file("out/sub/g") is none
  })
}

test "a step that finishes without one of its old outputs keeps just that one as a leftover"
    with scenarios {
  in_empty_project(() => {
    declare([step("a", "write g; write h; die", "", "g h")])
    _ = build(exit_code: 1)
    declare([step("a", "write h", "", "h")])
    _ = build()
    declare([reader(), step("c", "read h", "h", "")])
    expect build(exit_code: 1)
      == ["blocked b: {needs_leftover}", "ran c: it had no earlier success"]
  })
}

test "a step runs again if another's interrupted run left its output, even with the same bytes"
    with scenarios {
  maker = step("first", "say half; write g", "", "g")
  in_empty_project(() => {
    declare([maker])
    _ = build()
    leave_g()
    declare([maker])
    expect build() == ["ran first: output g was left by an interrupted run of a"]
    expect build() == ["skipped first: nothing changed"]
  })
}

test "a step that only links to a leftover is blocked" with scenarios {
  in_empty_project(() => {
    leave_g()
    declare([step("alias", "link g lib", "", "lib")])
    expect build(exit_code: 1)[0].starts_with("blocked alias: {needs_leftover}")
  })
}

test "a link that was left stays a leftover when its target changes" with scenarios {
  in_empty_project(() => {
    write_file("target", "one")
    leave_g("link target g")
    write_file("target", "two")
    expect_g_left_over()
    as_user("remove g; link target g")
    expect build() == ["ran b: it had no earlier success"]
  })
}

test "a power cut doesn't pass for the user's edit" with scenarios {
  in_empty_project(() => {
    leave_g()
    power_loss()
    expect_g_left_over()
  })
}

test "a leftover is followed when its folder is moved and linked to" with scenarios {
  maker = step("a", "say half; write out/g; follow fate", "", "out/g")
  user = step("b", "read disk/g", "disk/g", "")
  in_empty_project(() => {
    write_file("fate", "die")
    declare([maker])
    _ = build(exit_code: 1)
    as_user("rename out disk; link disk out")
    declare([user])
    expect build(exit_code: 1)[0].ends_with("no longer makes it")
    write_file("fate", "")
    declare([maker])
    _ = build()
    declare([user])
    _ = build()
  })
}

test "a leftover is released once it's made again in a folder that a step has just linked"
    with scenarios {
  maker = step("a", "write out/g; follow fate", "stamp", "out/g")
  in_empty_project(() => {
    for file in ["stamp", "disk/other"] { write_file(file, "") }
    write_file("fate", "die")
    declare([maker])
    _ = build(exit_code: 1)
    write_file("fate", "")
    declare([
      step("configure", "rename out old; link disk out; write stamp", "", "stamp"),
      maker,
      step("b", "read out/g", "out/g", ""),
    ])
    _ = build()
    expect_nothing_to_do()
  })
}

test "whatever fails during a build, what it half wrote isn't read once its step is gone"
    with scenarios {
  set_time_limit(120s)
  in_empty_project(() => {
    declare([step("a", "say half; write g; sleep 1; say +half; write g; sync g", "", "g")])
    _ = simulate(() => run_command(""))

    // It syncs its output, because the simulation may also cut the power after this build.
    declare([step("b", "read g; write o; sync o", "g", "o")])
    ended = run_command("")

    // A command whose own write fails has ended by itself.
    has_failed = read_file(".rebuild/journal")?.contains(`"failed"`) == true
    if ended.exit_code == 0 and not has_failed { expect read_file("o") == "half+half" }
  })
}
