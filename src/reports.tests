// Builds whose commands remove their reports, or put something else in their place.
import server/scenarios { main_host, read_file, start_command, wait, write_file }
import ./project { build, declare, step, with_project }

test "a source that a stopped run linked its report to is left alone" with scenarios {
  (report, deps) = each(("$READS", "h\n"), ("$DEPFILE", "o: h\n"))
  command = "remove {report}; link /here/deps.txt {report}; sleep 2; read h; write o"
  with_project([step("a", command, "deps.txt", "o")], () => {
    write_file("deps.txt", deps)
    write_file("h", "1")
    _ = build()
    write_file("h", "2")
    process = start_command("")
    wait(1s)
    process.signal(:int)
    expect process.wait_for_exit(5s) == 130
    expect build() == ["ran a: input h changed"]
    expect read_file("deps.txt") == deps and read_file("o") == "2"
  })
}

test "a file that one report names is made, though the other is gone or cut short" with scenarios {
  steps = [
    step("c", "report g.h; read_or g.h remove $DEPFILE; write out/c", "", "out/c"),
    step("d", "report h.h; read_or h.h depfile out/d; write out/d", "", "out/d"),
    step("e", "depfile out/e: k.h; read_or k.h remove $READS; write out/e", "", "out/e"),
  ]

  makers = ["g", "h", "k", "z"].map(name => step(name, "write {name}.h", "", "{name}.h"))
  with_project(steps + makers, () => {
    expect build("-j 1 -t out") == [
      "ran c: it had no earlier success; then again because it read g.h before g had made it",
      "ran d: it had no earlier success; then again because it read h.h before h had made it",
      "ran e: it had no earlier success; then again because it read k.h before k had made it",
      "ran g: it had no earlier success",
      "ran h: it had no earlier success",
      "ran k: it had no earlier success",
    ]
  })
}

// What a command puts at the place AT.
table Thing     | can_be_read: Bool | actions: Str {
  nothing       | false             | ""
  file          | true              | "say junk:; write AT"
  file_link     | true              | "link /here/source AT"
  folder_link   | false             | "link /here/mine AT"
  dangling_link | false             | "link /here/unmade AT"
  looping_link  | false             | "link AT AT"
  null_link     | true              | "link /dev/null AT"
  hard_link     | true              | "hard_link source AT"
  pipe          | false             | "pipe AT"
  folder        | false             | "folder AT; link /here/source AT/file; link /here/mine AT/folder"
}

fn Thing.put_at(self, place: Str) -> Text { "remove_tree AT; {@actions};".replace("AT", place) }

table End   | last_action: Str {
  success   | ""
  failure   | "fail"
  death     | "die"
  timeout   | "sleep 100"
  interrupt | "sleep 100"
  kill      | "sleep 100"
}

// One build, with a command that may replace each report, and then the folder that they're in.
data Round { list: Thing?, rules: Thing?, folder: Thing?, end: End, is_serial: Bool }
type Rounds = List<Round> where it.size <= 4

fn Round.command(self) -> Text {
  replaced = [(@list, "$READS"), (@rules, "$DEPFILE"), (@folder, "$REPORTS")]
  replaced.filter_map(((thing, place)) => thing?.put_at(place)).join("") + @end.last_action
}

fn my_files() -> Map<Text, List<u8>> {
  var files = Map<Text, List<u8>>()
  main_host().edit_disk(disk => { files = disk.files })
  files.retain((name, _) => not name.contains(".rebuild") and not name.ends_with("build.json"))
  files
}

test "whatever commands put in place of their reports, my files stay, and later builds work" (
  rounds: Rounds,
) with scenarios {
  set_time_limit(120s)
  with_project([], () => {
    for file in ["source", "mine/0.reads", "mine/0.d", "mine/1.d"] { write_file(file, "# mine\n") }
    before = my_files()
    for at, round in rounds {
      declare([
        step("a", "# {at}; sleep 1; {round.command()}", "", ""),
        step("b", "# {at}", "", ""),
      ])
      process = start_command("--timeout 10 -j {if round.is_serial { 1 } else { 2 }}")
      wait(5s)
      if round.end is :interrupt { process.signal(:int) }
      if round.end is :kill { process.signal(:kill) }
      exit_code = process.wait_for_exit(5m)
      expect my_files() == before
      expect exit_code is some(0 | 1 | 130 | 137)
    }

    declare([step("a", "report source", "", ""), step("b", "depfile b: source", "", "")])
    _ = build()
    expect my_files() == before
  })
}

// How a command reports g.h, and the report that it doesn't use.
table Way | action: Str      | other: Str {
  list    | "report g.h"     | "$DEPFILE"
  rules   | "depfile o: g.h" | "$READS"
}

test "a step that read a stale file runs again, whatever becomes of its other report"
    with scenarios {
  set_time_limit(120s)
  way = each(Way.all)
  thing = each(Thing.all)
  end = each(End.success, :failure, :death, :timeout)
  steps = [
    step("a", "{way.action}; follow g.h; write o", "", "o"),
    step("g", "quote say fresh; write g.h", "", "g.h"),
  ]

  with_project(steps, () => {
    for file in ["source", "mine/file"] { write_file(file, "# mine\n") }
    write_file("g.h", thing.put_at(way.other) + end.last_action)
    expect build("-t a --timeout 10") == [
      "ran a: it had no earlier success; then again because it read g.h before g had made it",
      "ran g: it had no earlier success",
    ]
    expect read_file("o") == "fresh"
  })
}

test "a step that read nothing stale fails after one run, just if a report can't be read"
    with scenarios {
  way = each(Way.all)
  thing = each(Thing.all)
  command = "{way.action}; {thing.put_at(way.other)} say x; write runs"
  with_project([step("a", command, "", "")], () => {
    // A list of names takes "junk:" and "# mine" for files, and a missing one would cost a run.
    for file in ["g.h", "source", "mine/file", "junk:", "# mine"] { write_file(file, "# mine\n") }
    if thing.can_be_read {
      expect build() == ["ran a: it had no earlier success"]
    } else {
      expect build(exit_code: 1)[0].starts_with("failed a: its report can't be read")
    }

    expect read_file("runs") == "x"
  })
}
