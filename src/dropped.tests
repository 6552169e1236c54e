// Builds in which a step reports one of its own outputs, which is then dropped from its outputs.
import server/scenarios { read_file, write_file }
import ./main
import ./project { build, declare, step }

fn in_empty_project(scene: fn()) {
  scenarios.run(main.main, autostart: false, other_programs: _ => project.shell(), scene)
}

test "an edit is seen in a reported file that's no longer an output" with scenarios {
  command = "seed cfg 1; include cfg; write o"
  in_empty_project(() => {
    declare([step("a", command, "", "o cfg")])
    expect build("-j 1") == ["ran a: it had no earlier success"]
    declare([step("a", command, "", "o")])
    expect build("-j 1") == ["skipped a: nothing changed"]
    write_file("cfg", "2")
    expect build("-j 1") == ["ran a: input cfg changed"]
    expect read_file("o") == "2"
  })
}
