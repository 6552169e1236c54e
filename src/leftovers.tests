// Builds that follow an interrupted run, whose step may no longer make what it left.
import server/scenarios { read_file, run_command, write_file }
import ./main
import ./project { build, declare, step }

fn in_empty_project(scene: fn()) {
  scenarios.run(main.main, autostart: false, other_programs: _ => project.shell(), scene)
}

const abandoned = "it needs g from a, which was interrupted and no longer makes it"

test "a half-written file isn't trusted once its step is gone, until the user writes it"
    with scenarios {
  a = step("a", "say half; write g; die", "", "g")
  b = step("b", "read g; write o", "g", "o")
  r = step("r", "include g; write p", "", "p")
  x = step("x", "say q; write q", "", "q")
  in_empty_project(() => {
    declare([a, b, x])
    expect build("-j 1", exit_code: 1)[1] == "blocked b: it needs g from a, which failed"
    declare([b, x])
    expect build("-j 1", exit_code: 1) == ["blocked b: {abandoned}", "skipped x: nothing changed"]
    declare([b, r, x])
    expect run_command("-j 1").stdout.lines() == [
      "blocked b: {abandoned}",
      "blocked r: {abandoned} (it had to run because it had no earlier success)",
      "skipped x: nothing changed",
      "3 steps, 1 skipped, 2 blocked",
    ]
    expect read_file("g") == "half"

    write_file("g", "mine")
    expect build("-j 1") == [
      "ran b: it had no earlier success",
      "ran r: input g changed",
      "skipped x: nothing changed",
    ]
    expect read_file("o") == "mine" and read_file("p") == "mine"
  })
}
