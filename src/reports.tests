// Builds whose commands remove their reports, or put something else in their place.
import server/scenarios { read_file, start_command, wait, write_file }
import ./main
import ./plan { Step }
import ./project { build, declare, step }

fn with_project(steps: [Step], scene: fn()) {
  scenarios.run(main.main, autostart: false, other_programs: _ => project.shell(), () => {
    declare(steps)
    scene()
  })
}

test "a source that a stopped run linked its report to is left alone" with scenarios {
  (report, deps) = each(("$READS", "h\n"), ("$DEPFILE", "o: h\n"))
  command = "remove {report}; link /here/deps.txt {report}; sleep 2; read h; write o"
  with_project([step("a", command, "deps.txt", "o")], () => {
    write_file("deps.txt", deps)
    write_file("h", "1")
    _ = build()
    write_file("h", "2")
    process = start_command("")
    wait(1s)
    process.signal(:int)
    expect process.wait_for_exit(5s) == 130
    expect build() == ["ran a: input h changed"]
    expect read_file("deps.txt") == deps and read_file("o") == "2"
  })
}
