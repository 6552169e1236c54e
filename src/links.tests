// Builds whose files are reached through links, which the user or the steps make and change.
import server/scenarios { read_file, write_file }
import ./main
import ./plan { Step }
import ./project { build, declare, step }

fn in_empty_project(scene: fn()) {
  scenarios.run(main.main, autostart: false, other_programs: _ => project.shell(), scene)
}

// Sends what's written in out/ to `folder`.
fn configure(folder: Str) -> Step {
  step("configure", "remove out; link {folder} out; say {folder}; write stamp", "", "stamp")
}

test "a step waits for an output whose folder is linked elsewhere during the build" with scenarios {
  in_empty_project(() => {
    write_file("release/a", "stale")
    declare([
      configure("release"),
      step("use", "read out/a; write result", "stamp out/a", "result"),
      step("gen", "say fresh; write out/a", "stamp", "out/a"),
    ])
    _ = build("-j 1")
    expect read_file("result") == "fresh"
  })
}
