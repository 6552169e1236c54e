// Builds whose steps have time limits.
import server/scenarios { read_file, remove_file, run_command, start_command, write_file }
import ./plan { Step, Timeout }
import ./project { build, declare, step, with_project }

const first_run = "(it had to run because it had no earlier success)"

fn limited(timeout: Timeout, unlimited: Step) -> Step { Step { ..unlimited, timeout } }

test "a step that times out fails after one run, and blocks only the steps that need it"
    with scenarios {
  steps = [
    limited(1, step("fetch", "say x; write tries; sleep 30; write g", "", "g")),
    step("use", "read g; write p", "g", "p"),
    step("lint", "say ok", "", ""),
  ]

  with_project(steps, () => {
    expect build("-j 1", exit_code: 1) == [
      "failed fetch: timed out after 1 s {first_run}",
      "blocked use: it needs g from fetch, which failed",
      "ran lint: it had no earlier success",
    ]
    expect read_file("tries") == "x"
  })
}

test "a wrong timeout is refused, even on a step that isn't needed" with scenarios {
  with_project([], () => {
    write_file(
      "build.json",
      `{"steps": [{"name": "a", "command": "write a"}, `
        + `{"name": "b", "command": "fail", "timeout": `
        + each("0", "1.5", `"30"`)
        + "}]}",
    )
    refused = run_command("-t a")
    expect refused.exit_code == 2 and refused.stdout == "" and refused.stderr.contains("timeout")
    expect read_file("a") is none
  })
}

test "a new limit reruns nothing, but a timed-out run's outputs are leftovers" with scenarios {
  maker = step("a", "say whole; write g; sleep 10", "", "g")
  with_project([maker], () => {
    _ = build()
    declare([limited(5, maker)])
    expect build() == ["skipped a: nothing changed"]
    remove_file("g")
    expect build(exit_code: 1)
      == ["failed a: timed out after 5 s (it had to run because output g was missing)"]
    expect read_file("g") == "whole"
    declare([step("b", "read g", "g", "")])
    expect build(exit_code: 1)
      == ["blocked b: it needs g from a, which was interrupted and no longer makes it"]
    declare([limited(20, maker)])
    expect build() == ["ran a: its last run was interrupted"]
  })
}

test "a step that hangs on a stale file runs again, with its whole limit" with scenarios {
  steps = [
    limited(5, step("a", "obey script; sleep 4", "", "")),
    step("gen", "quote say ok; write script", "", "script"),
  ]

  with_project(steps, () => {
    write_file("script", "sleep 30")
    expect build("-j 1")[0].ends_with("again because it read script before gen had made it")
  })
}

test "--timeout is the limit for each step that has none of its own" with scenarios {
  steps = [
    limited(86_400, step("slow", "sleep 90", "", "")),
    limited(2, step("short", "sleep 30", "", "")),
    step("hang", "sleep 90", "", ""),
  ]

  with_project(steps, () => {
    expect build("-j 3 --timeout 60", exit_code: 1) == [
      "ran slow: it had no earlier success",
      "failed short: timed out after 2 s {first_run}",
      "failed hang: timed out after 60 s {first_run}",
    ]
  })
}

test "the longest limit is given without commas, and by default there's none" with scenarios {
  with_project([step("a", "sleep 90000", "", "")], () => {
    process = start_command("--timeout 86400")
    expect process.wait_for_exit(26h) == 1
    expect process.stdout() == "failed  a: timed out after 86400 s {first_run}\n1 step, 1 failed\n"
    expect start_command("").wait_for_exit(26h) == 0
  })
}

test "waiting for an input or a free job uses none of the limit" with scenarios {
  steps = [
    step("a", "sleep 2; write a", "", "a"),
    step("b", "sleep 2", "", ""),
    step("c", "sleep 2", "", ""),
    step("d", "sleep 2", "a", ""),
  ]

  with_project(steps, () => {
    expect build("-j {each(1, 4)} --timeout 3").count(line => line.starts_with("ran")) == 4
  })
}

test "a wrong --timeout is refused, and --help describes it" with scenarios {
  with_project([step("a", "write a", "", "a")], () => {
    refused = run_command("--timeout " + each("0", "-1", "86401", "1.5", "30s", "null", ""))
    expect refused.exit_code == 2 and refused.stdout == "" and refused.stderr.contains("timeout")
    expect read_file("a") is none
    expect run_command("--help").stdout.contains("--timeout N")
  })
}
