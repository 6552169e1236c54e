// These tests run the real main on a simulated machine.
import server/scenarios { CommandResult, run_command, write_file }

test "a build file that's missing or wrong is refused" with scenarios {
  scenarios.run(main, autostart: false, () => {
    expect run_command("")
      == CommandResult { exit_code: 2, stderr: "rebuild: \"build.json\": no such file or folder\n" }
    write_file("other.json", `{"steps": [{"name": " ", "command": "true"}]}`)
    refused = run_command("other.json")
    expect refused.exit_code == 2 and refused.stderr.contains(`"steps[0].name": can't be blank`)
  })
}
