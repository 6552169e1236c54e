// rebuild [FILE]
//
// Checks the build file, and lists its steps.
import cli
import io
import ./plan

// Runs the steps of a build that are out of date.
data Options {
  file: cli.File?,  // the build file, if it isn't build.json
}

Options is cli.Cli { file as "FILE" }

fn main() -> u8 {
  options = cli.read<Options>("rebuild") catch e { return cli.report(e) }
  file: Path = options.file?.path() else "build.json"
  source = io.read(file) catch e { return io.report(2, "rebuild: {e}") }
  steps = plan.parse(source) catch e { return io.report(2, "rebuild: {file.display()}: {e}") }
  for step in steps { Console.print(step.name) }
  0
}
