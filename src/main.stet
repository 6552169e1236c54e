// rebuild [FILE] [-j N] [-t TARGET]... [--all] [--timeout N]
//
// Runs the steps that the targets need and that are out of date, and prints an account of them.
import cli
import cores
import io
import ./builder { Builder }
import ./commands
import ./plan { Targets, Timeout }
import ./schedule { Jobs }
import ./signals { Listener }
import ./targets { Request }

// Runs the steps of a build that are out of date.
data Options {
  file: cli.File?,      // the build file, if it isn't build.json
  jobs: Jobs?,          // how many commands may run at once, if not one for each core
  targets: List<Text>,  // a step, an output or a folder of outputs to build
  all: Bool,            // build every step, despite the build file's default
  timeout: Timeout?,    // fail a step after N seconds (1 to 86400), if it has no "timeout"
} where not all or targets.is_empty(), "--all can't be used with -t"

Options is cli.Cli {
  file as "FILE", jobs as "-j --jobs", targets as "-t --target TARGET", timeout as "--timeout N"
}

fn Options.request(self) -> Request {
  if Targets.of(@targets) is some(given) { :only(given) } else if @all { :all } else { :usual }
}

fn run(options: Options, stop: Listener) -> u8 {
  file: Path = options.file?.path() else "build.json"
  source = io.read(file) catch e { return io.report(2, "rebuild: {e}") }
  var declared = plan.parse(source) catch e {
    return io.report(2, "rebuild: {file.display()}: {e}")
  }

  if options.timeout is some(limit) { declared.limit_steps(limit) }
  jobs = options.jobs else cores.count()
  var build = Builder.new(file.display(), declared, options.request(), jobs, stop) catch e {
    return io.report(2, "rebuild: {e}")
  }

  var exit_code: u8 = 0
  build.build() catch e {
    exit_code = match e {
      builder.Interrupted(_) => 3
      io.Error(cause) => io.report(3, "rebuild: {cause}")
    }
  }

  as_cleanup(() => io.write_stdout(build.account())) catch e {
    return io.report(3, "rebuild: the account was lost: {e}")
  }

  if exit_code == 0 and not build.has_succeeded() { 1 } else { exit_code }
}

fn main() -> u8 {
  options = cli.read<Options>("rebuild") catch e { return cli.report(e) }
  signals.until_stopped(commands.grace + 5s, stop => run(options, stop))
}
