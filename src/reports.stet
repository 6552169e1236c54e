// The files through which a command reports what else it read.
import exec
import io
import system
import ./places

// `stem` is absolute, so that a command can still report after a cd.
pub data Report { stem: Text }

fn Report.list_file(self) -> Text { "{@stem}.reads" }

// Makes the report empty, and returns the variables that tell the command where it is.
pub fn Report.begin(self) -> List<exec.EnvVar> {
  io.save(places.path(@list_file()), "", durable: false)
  [exec.any_env("REBUILD_READS", @list_file())]
}

// Returns each reported name once, and removes the report.
pub fn Report.collect(self) -> List<Text> {
  names = take_text(@list_file()).lines().filter(line => not line.is_empty()).map(line => copy line)
  Set.of(names).keys()
}

fn take_text(file: Str) -> Text {
  contents = io.read(places.path(file))
  io.remove(places.path(file), durable: false)
  system.decode_file_name(contents)
}
