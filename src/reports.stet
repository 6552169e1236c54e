// The files through which a command reports what else it read.
import exec
import io
import system
import ./depfile
import ./places

// `stem` is absolute, so that a command can still report after a cd.
pub data Report { stem: Text }

fn Report.list_file(self) -> Text { "{@stem}.reads" }
fn Report.rules_file(self) -> Text { "{@stem}.d" }

// Makes the report empty, and returns the variables that tell the command where it is.
pub fn Report.begin(self) -> List<exec.EnvVar> {
  for file in [@list_file(), @rules_file()] { io.save(places.path(file), "", durable: false) }
  [exec.any_env("REBUILD_READS", @list_file()), exec.any_env("REBUILD_DEPFILE", @rules_file())]
}

// Returns each reported name once, and removes the report.
pub fn Report.collect(self) -> List<Text> {
  list = take_text(@list_file())
  var names = Set.of(depfile.prerequisites(take_text(@rules_file())))
  for line in list.lines() {
    if not line.is_empty() { names.add(line) }
  }

  names.keys()
}

fn take_text(file: Str) -> Text {
  contents = io.read(places.path(file))
  io.remove(places.path(file), durable: false)
  system.decode_file_name(contents)
}
