// The files through which a command reports what else it read.
import exec
import io
import system
import ./depfile
import ./places

const folder = "reports"

// `state_folder` is absolute, so that a command can still report after a cd.
pub data Report { state_folder: Text, step: Size }

fn Report.list_file(self) -> Text { "{folder}/{@step}.reads" }
fn Report.rules_file(self) -> Text { "{folder}/{@step}.d" }
fn Report.absolute(self, file: Str) -> Text { "{@state_folder}/{file}" }

// Makes the report empty, and returns the variables that tell the command where it is.
pub fn Report.begin(self) -> List<exec.EnvVar> {
  state = io.Folder.open_to_edit(places.path(@state_folder))
  if state.stat(folder)?.kind is not some(:folder) {
    state.remove(folder, durable: false)
    state.make_folders(folder, durable: false)
  }

  @remove_from(state)
  for file in [@list_file(), @rules_file()] { _ = state.create_new(file, replacing: none) }
  [
    exec.any_env("REBUILD_READS", @absolute(@list_file())),
    exec.any_env("REBUILD_DEPFILE", @absolute(@rules_file())),
  ]
}

// Returns each reported name once, and removes the report.
pub fn Report.collect(self) -> List<Text> {
  list = @read(@list_file())
  var names = Set.of(depfile.prerequisites(@read(@rules_file())))
  for line in list.lines() {
    if not line.is_empty() { names.add(line) }
  }

  // What can't be removed now is left to the step's next `begin`.
  @remove_from(io.Folder.open_to_edit(places.path(@state_folder))) catch _ {}
  names.keys()
}

fn Report.read(self, file: Str) -> Text {
  system.decode_file_name(io.read(places.path(@absolute(file))))
}

// A command may have put anything there. A link is removed, and not what it leads to.
fn Report.remove_from(self, state: io.Folder) {
  for file in [@list_file(), @rules_file()] { state.remove_tree(file, durable: false) }
}
