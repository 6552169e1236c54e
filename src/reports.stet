// The files through which a command reports what else it read.
import exec
import file_details
import io
import system
import ./depfile
import ./places

const folder = "reports"

// `state_folder` is absolute, so that a command can still report after a cd.
pub data Report { state_folder: Text, step: Size }

// Each name comes once. `problem` is why one of the two files couldn't be read.
pub data Reported { names: List<Text>, problem: Text? }

fn Report.list_file(self) -> Text { "{folder}/{@step}.reads" }
fn Report.rules_file(self) -> Text { "{folder}/{@step}.d" }
fn Report.absolute(self, file: Str) -> Text { "{@state_folder}/{file}" }

// Makes the report empty, and returns the variables that tell the command where it is.
pub fn Report.begin(self) -> List<exec.EnvVar> {
  state = io.Folder.open_to_edit(places.path(@state_folder))
  if state.stat(folder)?.kind is not some(:folder) {
    state.remove(folder, durable: false)
    state.make_folders(folder, durable: false)
  }

  @remove_from(state)
  for file in [@list_file(), @rules_file()] { _ = state.create_new(file, replacing: none) }
  [
    exec.any_env("REBUILD_READS", @absolute(@list_file())),
    exec.any_env("REBUILD_DEPFILE", @absolute(@rules_file())),
  ]
}

// Reads each file that can be read, and removes the report.
pub fn Report.collect(self) -> Reported {
  claim Report.read_list called and Report.read_rules called
  claim every Report.read_list(_) returned names { names.all(name => result.names.has(name)) }
  claim every Report.read_rules(_) returned names { names.all(name => result.names.has(name)) }

  var problem: Text? = none
  from_list = @read_list() catch e {
    problem = "{e}"
    []
  }

  from_rules = @read_rules() catch e {
    problem = problem else "{e}"
    []
  }

  // What can't be removed now is left to the step's next `begin`.
  @remove_from(io.Folder.open_to_edit(places.path(@state_folder))) catch _ {}
  Reported { names: Set.of(from_rules + from_list).keys(), problem }
}

fn Report.read_list(self) -> List<Text> {
  @read(@list_file()).lines().filter(line => not line.is_empty()).map(line => Text(line))
}

fn Report.read_rules(self) -> List<Text> { depfile.prerequisites(@read(@rules_file())) }

// A pipe or a device might never end, so only /dev/null will do.
fn Report.read(self, file: Str) -> Text {
  name = @absolute(file)
  opened = file_details.open_regular_file(places.path(name)) catch e {
    if e.reason is :not_file and places.route("/", name).last() == "/dev/null" { return "" }
    fail e
  }

  system.decode_file_name(opened.read_all())
}

// A command may have put anything there. A link is removed, and not what it leads to.
fn Report.remove_from(self, state: io.Folder) {
  for file in [@list_file(), @rules_file()] { state.remove_tree(file, durable: false) }
}
