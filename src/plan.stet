// The build file: the steps and the default targets, as their author declared them.
import json { Json }

pub type StepName = Text where not it.is_blank(), "can't be blank"
pub type ShellLine = Text where not it.is_blank() and not it.has(0), "must be a shell command"
pub type InputName = Text where is_file_name(it), "must name a file"

// Outputs are removed before their step runs, so they're kept inside the project.
pub type OutputName = Text
  where is_file_name(it) and is_inside_project(it), "must name a file inside the project"

// How many seconds a command may run for.
pub type Timeout = Int where 1 <= it <= 86_400, "must be from 1 to 86400 seconds"

pub data Step is Json {
  name: StepName,
  command: ShellLine,
  inputs: List<InputName> = [],
  outputs: List<OutputName> = [],
  timeout: Timeout? = none,
}

pub spec fn Step.declares(self, file: Str) -> Bool { @inputs.any(input => input == file) }
pub spec fn Step.makes(self, file: Str) -> Bool { @outputs.any(output => output == file) }

pub type Targets = List<Text> where not it.is_empty(), "can't be empty"

pub data BuildFile is Json { steps: List<Step>, default: Targets? = none }

// Gives the limit to each step that has none of its own.
pub fn BuildFile.limit_steps(edit self, limit: Timeout) {
  claim @steps.size == old @steps.size and @default == old @default
  claim every id, step in old @steps {
    @steps.get(id) == Step { ..step, timeout: step.timeout else limit }
  }

  for edit step in @steps {
    if step.timeout is none { step.timeout = limit }
  }
}

pub data RepeatedName { name: Text }

pub RepeatedName is Shown {
  fn text(self) -> LogLine { "two steps are named {@name}" }
}

pub fn is_file_name(name: Str) -> Bool {
  not name.has(0) and name.split('/').last() is some(last) and last is not "" | "." | ".."
}

fn is_inside_project(name: Str) -> Bool {
  not name.starts_with("/") and not name.split('/').has("..")
}

pub fn parse(source: [u8]) -> BuildFile {
  file = json.decode_strict<BuildFile>(source)
  var names = Set<Text>()
  for step in file.steps {
    if not names.add(step.name) { fail RepeatedName { name: step.name } }
  }

  file
}
