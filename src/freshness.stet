// Whether a step's last run still stands. Only contents count here, and never times.
import ./plan { Step }

pub type Content =
  | bytes(sha256: Text)
  | absent
  | unreadable(why: Text)
  | unsteady  // It may have changed while it was being read.

pub type Contents = Map<Text, Content>

// What one run of a command read and made.
pub data Trace {
  command: Text,
  inputs: Contents,  // both the declared and the reported ones
  reported: List<Text>,
  outputs: Contents,
}

pub type Change =
  | command
  | input(Text)
  | input_unsteady(Text)
  | input_added(Text)
  | input_dropped(Text)
  | output(Text)
  | output_missing(Text)

// A content that isn't known matches nothing, not even itself.
fn Content.matches(self, other: Content) -> Bool { (self is :bytes(_) | :absent) and self == other }

pub spec fn is_same(was: Content?, now: Content) -> Bool {
  match now {
    :bytes(digest) => was is some(:bytes(before)) and before == digest
    :absent => was is some(:absent)
    :unreadable(_) | :unsteady => false
  }
}

pub spec fn Trace.has_same_inputs(self, step: Step, now: Contents) -> Bool {
  @command == step.command
    and (every name in step.inputs { @inputs.has(name) })
    and (every name, _ in @inputs {
      step.inputs.any(input => input == name) or @reported.has(name)
    })
    and (every name, content in now { is_same(@inputs.get(name), content) })
}

pub spec fn Trace.has_same_outputs(self, now: Contents) -> Bool {
  every name, content in now {
    content is :bytes(_) and is_same(@outputs.get(name), content)
  }
}

pub fn Trace.has_read(self, name: Str, content: Content) -> Bool {
  @inputs.get(name) is some(was) and was.matches(content)
}

// Compares only the contents that are in `now`, so a caller can leave out files that are yet to be
// made.
pub fn Trace.input_change(self, step: Step, now: Contents) -> Change? {
  claim (result is none) == @has_same_inputs(step, now)

  if @command != step.command { return :command }
  var declared = Set<Text>()
  for name in step.inputs {
    if not @inputs.has(name) { return :input_added(name) }
    declared.add(name)
  }

  reported = Set.of(@reported)
  for name, _ in @inputs {
    if not declared.has(name) and not reported.has(name) { return :input_dropped(name) }
  }

  for name, content in now {
    was = @inputs.get(name) else return :input_added(name)
    if was is :unsteady { return :input_unsteady(name) }
    if not was.matches(content) { return :input(name) }
  }

  none
}

pub fn Trace.output_change(self, now: Contents) -> Change? {
  claim (result is none) == @has_same_outputs(now)

  for name, content in now {
    if content is :absent { return :output_missing(name) }
    if not (@outputs.get(name) is some(was) and was.matches(content)) { return :output(name) }
  }

  none
}
