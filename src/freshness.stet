// Whether a step's last run still stands. Only contents count here, and never times.
import ./plan { Step }

pub type Content =
  | bytes(sha256: Text)
  | absent
  | unreadable(why: Text)
  | unsteady  // It may have changed while it was being read.

pub type Contents = Map<Text, Content>

// What one run of a command read and made.
pub data Trace {
  command: Text,
  inputs: Contents,  // both the declared and the reported ones
  reported: List<Text>,
  outputs: Contents,
  read_back: Map<Text, Contents> = Map(),  // for each output, the reported names that led to it
}

pub type Change =
  | command
  | input(Text)
  | input_unsteady(Text)
  | input_added(Text)
  | input_dropped(Text)
  | output(Text)
  | output_missing(Text)

// A content that isn't known matches nothing, not even itself.
fn Content.matches(self, other: Content) -> Bool { (self is :bytes(_) | :absent) and self == other }

pub spec fn is_same(was: Content?, now: Content) -> Bool {
  match now {
    :bytes(digest) => was is some(:bytes(before)) and before == digest
    :absent => was is some(:absent)
    :unreadable(_) | :unsteady => false
  }
}

pub spec fn Trace.has_same_inputs(self, step: Step, now: Contents) -> Bool {
  @command == step.command
    and (every name in step.inputs { @inputs.has(name) })
    and (every name, _ in @inputs { step.declares(name) or @reported.has(name) })
    and (every name, content in now { is_same(@inputs.get(name), content) })
}

pub spec fn Trace.has_same_outputs(self, now: Contents) -> Bool {
  every name, content in now {
    content is :bytes(_) and is_same(@outputs.get(name), content)
  }
}

pub spec fn Trace.has_reported(self, name: Text) -> Bool {
  @reported.has(name) and @inputs.has(name)
}

// Whether `change` is true of the step's command or inputs.
pub spec fn Trace.shows_input_change(self, change: Change, step: Step, now: Contents) -> Bool {
  match change {
    :command => @command != step.command
    :input(name) => @inputs.get(name) is some(was)
      and was is not :unsteady
      and now.get(name) is some(content)
      and not is_same(was, content)
    :input_unsteady(name) => @inputs.get(name) is some(:unsteady) and now.has(name)
    :input_added(name) => not @inputs.has(name) and (step.declares(name) or now.has(name))
    :input_dropped(name) =>
      @inputs.has(name) and not step.declares(name) and not @reported.has(name)
    :output(_) | :output_missing(_) => false
  }
}

pub spec fn Trace.shows_output_change(self, change: Change, now: Contents) -> Bool {
  match change {
    :output(name) => now.get(name) is some(content)
      and content is not :absent
      and not is_same(@outputs.get(name), content)
    :output_missing(name) => now.get(name) is some(:absent)
    else => false
  }
}

pub fn Trace.has_read(self, name: Str, content: Content) -> Bool {
  claim result == is_same(@inputs.get(name), content)

  @inputs.get(name) is some(was) and was.matches(content)
}

// A reported name that led to one of the run's outputs becomes an input, as the run left it, if the
// step no longer has that output.
pub fn Trace.adopt_dropped_outputs(edit self, step: Step) {
  claim every output, names in old @read_back {
    if not step.makes(output) {
      every name, _ in names { @has_reported(name) }
    }
  }

  // Nothing that the run recorded is lost or changed.
  claim @command == old @command and @outputs == old @outputs
  claim every name in old @reported { @reported.has(name) }
  claim every name, content in old @inputs { @inputs.get(name) == content }

  declared = Set.of(step.outputs.map(file => Text(file)))
  for output, names in @read_back {
    if declared.has(output) { continue }
    for name, content in names {
      if not @inputs.has(name) { @inputs[name] = content }
      @reported.push(name)
    }
  }
}

// Compares only the contents that are in `now`, so a caller can leave out files that are yet to be
// made.
pub fn Trace.input_change(self, step: Step, now: Contents) -> Change? {
  claim (result is none) == @has_same_inputs(step, now)
  claim if result is some(change) { @shows_input_change(change, step, now) }

  if @command != step.command { return :command }
  var declared = Set<Text>()
  for name in step.inputs {
    if not @inputs.has(name) { return :input_added(name) }
    declared.add(name)
  }

  reported = Set.of(@reported)
  for name, _ in @inputs {
    if not declared.has(name) and not reported.has(name) { return :input_dropped(name) }
  }

  for name, content in now {
    was = @inputs.get(name) else return :input_added(name)
    if was is :unsteady { return :input_unsteady(name) }
    if not was.matches(content) { return :input(name) }
  }

  none
}

pub fn Trace.output_change(self, now: Contents) -> Change? {
  claim (result is none) == @has_same_outputs(now)
  claim if result is some(change) { @shows_output_change(change, now) }

  for name, content in now {
    if content is :absent { return :output_missing(name) }
    if not (@outputs.get(name) is some(was) and was.matches(content)) { return :output(name) }
  }

  none
}
