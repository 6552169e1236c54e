// What to do with a step when its turn comes.
import ./freshness { Change, Contents, Trace }
import ./journal { Past }
import ./plan { Step, Timeout }

// An input that another step makes.
pub data Need { file: Text, maker: Size, is_declared: Bool = true }

// An input that can't be had. Its maker failed or was blocked, or else was interrupted and no
// longer makes it.
pub data Loss { file: Text, maker: LostMaker, is_declared: Bool = true }

pub type LostMaker = step(Size) | gone(name: Text)

// An output that was last written by an interrupted run of `step`.
pub data LeftoverOutput { file: Text, step: Text }

// A run in this build. Whether it succeeded or failed, it only counts if what it read is current.
pub data Attempt { trace: Trace, failure: Failure? = none }

pub data Facts {
  past: Past = Past {},
  attempt: Attempt? = none,
  pending: List<Need> = [],  // inputs whose makers haven't settled
  lost: List<Loss> = [],
  inputs: Contents = Map(),  // all the other inputs
  outputs: Contents = Map(),
  leftover_output: LeftoverOutput? = none,
  is_deadlocked: Bool = false,  // The pending inputs' makers are waiting for this step.
}

pub type Decision = wait | run(Cause) | settle(Outcome)

pub type Cause =
  | never_succeeded
  | interrupted
  | leftover(LeftoverOutput)
  | changed(Change)
  | read_too_early(file: Text, maker: Text, is_certain: Bool)  // It isn't if the two overlapped.

pub type Outcome = built | up_to_date | failed(Failure) | blocked(Obstacle)

pub type Failure =
  | exited(code: Int)
  | killed(signal: Int)
  | timed_out(limit: Timeout)
  | left_processes
  | not_run(why: Text)
  | output_not_made(file: Text)
  | unreadable(file: Text, why: Text)
  | keeps_changing(Cause)

pub type Obstacle =
  | lost(Loss)
  | cycle(Need)
  | missing(file: Text)
  | removed(Need)  // Its maker had made it.
  | unreadable(file: Text, why: Text)

// Whether the step declares the file, or reported it in its latest trace.
pub spec fn Facts.is_input(self, step: Step, file: Str) -> Bool {
  step.declares(file)
    or (@latest_trace() is some(trace) and trace.reported.any(name => name == file))
}

pub spec fn Facts.account_for(self, file: Str) -> Bool {
  @inputs.has(file)
    or @pending.any(need => need.file == file)
    or @lost.any(loss => loss.file == file)
}

// The facts leave out none of the step's files, and have no others.
pub spec fn Facts.cover(self, step: Step) -> Bool {
  (every file in step.inputs { @account_for(file) })
    and (if @latest_trace() is some(trace) {
      every file in trace.reported { @account_for(file) }
    })
    and (every file in step.outputs { @outputs.has(file) })
    and (every file, _ in @inputs { @is_input(step, file) })
    and (every need in @pending {
      @is_input(step, need.file) and need.is_declared == step.declares(need.file)
    })
    and (every loss in @lost {
      @is_input(step, loss.file) and loss.is_declared == step.declares(loss.file)
    })
    and (every file, _ in @outputs { step.outputs.any(output => output == file) })
}

spec fn Facts.agree_with(self, step: Step, trace: Trace) -> Bool {
  trace.has_same_inputs(step, @inputs) and trace.has_same_outputs(@outputs)
}

spec fn Facts.show_no_change(self, step: Step) -> Bool {
  @attempt is none
    and (not @past.is_unfinished or step.outputs.is_empty())
    and @leftover_output is none
    and @past.last_success is some(trace)
    and @agree_with(step, trace)
}

// Each declared input is there to be read, and the step waits for nothing that may yet be made.
spec fn Facts.allow_a_run(self, step: Step) -> Bool {
  @lost.all(loss => not loss.is_declared)
    and @pending.all(need => @is_deadlocked and not need.is_declared)
    and (every file in step.inputs { @inputs.get(file) is not some(:absent | :unreadable(_)) })
}

spec fn Facts.lack_nothing(self, step: Step) -> Bool {
  @allow_a_run(step) and @pending.is_empty() and @lost.is_empty()
}

spec fn Facts.show_cause(self, step: Step, cause: Cause) -> Bool {
  match cause {
    :never_succeeded => @attempt is none and @past.last_success is none
    :interrupted => @past.is_unfinished
    :leftover(output) => @leftover_output == output
    :changed(change) => @latest_trace() is some(trace)
      and (trace.shows_input_change(change, step, @inputs)
        or trace.shows_output_change(change, @outputs))
    :read_too_early(_, _, _) => false  // Only the builder knows when each command ran.
  }
}

spec fn Facts.show_obstacle(self, step: Step, obstacle: Obstacle) -> Bool {
  match obstacle {
    :lost(loss) => @lost.has(loss)
    :missing(file) => step.declares(file) and @inputs.get(file) is some(:absent)
    :unreadable(file, why) =>
      step.declares(file) and @inputs.get(file) is some(:unreadable(found)) and found == why
    :cycle(_) | :removed(_) => false  // Only the builder knows about the other steps.
  }
}

spec fn is_unchanged(file: Str, before: Contents, now: Contents) -> Bool {
  now.get(file) is some(content) and content is :bytes(_) | :absent and before.get(file) == content
}

pub fn decide(step: Step, facts: Facts) -> Decision {
  proved require facts.cover(step)

  // Nothing stale passes for current: each of the step's files is just as its trace has it.
  claim if result is :settle(:built | :up_to_date) {
    facts.latest_trace() is some(trace)
      and trace.command == step.command
      and (every file in step.inputs { is_unchanged(file, trace.inputs, facts.inputs) })
      and (every file in trace.reported { is_unchanged(file, trace.inputs, facts.inputs) })
      and (every file in step.outputs {
        is_unchanged(file, trace.outputs, facts.outputs)
          and facts.outputs.get(file) is some(:bytes(_))
      })
  }

  // An unchanged step never reruns. It's skipped once its inputs are there, and no other step is.
  claim if facts.show_no_change(step) { result is not :run(_) }
  claim if facts.show_no_change(step) and facts.lack_nothing(step) {
    result is :settle(:up_to_date)
  }

  claim if result is :settle(:up_to_date) { facts.show_no_change(step) }

  // An interrupted step's output never counts as current.
  claim if facts.past.is_unfinished and not step.outputs.is_empty() {
    result is not :settle(:up_to_date)
  }

  // That goes for another step's run too, if it had the same output.
  claim if result is :settle(:built | :up_to_date) { facts.leftover_output is none }

  // A step that's new, changed or interrupted runs once its inputs are there.
  claim if facts.attempt is none and not facts.show_no_change(step) and facts.lack_nothing(step) {
    result is :run(_)
  }

  // A step that read a stale file runs again, even if that run failed.
  claim if facts.latest_trace() is some(trace)
      and not trace.has_same_inputs(step, facts.inputs)
      and facts.allow_a_run(step) {
    result is :run(_)
  }

  // A run that read no stale file stands, whether it failed or succeeded.
  claim if facts.attempt is some(attempt)
      and attempt.trace.has_same_inputs(step, facts.inputs)
      and facts.lack_nothing(step) {
    if attempt.failure is not none {
      result is :settle(:failed(_))
    } else if attempt.trace.has_same_outputs(facts.outputs)
        and not facts.past.is_unfinished
        and facts.leftover_output is none {
      result is :settle(:built)
    }
  }

  // A run that failed, or that read a stale file, is never accepted.
  claim if result is :settle(:built) {
    facts.attempt is some(attempt)
      and attempt.failure is none
      and facts.agree_with(step, attempt.trace)
  }

  // Nothing is current until all that it read is.
  claim if result is :settle(:built | :up_to_date) {
    facts.pending.is_empty() and facts.lost.is_empty()
  }

  // No command starts before its declared inputs are made.
  claim if result is :run(_) {
    facts.pending.all(need => not need.is_declared) and facts.lost.all(loss => not loss.is_declared)
  }

  // A step is only held up by something that it needs.
  claim if result is :wait { not facts.pending.is_empty() }

  // Every reason is true.
  claim if result is :run(cause) { facts.show_cause(step, cause) }
  claim if result is :settle(:blocked(obstacle)) { facts.show_obstacle(step, obstacle) }
  claim if result is :settle(:failed(failure)) {
    facts.attempt is some(attempt)
      and attempt.failure == failure
      and attempt.trace.has_same_inputs(step, facts.inputs)
  }

  if facts.lost.first_where(loss => loss.is_declared) is some(loss) {
    return :settle(:blocked(:lost(loss)))
  }

  if facts.pending.any(need => need.is_declared or not facts.is_deadlocked) { return :wait }
  if unusable_input(step, facts.inputs) is some(obstacle) { return :settle(:blocked(obstacle)) }

  // A step that has changed may no longer read what it once reported, and only a run can tell. So a
  // reported input that can't be had stops just a step that's sure to ask for it again.
  if facts.input_cause(step) is some(cause) { return :run(cause) }
  if not facts.pending.is_empty() { return :wait }
  if facts.lost.first() is some(loss) { return :settle(:blocked(:lost(loss))) }
  facts.judge_outputs(step)
}

fn unusable_input(step: Step, inputs: Contents) -> Obstacle? {
  for name in step.inputs {
    match inputs.get(name) else continue {
      :absent => return :missing(name)
      :unreadable(why) => return :unreadable(name, why)
      :bytes(_) | :unsteady => {}
    }
  }

  none
}

pub fn Facts.latest_trace(self) -> read Trace? {
  claim if @attempt is some(attempt) {
    result is some(trace) and identical(trace, attempt.trace)
  } else {
    identical(result, @past.last_success)
  }

  if @attempt is some(attempt) { return attempt.trace }
  if @past.last_success is some(trace) { return trace }
  none
}

// Returns each file that the step is known to read, and whether it's declared.
pub fn Facts.input_files(self, step: Step) -> Map<Text, Bool> {
  claim every file in step.inputs { result.has(file) }
  claim if @latest_trace() is some(trace) {
    every file in trace.reported { result.has(file) }
  }

  claim every file, is_declared in result {
    @is_input(step, file) and is_declared == step.declares(file)
  }

  var files = Map<Text, Bool>()
  for file in step.inputs { files[file] = true }
  if @latest_trace() is some(trace) {
    for file in trace.reported {
      if not files.has(file) { files[file] = false }
    }
  }

  files
}

fn Facts.input_cause(self, step: Step) -> Cause? {
  trace = @latest_trace()
    else return if @past.is_unfinished { :interrupted } else { :never_succeeded }
  :changed(try trace.input_change(step, @inputs))
}

// Decides for a step whose command and inputs are those of its latest trace.
fn Facts.judge_outputs(self, step: Step) -> Decision {
  trace = @latest_trace() else panic("a step with no trace has a cause to run")
  if @attempt?.failure is some(failure) { return :settle(:failed(failure)) }
  if @past.is_unfinished and not step.outputs.is_empty() { return :run(:interrupted) }
  if trace.output_change(@outputs) is some(change) { return :run(:changed(change)) }
  if @leftover_output is some(output) { return :run(:leftover(output)) }
  :settle(if @attempt is none { :up_to_date } else { :built })
}
