// The final account: a line for each needed step, saying what became of it and why.
import printf
import ./decision { Cause, Failure, LostMaker, Obstacle, Outcome }

// What has happened to one step in this build.
pub data Story {
  name: Text,
  runs: List<Cause> = [],
  outcome: Outcome? = none,    // This stays none if the build stops before the step has settled.
  remade_input: Text? = none,  // an input whose maker ran in this build
}

// Whether other steps may use this one's outputs.
pub fn Story.is_current(self) -> Bool { @outcome is some(:built | :up_to_date) }

type Heading = ran | skipped | failed | blocked | stopped

table heading(outcome: Outcome?) -> Heading {
  some(:built)      => :ran
  some(:up_to_date) => :skipped
  some(:failed(_))  => :failed
  some(:blocked(_)) => :blocked
  none              => :stopped
}

pub fn write(stories: [Story], needed: Set<Size>) -> Text {
  var text = ""
  for id, story in stories {
    if not needed.has(id) { continue }
    line = "{heading(story.outcome).name.pad_end(7)} {story.name}: {story.reason(stories)}"
    text += printf.replace_control_chars(line) + "\n"
  }

  text += stories.size.with_noun("step", "steps")
  for kind in Heading.all {
    text += total(needed.count(id => heading(stories[id].outcome) == kind), kind.name)
  }

  text + total(stories.size - needed.size, "not needed") + "\n"
}

fn total(count: Int, label: Str) -> Text {
  if count > 0 { ", {count.with_commas()} {label}" } else { "" }
}

fn Story.reason(self, stories: [Story]) -> Text {
  causes = @runs.map(cause => describe_cause(cause)).join("; then again because ")
  also = if @runs.is_empty() { "" } else { " (it had to run because {causes})" }
  outcome = @outcome else return "the build was stopped first{also}"
  match outcome {
    :built => causes
    :up_to_date => if @remade_input is some(file) {
      "{file} was made again, but came out unchanged"
    } else {
      "nothing changed"
    }
    :failed(failure) => describe_failure(failure) + also
    :blocked(obstacle) => describe_obstacle(obstacle, stories) + also
  }
}

fn describe_cause(cause: Cause) -> Text {
  match cause {
    :never_succeeded => "it had no earlier success"
    :interrupted => "its last run was interrupted"
    :leftover(output) => "output {output.file} was left by an interrupted run of {output.step}"
    :read_too_early(file, maker, true) => "it read {file} before {maker} had made it"
    :read_too_early(file, maker, false) => "it may have read {file} before {maker} had made it"
    :changed(:command) => "its command changed"
    :changed(:input(file)) => "input {file} changed"
    :changed(:input_unsteady(file)) => "{file} may have changed during its last run"
    :changed(:input_added(file)) => "input {file} was added"
    :changed(:input_dropped(file)) => "input {file} was dropped"
    :changed(:output(file)) => "output {file} wasn't what it last made"
    :changed(:output_missing(file)) => "output {file} was missing"
  }
}

fn describe_failure(failure: Failure) -> Text {
  match failure {
    :exited(code) => "exit code {code}"
    :killed(signal) => "killed by signal {signal}"
    :timed_out(limit) => "timed out after {limit} s"
    :left_processes => "it left processes running, which were killed"
    :not_run(why) => "it couldn't be run: {why}"
    :output_not_made(file) => "it didn't make {file}"
    :unreadable(file, why) => "{file} can't be read: {why}"
    :keeps_changing(cause) => "its files kept changing: {describe_cause(cause)}"
  }
}

fn describe_obstacle(obstacle: Obstacle, stories: [Story]) -> Text {
  match obstacle {
    :lost(loss) => "it needs {loss.file} from {describe_maker(loss.maker, stories)}"
    :cycle(need) => "it needs {need.file} from {stories[need.maker].name}, which makes a cycle"
    :missing(file) => "input {file} is missing, and no step makes it"
    :removed(need) => "input {need.file} has gone since {stories[need.maker].name} made it"
    :unreadable(file, why) => "input {file} can't be read: {why}"
  }
}

fn describe_maker(maker: LostMaker, stories: [Story]) -> Text {
  match maker {
    :step(id) if stories[id].outcome is some(:failed(_)) => "{stories[id].name}, which failed"
    :step(id) => "{stories[id].name}, which was blocked"
    :gone(name) => "{name}, which was interrupted and no longer makes it"
  }
}
