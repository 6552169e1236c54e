// Keeps a diary of what the commands really did, and checks each word of an account against it.
// Nothing here comes from the builder's journal, or from its way of deciding.
import io
import sockets
import server/scenarios { read_file }
import ./places
import ./plan { Step }
import ./project

const never_ms = 1 << 60

// The builder starts a command a little before it begins, and hears a little late that it has
// ended.
const lag_ms = 200

// The text of each file that exists.
pub type Files = Map<Text, Text>

// One run of a command. `began` and `ended` are times in milliseconds.
pub data Run {
  step: Step,
  build: Int,
  began: Int,
  found: Files,
  ended: Int? = none,
  exit_code: u8? = none,  // It has none if it was stopped.
  reported: List<Text> = [],
  left: Files = Map(),
  edited: List<Text> = [],  // the files that were edited while it ran
}

pub port Diary {
  begin_build(steps: [Step])
  begin_run(command: Str, found: Files) -> Size
  end_run(at: Size, exit_code: u8?, reported: [Text], left: Files)
  note_edit(file: Str)
  note_stop()
  runs() -> List<Run>
  build() -> Int
}

pub shared type Notebook {
  steps: List<Step> = [],
  entries: List<Run> = [],
  builds: Int = 0,
  is_stopped: Bool = false,
}

pub fn Notebook.new() -> Notebook { Notebook {} }

pub Notebook is Diary {
  fn begin_build(edit self, steps: [Step]) {
    @steps = copy steps
    @builds += 1
    @is_stopped = false
  }

  fn begin_run(edit self, command: Str, found: Files) -> Size {
    step =
      @steps.first_where(step => step.command == command) else panic("no step has this command")
    @entries.push(Run { step, build: @builds, began: Clock.now().ms(), found })
    @entries.size - 1
  }

  fn end_run(edit self, at: Size, exit_code: u8?, reported: [Text], left: Files) {
    if @is_stopped { return }  // A run that's stopped with the build has no end, and no report.
    @entries[at] = Run { ..@entries[at], ended: Clock.now().ms(), exit_code, reported, left }
  }

  fn note_edit(edit self, file: Str) {
    for edit run in @entries {
      if run.build == @builds and run.ended is none { run.edited.push(file) }
    }
  }

  fn note_stop(edit self) { @is_stopped = true }
  fn runs(self) -> List<Run> { @entries }
  fn build(self) -> Int { @builds }
}

// Stands in for /bin/sh, and notes what the named files hold as it begins and ends.
pub fn shell(names: [Text]) -> u8 {
  at = Diary.begin_run(Env.args()[1].text(), read_in_command(names))
  (exit_code, signal) = sockets.until_signal([:term], 1s, project.shell)
  list = Env.get("REBUILD_READS") else panic("the builder sets it")
  reported = io.read_text("{list}") catch _ { panic("the builder makes it") }
  own_code: u8? = if signal is none { exit_code } else { none }
  Diary.end_run(at, own_code, reported.lines().map(line => Text(line)), read_in_command(names))
  if signal is some(kind) { Signals.exit_with_signal(kind) }
  exit_code
}

fn read_in_command(names: [Text]) -> Files {
  var files = Files()
  for name in names {
    files[name] = io.read_text(places.path(name)) catch e {
      if e.reason is :missing { continue }
      panic("the disk doesn't fail here")
    }
  }

  files
}

pub fn read_in_scene(names: [Text]) -> Files {
  Map.of_pairs(names.filter_map(name => some((name, try read_file(name)))))
}

fn Run.declares(self, file: Str) -> Bool { @step.inputs.any(input => input == file) }
fn Run.makes(self, file: Str) -> Bool { @step.outputs.any(output => output == file) }

fn Run.inputs(self) -> List<Text> {
  @step.inputs.map(file => Text(file)) + @reported.filter(file => not @makes(file))
}

fn Run.overlaps(self, other: Run, slack_ms: Int = 0) -> Bool {
  @build == other.build
    and @began < (other.ended else never_ms) + slack_ms
    and other.began < (@ended else never_ms) + slack_ms
}

// All that was seen of one build.
pub data Evidence {
  steps: List<Step>,
  jobs: Int,
  timeout: Int?,
  before: Files,
  after: Files,
  leftovers: Map<Text, Text>,  // each file that an interrupted run left, and that run's step
  lines: List<Text>,           // the account's line for each step
  runs: List<Run>,             // those of earlier builds too
  build: Int,
}

pub fn Evidence.runs_of(self, step: Step) -> List<Run> {
  @runs.filter(run => run.build == @build and run.step.name == step.name)
}

pub fn Evidence.check(self) {
  for run in @runs.filter(run => run.build == @build) { @check_start(run) }
  expect @lines.size == @steps.size
  for at, line in @lines { @check_line(@steps[at], line) }
}

fn Evidence.check_start(self, run: Run) {
  going = @runs.filter(other => other.began <= run.began and other.overlaps(run))
  expect going.size <= @jobs
  for file in run.step.inputs {
    expect run.found.has(file) and @left_by(file) is none
    maker = @maker_of(file) else continue
    expect @heading(maker) is "ran" | "skipped"
    expect @runs_of(maker).all(making => making.ended is some(ended) and ended < run.began)
  }
}

fn Evidence.check_line(self, step: Step, line: Str) {
  heading = @heading(step)
  reason = line.strip_prefix("{heading} {step.name}: ") else panic("the lines are in order")
  (verdict, aside) = reason.cut_text(" (it had to run because ")
  given = if heading == "ran" { some(reason) } else { aside?.trim_suffix(")") }
  causes = given?.split_text("; then again because ").list() else []
  runs = @runs_of(step)
  expect causes.size == runs.size
  for at, run in runs {
    truths = @causes(step, run.began, run.found) + @doubts(step, run.began, run.found)
    expect truths.has(Text(causes[at]))
  }

  match heading {
    "ran" => expect runs.last()?.exit_code == 0
    "skipped" => expect @reasons_to_skip(step).has(Text(verdict))
    "failed" => @check_failure(runs[runs.size - 1], verdict)
    "blocked" => expect @obstacles(step).has(Text(verdict))
    "stopped" => expect verdict == "the build was stopped first"
    else => panic("unknown heading")
  }

  if heading is "ran" | "skipped" | "failed" { expect @causes(step, never_ms, @after) == [] }
}

fn Evidence.check_failure(self, run: Run, verdict: Str) {
  if run.exit_code is none {
    limit =
      run.step.timeout.map(seconds => Int(seconds)) else @timeout else panic("it has no limit")
    expect verdict == "timed out after {limit} s"
    expect run.ended is some(ended) and (ended - run.began - 1000 * limit).abs() < lag_ms
  } else {
    expect verdict == "exit code 1" and run.exit_code == 1
  }
}

fn Evidence.heading(self, step: Step) -> Str {
  at = @steps.find(step) else panic("it's one of the steps")
  @lines[at].cut(' ').0
}

fn Evidence.maker_of(self, file: Str) -> Step? {
  @steps.first_where(step => step.outputs.any(output => output == file))
}

fn Evidence.left_by(self, file: Str) -> Text? {
  if @maker_of(file) is none { @leftovers.get(file) } else { none }
}

// The run that the step is measured against at that time: its latest of this build, or else its
// last success.
fn Evidence.baseline(self, step: Step, time: Int = never_ms) -> Run? {
  @runs.last_where(run => {
    run.step.name == step.name and run.began < time and (run.build == @build or run.exit_code == 0)
  })
}

// Each true reason why the step has to run at that time, when the files are as in `now`.
fn Evidence.causes(self, step: Step, time: Int, now: Files) -> List<Text> {
  var causes = List<Text>()
  latest = @runs.last_where(run => run.step.name == step.name and run.began < time)
  if latest is some(run)
      and run.exit_code is none
      and run.build < @build
      and (@baseline(step, time) is none or not step.outputs.is_empty()) {
    causes.push("its last run was interrupted")
  }

  last = @baseline(step, time) else return causes + ["it had no earlier success"]
  if last.step.command != step.command { causes.push("its command changed") }
  for file in step.inputs {
    if not last.inputs().has(Text(file)) { causes.push("input {file} was added") }
  }

  for file in last.inputs() {
    if not step.inputs.any(input => input == file) and not last.reported.has(file) {
      causes.push("input {file} was dropped")
    } else if last.found.get(file) != now.get(file) {
      causes.push("input {file} changed")
    }

    if last.edited.has(file) { causes.push("{file} may have changed during its last run") }
  }

  if last.build == @build { return causes }
  for file in step.outputs {
    if not @before.has(file) {
      causes.push("output {file} was missing")
    } else if @before.get(file) != last.left.get(file) {
      causes.push("output {file} wasn't what it last made")
    }
  }

  causes
}

// Each true reason to doubt what the step's baseline read.
fn Evidence.doubts(self, step: Step, time: Int, now: Files) -> List<Text> {
  last = @baseline(step, time) else return []
  var doubts = List<Text>()
  for file in last.inputs().filter(file => not last.declares(file)) {
    makings = @runs.filter(run => run.build == last.build and run.makes(file))
    was_being_made = @jobs > 1 and makings.any(run => run.overlaps(last, lag_ms))
    if was_being_made or not last.left.has(file) {
      doubts.push("{file} may have changed during its last run")
    }

    making = makings.last() else continue
    too_early = "read {file} before {making.step.name} had made it"
    if last.build != @build { continue }
    if was_being_made { doubts.push("it may have {too_early}") }
    if making.began > (last.ended else never_ms)
        and (was_being_made or last.found.get(file) != now.get(file)) {
      doubts.push("it {too_early}")
    }
  }

  doubts
}

// Each file that the step declares or last reported, with the step that makes it.
fn Evidence.needs(self, step: Step) -> List<(Text, Step)> {
  reported = @baseline(step)?.reported else []
  files = step.inputs.map(file => Text(file)) + reported.filter(file => @maker_of(file) != step)
  files.filter_map(file => some((file, try @maker_of(file))))
}

fn Evidence.reasons_to_skip(self, step: Step) -> List<Text> {
  remade = @needs(step).filter(((_, maker)) => @heading(maker) == "ran")
  if remade.is_empty() { return ["nothing changed"] }
  remade.map(((file, _)) => "{file} was made again, but came out unchanged")
}

fn Evidence.obstacles(self, step: Step) -> List<Text> {
  var obstacles = List<Text>()
  for file in step.inputs {
    if not @after.has(file) and @maker_of(file) is none and not @leftovers.has(file) {
      obstacles.push("input {file} is missing, and no step makes it")
    }
  }

  for file in step.inputs.map(file => Text(file)) + (@baseline(step)?.reported else []) {
    maker = @left_by(file) else continue
    obstacles.push("it needs {file} from {maker}, which was interrupted and no longer makes it")
  }

  for (file, maker) in @needs(step) {
    need = "it needs {file} from {maker.name}"
    if @heading(maker) == "failed" { obstacles.push("{need}, which failed") }
    if @leads_to(maker, step, @steps.size) { obstacles.push("{need}, which makes a cycle") }
    if @heading(maker) == "blocked" and maker != step {
      obstacles.push("{need}, which was blocked")
    }
  }

  obstacles
}

fn Evidence.leads_to(self, from: Step, to: Step, hops: Int) -> Bool {
  from == to or (hops > 0 and @needs(from).any(((_, maker)) => @leads_to(maker, to, hops - 1)))
}
