// Compares a series of edits and builds with a model that builds everything from scratch each time.
import server/scenarios { HostProcess, read_file, remove_file, start_command, wait, write_file }
import ./main
import ./plan { Step }
import ./project { account_lines, declare, step }
import ./witness { Diary, Evidence, Files, Notebook }

with Diary = Notebook.new()

const count = 5

// In seconds. A slow command takes 30, and one that hangs 1,000.
const own_limit = 40
const usual_limit = 50

// Each output, and the step that makes it. Two steps have a second one, and the last has none.
const outputs: List<(Text, Int)> = [
  ("out0", 0),
  ("out1", 1),
  ("out2", 2),
  ("out3", 3),
  ("gen/side1", 1),
  ("gen/side3", 3),
]

const files = List.filled_by(count, id => "source{id}") + outputs.map(((file, _)) => Text(file))

type Id = Int where 0 <= it < count
type Output = Int where 0 <= it < 6

// What a step's source tells it to do.
data Source {
  value: Bool = false,
  comment: Bool = false,  // This doesn't reach the output.
  is_slow: Bool = false,
  is_broken: Bool = false,
  is_missing: Bool = false,
  obeys: Output? = none,      // an output that it reads, and whose pointer it follows
  points_to: Output? = none,  // an output that those who obey this one's output read too
}

// What the build file says of a step.
data Entry {
  option: Bool = false,  // This is part of the command, and only reaches a second output.
  declares_source: Bool = false,
  declares: Output? = none,
  is_taken_out: Bool = false,
  hangs: Bool = false,  // It does so after writing its outputs.
  has_limit: Bool = false,
}

type Edit =
  | value
  | comment
  | speed
  | break_or_mend
  | remove_or_restore_source
  | obey(Output?)
  | point_to(Output?)
  | command
  | hang_or_mend
  | add_or_drop_limit
  | declare(Output?)
  | declare_or_drop_source
  | take_out_or_put_back
  | spoil_output(Output)
  | remove_output(Output)

// What happens part way through a build, and the exit code if that stops it.
table Upset     | exit_code: Int? {
  edit_sources  | none
  edit_and_undo | none
  interrupt     | 130
  kill          | 137
}

// Commands take tens of seconds, and an upset comes halfway through one of those periods. So each
// command is then plainly running or not. main.tests tries the moments in between.
type Period = Int where 0 <= it < 5

// What a step runs, reads and makes in a build from scratch.
data Made { command: Text, inputs: Map<Text, Text?> = Map(), outputs: Files = Map() }

// An output of an interrupted run. A build that finds no step making it notes it.
data Leftover { step: Text, is_noted: Bool = false, is_handled: Bool = false }

data Model {
  leftovers: Map<Text, Leftover> = Map(),
  sources: List<Source>,
  entries: List<Entry>,
  last_made: Map<Text, Made> = Map(),  // for each step whose last success is known
}

// An output is a script too. It has whoever obeys it copy this source's value into their own
// output.
fn Source.script(self, id: Int) -> Text {
  var script = "# {@comment}; quote quote # {id} {@value};"
  if @obeys is some(other) { script += "obey {outputs[other].0};" }
  if @is_slow { script += "sleep 20;" }
  if @points_to is some(other) { script += "quote report {outputs[other].0};" }
  if @is_broken { script + "fail" } else { script }
}

fn Entry.step(self, id: Int) -> Step {
  var command = "# {@option}; obey source{id};", made = ""
  for (file, maker) in outputs {
    if maker != id { continue }
    if not made.is_empty() { command += "quote quote # {file} {@option};" }
    command += "write {file};"
    made += " {file}"
  }

  source = if @declares_source { "source{id}" } else { "" }
  other = if @declares is some(output) { outputs[output].0 } else { "" }
  command += if @hangs { "sleep 1000" } else { "sleep 10" }
  var declared = step("s{id}", command, "{source} {other}", made)
  if @has_limit { declared.timeout = own_limit }
  declared
}

// Makes one step, and first makes each file that it reads. It never looks at an old output.
data Scratch { steps: List<Step>, disk: Files, leftovers: Map<Text, Text> }

// Returns none if the step fails, or needs one that fails, or needs itself.
fn Scratch.make(self, step: Step, depth: Int = 0) -> Made? {
  if depth > count { return none }
  var made = Made { command: step.command }, text = ""
  for file in step.inputs { made.inputs[file] = try try @contents(file, depth) }

  var actions = step.command.split(';').map(action => Text(action))
  while not actions.is_empty() {
    action = actions.remove(0)
    match action.words().list() {
      ["obey", file] => {
        script = try try @contents(file, depth)
        made.inputs[file] = script
        actions = script.split(';').map(next => Text(next)) + actions
      }
      ["report", file] => if not step.outputs.any(output => output == file) {
        made.inputs[file] = try @contents(file, depth)
      }
      ["quote", ..] => text += action.trim().trim_prefix("quote ") + ";"
      ["write", file] => made.outputs[file] = replace(edit text, "")
      ["fail"] | ["sleep", "1000"] => return none
      [] | ["#" | "sleep", ..] => {}
      else => panic("unknown action")
    }
  }

  made
}

// Returns none if the file can't be made. One that no step makes is a source, and may be missing,
// unless an interrupted run left it.
fn Scratch.contents(self, file: Str, depth: Int) -> (Text?)? {
  maker = @steps.first_where(step => step.outputs.any(output => output == file))
    else return if @leftovers.has(file) { none } else { some(@disk.get(file)) }
  some((try @make(maker, depth + 1)).outputs.get(file))
}

fn Model.apply(edit self, id: Id, change: Edit) {
  edit source = @sources[id]
  edit entry = @entries[id]
  match change {
    :value => source.value = not source.value
    :comment => source.comment = not source.comment
    :speed => source.is_slow = not source.is_slow
    :break_or_mend => source.is_broken = not source.is_broken
    :remove_or_restore_source => source.is_missing = not source.is_missing
    :obey(other) => source.obeys = other
    :point_to(other) => source.points_to = other
    :command => entry.option = not entry.option
    :hang_or_mend => entry.hangs = not entry.hangs
    :add_or_drop_limit => entry.has_limit = not entry.has_limit
    :declare(other) => entry.declares = other
    :declare_or_drop_source => entry.declares_source = not entry.declares_source
    :take_out_or_put_back => entry.is_taken_out = not entry.is_taken_out
    :spoil_output(output) => write_file(outputs[output].0, "report out0; report out3; fail")
    :remove_output(output) => remove_file(outputs[output].0)
  }

  if change is :spoil_output(output) | :remove_output(output) {
    if edit @leftovers.get(outputs[output].0) is some(left) { left.is_handled = left.is_noted }
  }
}

// Returns each file that's a leftover as a build begins, and the step that left it.
fn Model.review_leftovers(edit self, steps: [Step], disk: Files) -> Map<Text, Text> {
  made = steps.flat_map(step => step.outputs.map(output => Text(output)))
  @leftovers.retain((file, left) => not left.is_handled and (made.has(file) or disk.has(file)))
  for file, edit left in @leftovers {
    if not made.has(file) { left.is_noted = true }
  }

  Map.of_pairs(@leftovers.map((file, left) => (Text(file), Text(left.step))))
}

fn Model.note_runs(edit self) {
  for run in Diary.runs().filter(run => run.build == Diary.build()) {
    for file in run.step.outputs {
      @leftovers.swap_remove(file)
      if run.exit_code is none { @leftovers[file] = Leftover { step: run.step.name } }
    }
  }
}

fn Model.steps(self) -> List<Step> {
  var steps = List<Step>()
  for id, entry in @entries {
    if not entry.is_taken_out { steps.push(entry.step(id)) }
  }

  steps
}

fn Model.save(self) {
  for id, source in @sources {
    if source.is_missing {
      remove_file("source{id}")
    } else {
      write_file("source{id}", source.script(id))
    }
  }

  declare(@steps())
}

// Edits the source of each step whose command is running.
fn Model.edit_running_steps(edit self) {
  for run in Diary.runs() {
    if run.build != Diary.build() or run.ended is not none { continue }
    id = run.step.name.trim_prefix("s").to_int() else panic("a step is named by its number")
    @sources[id].value = not @sources[id].value
    write_file("source{id}", @sources[id].script(id))
    Diary.note_edit("source{id}")
    @last_made.swap_remove(run.step.name)
  }
}

fn Model.disturb(edit self, process: HostProcess, upset: Upset) {
  match upset {
    :edit_sources => @edit_running_steps()
    :edit_and_undo => {
      @edit_running_steps()
      wait(1s)
      @edit_running_steps()
    }
    :interrupt => {
      Diary.note_stop()
      process.signal(:int)
    }
    :kill => process.signal(:kill)
  }
}

// The steps that the latest build needed, going by what the commands did: those that were asked
// for, and the makers of a needed step's inputs.
fn needed_steps(steps: [Step], asked: [Step]) -> List<Step> {
  var needed = copy asked
  for _ in steps {
    inputs = needed.flat_map(step => all_inputs(step))
    needed = steps.filter(step => needed.has(step) or step.outputs.any(file => inputs.has(file)))
  }

  needed
}

fn all_inputs(step: Step) -> List<Text> {
  runs = Diary.runs().filter(run => run.step.name == step.name)
  last_success = runs.last_where(run => run.build < Diary.build() and run.exit_code == 0)
  step.inputs.map(file => Text(file))
    + (last_success?.reported else [])
    + runs.filter(run => run.build == Diary.build()).flat_map(run => run.reported)
}

// Asks for those of the `wanted` steps that are in the build file, or for every step if none is.
fn Model.check_build(edit self, jobs: Int, upset: (Period, Upset)? = none, wanted: [Id] = []) {
  @save()
  steps = @steps()
  chosen = steps.filter(step => wanted.any(id => step.name == "s{id}"))
  asked = if chosen.is_empty() { steps } else { chosen }
  before = witness.read_in_scene(files)
  leftovers = @review_leftovers(steps, before)
  Diary.begin_build(steps)
  var options = "-j {jobs}" + chosen.map(step => " -t {step.name}").join("")
  timeout: Int? = if @entries.any(entry => entry.hangs) { usual_limit } else { none }
  if timeout is some(seconds) { options += " --timeout {seconds}" }
  process = start_command(options)
  var signal_code: Int? = none
  if upset is some((period, kind)) {
    wait(10s * period + 5s)
    if process.exit_code() is none {
      @disturb(process, kind)
      signal_code = kind.exit_code
    }
  }

  exit_code = process.wait_for_exit(1h)
  after = witness.read_in_scene(files)
  @note_runs()
  scratch = Scratch { steps, disk: after, leftovers }
  can_be_made = asked.all(step => scratch.make(step) is not none)
  expect exit_code == (signal_code else if can_be_made { 0 } else { 1 })
  needed = needed_steps(steps, asked)

  // A build that's killed gives no account, so the next one shows what it kept.
  was_killed = signal_code == Upset.kill.exit_code
  lines = if was_killed { [] } else { account_lines(process.stdout()) }
  evidence = Evidence {
    steps: needed,
    jobs,
    timeout,
    before,
    after,
    leftovers,
    lines,
    runs: Diary.runs(),
    build: Diary.build(),
  }

  for step in steps.filter(step => not needed.has(step)) {
    expect evidence.runs_of(step).is_empty()
    expect step.outputs.all(file => after.get(file) == before.get(file))
  }

  if not was_killed { evidence.check() }
  for at, step in needed {
    if was_killed or (signal_code is not none and lines[at].starts_with("stopped")) {
      if not evidence.runs_of(step).is_empty() { @last_made.swap_remove(step.name) }
    } else {
      @check_step(step, lines[at], scratch.make(step), evidence)
    }
  }
}

fn Model.check_step(edit self, step: Step, line: Str, expected: Made?, evidence: Evidence) {
  has_run = not evidence.runs_of(step).is_empty()
  made = expected else {
    expect line.starts_with("failed") or line.starts_with("blocked")
    if has_run { @last_made.swap_remove(step.name) }
    return
  }

  expect line.starts_with(if has_run { "ran" } else { "skipped" })
  for file, text in made.outputs { expect read_file(file) == text }
  if @last_made.get(step.name) is some(last) {
    was_intact = last.outputs.all((file, text) => evidence.before.get(file) == text)
    expect has_run == (last.command != made.command or last.inputs != made.inputs or not was_intact)
  }

  @last_made[step.name] = made
}

fn with_model(scene: fn(edit Model)) {
  scenarios.run(main.main, autostart: false, other_programs: _ => witness.shell(files), () => {
    var model = Model {
      sources: [
        Source { obeys: 1 },
        Source { obeys: 3, points_to: 2 },
        Source {},
        Source {},
        Source { obeys: 4 },
      ],
      entries: [
        Entry {},
        Entry {},
        Entry { declares_source: true, declares: 5 },
        Entry {},
        Entry { declares: 0 },
      ],
    }

    scene(edit model)
  })
}

test "builds make what a fresh one would, and run just the steps that changed" (
  edits: List<(Id, Edit, Bool)>,
  is_serial: Bool,
) with scenarios {
  set_time_limit(120s)
  jobs = if is_serial { 1 } else { 3 }
  with_model((edit model) => {
    model.check_build(jobs)
    for (id, change, then_builds) in edits {
      model.apply(id, change)
      if then_builds { model.check_build(jobs) }
    }

    model.check_build(jobs)
  })
}

test "so do builds that are stopped part way, or whose sources are edited meanwhile" (
  rounds: List<(Id, Edit, Period, Upset)>,
  is_serial: Bool,
  is_built: Bool,
) with scenarios {
  set_time_limit(120s)
  jobs = if is_serial { 1 } else { 3 }
  with_model((edit model) => {
    if is_built { model.check_build(jobs) }
    for (id, change, period, upset) in rounds {
      model.apply(id, change)
      model.check_build(jobs, (period, upset))
    }

    model.check_build(jobs)
  })
}

type Wanted = List<Id> where it.size <= 2

test "so do builds of a few targets, which leave the other steps alone" (
  rounds: List<(Id, Edit, Wanted, (Period, Upset)?)>,
  is_serial: Bool,
) with scenarios {
  set_time_limit(120s)
  jobs = if is_serial { 1 } else { 3 }
  with_model((edit model) => {
    for (id, change, wanted, upset) in rounds {
      model.apply(id, change)
      model.check_build(jobs, upset, wanted)
    }

    model.check_build(jobs)
  })
}

test "a step that's interrupted as it remakes the same output runs again, even after a time away"
    with scenarios {
  set_time_limit(120s)
  output = each(0..outputs.size)
  id = outputs[output].1
  upset: Upset = each(:interrupt, :kill)
  with_model((edit model) => {
    model.check_build(3)
    model.apply(id, :remove_output(output))
    model.check_build(3, (0, upset))
    expect Diary.runs().last() is some(run) and run.step.name == "s{id}" and run.ended is none
    for _ in 0..2 {
      model.apply(id, :take_out_or_put_back)
      model.check_build(3)
    }

    expect Diary.runs().last()?.step.name == "s{id}" and Diary.runs().last()?.exit_code == 0
  })
}

test "any one step can be changed and changed back" with scenarios {
  set_time_limit(120s)
  id = each(0..count)
  change: Edit = each(:command, :break_or_mend, :remove_or_restore_source, :take_out_or_put_back)
  with_model((edit model) => {
    model.check_build(3)
    for _ in 0..2 {
      model.apply(id, change)
      model.check_build(3)
    }
  })
}

test "any one step can hang until its limit, be taken out, and be mended" with scenarios {
  set_time_limit(120s)
  id = each(0..count)
  has_limit = each(false, true)
  changes: List<Edit> = [:hang_or_mend, :take_out_or_put_back, :take_out_or_put_back, :hang_or_mend]
  with_model((edit model) => {
    if has_limit { model.apply(id, :add_or_drop_limit) }
    for change in changes {
      model.apply(id, change)
      model.check_build(3)
    }
  })
}
