// Compares a series of edits and builds with a model that builds everything from scratch each time.
import server/scenarios { read_file, remove_file, write_file }
import ./main
import ./plan { Step }
import ./project { build, declare, step }
import ./witness { Diary, Evidence, Notebook }

with Diary = Notebook.new()

const count = 4
const files = List.filled_by(count, id => "source{id}") + List.filled_by(count, id => "out{id}")

type Id = Int where 0 <= it < count

// What a step's source tells it to do.
data Source {
  value: Bool = false,
  comment: Bool = false,  // This doesn't reach the output.
  is_slow: Bool = false,
  is_broken: Bool = false,
  obeys: Id? = none,      // an output that it reads, and whose pointer it follows
  points_to: Id? = none,  // an output that those who obey this one's output read too
}

type Edit =
  | value
  | comment
  | speed
  | break_or_mend
  | obey(Id?)
  | point_to(Id?)
  | declare(Id?)
  | spoil_output
  | remove_output

// What a step reads and makes in a build from scratch.
data Made { inputs: Map<Text, Text>, output: Text }

data Model { sources: List<Source>, declared: List<Id?> }

// An output is a script too. It has whoever obeys it copy this source's value into their own
// output.
fn Source.script(self, id: Int) -> Text {
  var script = "# {@comment}; quote quote # {id} {@value};"
  if @obeys is some(other) { script += "obey out{other};" }
  if @is_slow { script += "sleep 2;" }
  if @points_to is some(other) { script += "quote report out{other};" }
  if @is_broken { script + "fail" } else { script }
}

// Returns none if the step fails, or needs one that fails, or needs itself.
fn Model.make(self, id: Int, depth: Int = 0) -> Made? {
  source = @sources[id]
  if source.is_broken or depth > count { return none }
  var made = Made {
    inputs: Map.of_pairs([("source", source.script(id))]),
    output: "quote # {id} {source.value};",
  }

  if @declared[id] is some(other) {
    made.inputs["out{other}"] = (try @make(other, depth + 1)).output
  }

  if source.obeys is some(other) {
    made.inputs["out{other}"] = (try @make(other, depth + 1)).output
    made.output += "# {other} {@sources[other].value};"
    if @sources[other].points_to is some(third) and third != id {
      made.inputs["out{third}"] = (try @make(third, depth + 1)).output
    }
  }

  if source.points_to is some(other) { made.output += "report out{other};" }
  made
}

fn Model.apply(edit self, id: Id, change: Edit) {
  edit source = @sources[id]
  match change {
    :value => source.value = not source.value
    :comment => source.comment = not source.comment
    :speed => source.is_slow = not source.is_slow
    :break_or_mend => source.is_broken = not source.is_broken
    :obey(other) => source.obeys = other
    :point_to(other) => source.points_to = other
    :declare(other) => @declared[id] = other
    :spoil_output => write_file("out{id}", "report out0; report out3; fail")
    :remove_output => remove_file("out{id}")
  }
}

fn Model.steps(self) -> List<Step> {
  List.filled_by(count, id => {
    input = if @declared[id] is some(other) { "out{other}" } else { "" }
    step("s{id}", "obey source{id}; write out{id}", input, "out{id}")
  })
}

fn Model.save(self) {
  for id, source in @sources { write_file("source{id}", source.script(id)) }
  declare(@steps())
}

// `earlier` is what the build before this one made.
fn Model.check_build(self, jobs: Int, earlier: [Made?]) -> List<Made?> {
  @save()
  expected = List.filled_by(count, id => @make(id))
  steps = @steps()
  files_before = witness.read_in_scene(files)
  Diary.begin_build(steps)
  lines = build("-j {jobs}", if expected.has(none) { 1 } else { 0 })
  evidence = Evidence {
    steps,
    jobs,
    before: files_before,
    after: witness.read_in_scene(files),
    lines,
    runs: Diary.runs(),
    build: Diary.build(),
  }

  evidence.check()

  for id, line in lines {
    made = expected[id] else {
      expect line.starts_with("failed") or line.starts_with("blocked")
      continue
    }

    has_run = not evidence.runs_of(steps[id]).is_empty()
    expect line.starts_with(if has_run { "ran" } else { "skipped" })
    expect read_file("out{id}") == made.output
    if earlier[id] is some(before) {
      expect has_run
        == (before.inputs != made.inputs or files_before.get("out{id}") != before.output)
    }
  }

  expected
}

test "builds make what a fresh one would, and run just the steps that changed" (
  edits: List<(Id, Edit, Bool)>,
  is_serial: Bool,
) with scenarios {
  set_time_limit(120s)
  jobs = if is_serial { 1 } else { 3 }
  scenarios.run(main.main, autostart: false, other_programs: _ => witness.shell(files), () => {
    sources: List<Source> = [
      Source { obeys: 1 },
      Source { obeys: 3, points_to: 2 },
      Source {},
      Source {},
    ]
    var model = Model { sources, declared: List.filled(count, none) }
    var made = model.check_build(jobs, List.filled(count, none))
    for (id, change, then_builds) in edits {
      model.apply(id, change)
      if then_builds { made = model.check_build(jobs, made) }
    }

    _ = model.check_build(jobs, made)
  })
}
