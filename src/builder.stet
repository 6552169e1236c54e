// One build. It gathers the facts for each step's turn, and carries out what's decided.
import io
import tasks
import ./account { Story }
import ./commands { Commands, Ending }
import ./decision { Attempt, Cause, Facts, Failure, Need, Outcome, decide }
import ./freshness { Contents, Trace }
import ./journal { Entry, Journal }
import ./makers
import ./places
import ./plan { Step }
import ./schedule { Jobs, Schedule }
import ./viewer { Look, Viewer }

pub const state_folder = ".rebuild"

// A step that changes its own input would otherwise run forever.
const max_reruns = 3

pub data Interrupted {}

// A command that's running, and how the inputs that were known looked before it began.
type Run { before: Map<Text, Look> }

pub type Builder {
  steps: List<Step>,
  makers: Map<Text, Size>,
  pub readonly stories: List<Story>,
  schedule: Schedule,
  journal: Journal,
  viewer: Viewer,
  commands: Commands,
  starting: List<Size> = [],  // These start together, so that they share one write to the journal.
  runs: Map<Size, Run> = Map(),
  attempts: Map<Size, Attempt> = Map(),
}

fn state_file(name: Str) -> Path { places.path("{state_folder}/{name}") }

pub fn Builder.new(build_file: Str, take steps: List<Step>, jobs: Jobs) -> Builder {
  var files = Viewer.new(state_file("clock"))
  reserved = files.route(build_file).last_items(1) + files.route(state_folder)
  by_place = makers.by_place(files.root, steps, reserved)
  io.make_folders(places.path(state_folder))
  Builder {
    makers: by_place,
    stories: steps.map(step => Story { name: step.name }),
    schedule: Schedule.new(steps.size, jobs),
    journal: Journal.open(state_file("journal")),
    viewer: files,
    commands: Commands.new(),
    steps,
  }
}

// Settles every step. If it fails instead, no command is left running.
pub fn Builder.build(edit self) {
  @settle_all() catch e {
    @commands.stop_all()
    fail e
  }
}

fn Builder.settle_all(edit self) {
  _ = @viewer.next_tick()
  loop {
    while @schedule.next() is some(id) { @take_turn(id, @facts(id)) }
    if not @schedule.running.is_empty() {
      @start_commands()
      @record(@commands.wait())
      continue
    }

    deadlocks = @schedule.deadlocks()
    if deadlocks.is_empty() { return }
    for group in deadlocks { @block_cycle(group) }
  }
}

fn Builder.facts(edit self, id: Size) -> Facts {
  if not tasks.yield_now() { fail Interrupted {} }
  step = @steps[id]
  var facts = Facts { past: @journal.past(step.name), attempt: @attempts.get(id) }
  for file in step.inputs {
    if @maker_of(file) is some(maker) and not @stories[maker].is_current() {
      need = Need { file, maker }
      if @stories[maker].outcome is none { facts.pending.push(need) } else { facts.lost.push(need) }
    } else {
      facts.inputs[file] = @viewer.look(file).content
    }
  }

  facts.outputs = @outputs_of(step)
  facts
}

// A name may lead through links that steps make. Where it leads after one that isn't current is
// anyone's guess, so that link's maker is the answer for now.
fn Builder.maker_of(edit self, file: Str) -> Size? {
  found = @viewer.route(file).filter_map(place => @makers.get(place))
  found.first_where(maker => not @stories[maker].is_current()) else found.last()
}

fn Builder.outputs_of(edit self, step: Step) -> Contents {
  var outputs = Contents()
  for file in step.outputs { outputs[file] = @viewer.look(file).content }
  outputs
}

fn Builder.take_turn(edit self, id: Size, facts: Facts) {
  match decide(@steps[id], facts) {
    :wait => @schedule.wait(id, Set.of(facts.pending.map(need => need.maker)))
    :run(cause) => @prepare(id, cause, facts)
    :settle(outcome) => {
      if outcome is :up_to_date { @stories[id].remade_input = @remade_input(facts) }
      @settle(id, outcome)
    }
  }
}

fn Builder.remade_input(edit self, facts: Facts) -> Text? {
  for file, _ in facts.inputs {
    if @maker_of(file) is some(maker) and @stories[maker].outcome is some(:built) { return file }
  }

  none
}

fn Builder.settle(edit self, id: Size, outcome: Outcome) {
  require @stories[id].outcome is none

  @stories[id].outcome = outcome
  @attempts.swap_remove(id)
  @schedule.settle([id])
}

fn Builder.block_cycle(edit self, group: [Size]) {
  needs = group.map(id => @facts(id).pending[0])
  for at, id in group { @stories[id].outcome = :blocked(:cycle(needs[at])) }
  @schedule.settle(group)
}

fn Builder.prepare(edit self, id: Size, cause: Cause, facts: Facts) {
  if @stories[id].runs.size > max_reruns { return @settle(id, :failed(:keeps_changing(cause))) }

  var before = Map<Text, Look>()
  for file, _ in facts.inputs { before[file] = @viewer.look(file) }
  @stories[id].runs.push(cause)
  clear_outputs(@steps[id]) catch e {
    if e.reason is :canceled { fail e }
    return @settle(id, :failed(:not_run(e.unquoted())))
  }

  @runs[id] = Run { before }
  @schedule.start(id)
  @starting.push(id)
}

// A command that found an old or half-written output might add to it, or leave it as it is.
fn clear_outputs(step: Step) {
  for file in step.outputs {
    io.make_folders(places.path(places.folder_of(file)), durable: false)
    io.remove(places.path(file), durable: false)
  }
}

fn Builder.start_commands(edit self) {
  starting = replace(edit @starting, [])
  if starting.is_empty() { return }

  @journal.add(starting.map(id => Entry.started(@steps[id].name)))
  _ = @viewer.next_tick()
  for id in starting {
    io.print_error("running {@steps[id].name}")
    @commands.start(id, @steps[id])
  }
}

fn Builder.record(edit self, endings: [Ending]) {
  // The signal may have reached the commands too, and one that handles it may exit with 0.
  if tasks.is_canceled() { fail Interrupted {} }

  @viewer.refresh()
  var entries = List<Entry>()
  for ending in endings {
    attempt = @attempt_of(ending)
    name = @steps[ending.step].name
    match attempt.failure {
      none => entries.push(:succeeded(name, attempt.trace))
      some(:killed(_) | :left_processes) => {}  // It was interrupted, so it stays unfinished.
      some(_) => entries.push(:failed(name))
    }

    @attempts[ending.step] = attempt
    @schedule.end(ending.step)
  }

  @journal.add(entries)
}

fn Builder.attempt_of(edit self, ending: Ending) -> Attempt {
  step = @steps[ending.step]
  run = @runs.swap_remove(ending.step) else panic("only a command that was started can end")
  var inputs = Contents()
  for file in step.inputs {
    after = @viewer.look(file)
    inputs[file] = if run.before[file] == after { after.content } else { :unsteady }
  }

  trace = Trace { command: step.command, inputs, reported: [], outputs: @outputs_of(step) }
  Attempt { failure: ending.failure else output_failure(trace.outputs), trace }
}

fn output_failure(outputs: Contents) -> Failure? {
  for file, content in outputs {
    match content {
      :absent => return :output_not_made(file)
      :unreadable(why) => return :unreadable(file, why)
      :bytes(_) | :unsteady => {}
    }
  }

  none
}
