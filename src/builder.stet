// One build. It gathers the facts for each step's turn, and carries out what's decided.
import exec
import file_details
import io
import system { FileTime }
import tasks
import ./account { Story }
import ./commands { Commands, Ending, Lock }
import ./decision {
  Attempt, Cause, Facts, Failure, LeftoverOutput, Loss, Need, Obstacle, Outcome, decide,
}
import ./freshness { Content, Contents, Trace, is_same }
import ./journal { Entry, Journal, Leftover, Standing }
import ./makers
import ./open_files { OpenFiles }
import ./places
import ./plan { BuildFile, Step }
import ./reports { Report }
import ./schedule { Jobs, Schedule }
import ./signals { Listener }
import ./targets { Request }
import ./viewer { Look, Viewer }

part endings, facts, leftovers, needs, reads, runs, starts

pub const state_folder = ".rebuild"

pub data Interrupted {}

pub type Builder {
  steps: List<Step>,
  makers: Map<Text, Size>,
  asked: Set<Size>,  // the steps that have to be current for the build to succeed
  stories: List<Story>,
  schedule: Schedule,
  journal: Journal,
  viewer: Viewer,
  lock: Lock,
  open_files: OpenFiles = OpenFiles.new(),
  stop: Listener,
  starting: List<Size> = [],  // These start together, so that they share one write to the journal.
  round: Int = 0,  // This goes up each time that commands end.
  runs: Map<Size, Run> = Map(),  // each step's latest
  attempts: Map<Size, Attempt> = Map(),
}
  claim @stories.size == @steps.size

fn state_file(name: Str) -> Path { places.path("{state_folder}/{name}") }

pub fn Builder.new(
  build_file: Str,
  take declared: BuildFile,
  request: Request,
  jobs: Jobs,
  stop: Listener,
) -> Builder {
  var files = Viewer.new(state_file("clock"))
  reserved = files.route(build_file) + files.route(state_folder)
  by_place = makers.by_place(files.root, declared.steps, reserved)
  asked = targets.asked_for(request, declared, files.root, by_place)
  io.make_folders(places.path(state_folder))
  lock = commands.take_lock(state_file("lock"))
  var history = Journal.open(state_file("journal"))
  for step in declared.steps { history.adopt_dropped_outputs(step) }
  Builder {
    makers: by_place,
    asked,
    stories: declared.steps.map(step => Story { name: step.name }),
    schedule: Schedule.new(declared.steps.size, jobs),
    journal: history,
    viewer: files,
    lock,
    stop,
    steps: declared.steps,
  }
}

// The steps that make the file or a link on the way to it, in the order that they're met. A file
// can have several, so start from this list, and choose from it where you know why.
fn Builder.makers_of(edit self, file: Str) -> List<Size> {
  claim identical(self, Builder { ..old self, viewer: @viewer }) and @viewer.remembers(old @viewer)

  makers.on_route(@makers, @viewer.route(file))
}

// The same, without the step `id`.
fn Builder.other_makers_of(edit self, id: Size, file: Str) -> List<Size> {
  @makers_of(file).filter(maker => maker != id)
}

// Whether the step `id` makes what's at this place.
fn Builder.is_own_output(self, id: Int, place: Text) -> Bool { @makers.get(place) == id }

// Settles every needed step. If it fails instead, no command is left running.
pub fn Builder.build(edit self) {
  // So the claims in starts.stet, endings.stet and leftovers.stet cover every start and entry.
  claim never uses Commands.start except [Builder.start_commands]
  claim never uses Journal.add except [
    Builder.start_commands,
    Builder.record,
    Builder.review_leftovers,
  ]

  // A command may put a link where a report was, so files are only changed by name if they're
  // outputs, the journal or the clock. An io.Folder follows no link.
  claim never uses files except [
    files.read,
    exec.start,
    io.sync,
    clear_outputs,
    Journal.add,
    Viewer.next_tick,
    io.Folder.open_to_edit,
    io.Folder.make_folders,
    io.Folder.create_new,
    io.Folder.remove,
    io.Folder.remove_tree,
  ]

  var running = Commands.new(@lock)
  @settle_all(edit running) catch e {
    running.stop_all()
    fail e
  }
}

pub fn Builder.account(self) -> Text { account.write(@stories, @schedule.needed) }

pub fn Builder.has_succeeded(self) -> Bool {
  claim result == every id in @asked { @stories.get(id)?.outcome is some(:built | :up_to_date) }

  @asked.all(id => @stories[id].is_current())
}

fn Builder.settle_all(edit self, edit running: Commands) {
  @bring_in(@asked.keys())
  _ = @viewer.next_tick()
  @review_leftovers()  // After the tick, any touch gives a file a later time than is noted.
  loop {
    running.tend_during(() => {
      while @has_room() and @schedule.next() is some(id) { @take_turn(id, @facts(id)) }
    })

    if not @schedule.running.is_empty() {
      @start_commands(edit running)
      endings = @wait_for_endings(edit running)
      running.tend_during(() => @record(endings))
      for ending in endings {
        @bring_in_makers(ending.step, @attempts[ending.step].trace.reported)
      }

      continue
    }

    deadlocks = @schedule.deadlocks()
    if deadlocks.is_empty() { return }
    for group in deadlocks {
      if @has_room() { @break_deadlock(group) }
    }
  }
}

// Whether a step may take its turn, and so perhaps start. One that would run alone always may.
fn Builder.has_room(edit self) -> Bool {
  @schedule.has_room()
    and (@schedule.running.is_empty() or @open_files.have_room_for(@starting.size + 1))
}

// Waits for a command to end, and then for others if open files have run short in the meantime.
fn Builder.wait_for_endings(edit self, edit running: Commands) -> List<Ending> {
  var endings = List<Ending>()
  loop {
    endings.append(running.wait())
    @open_files = OpenFiles.new()
    is_last = endings.size == @schedule.running.size
    if is_last or tasks.is_canceled() or @open_files.have_room_for(0) { return endings }
  }
}

fn Builder.take_turn(edit self, id: Size, facts: Facts) {
  proved require id < @steps.size and facts.cover(@steps[id])

  // What's decided is done. A step that has to run is started, or else fails for a stated reason.
  claim if succeeds {
    match decide(old @steps[id], facts) {
      :wait => @stories[id].outcome == old @stories[id].outcome and @starting == old @starting
      :run(cause) => (@starting.has(id)
          and @stories[id].runs.last() is some(given)
          and (given == cause or given is :read_too_early(_, _, _)))
        or @stories[id].outcome is some(:failed(:keeps_changing(_) | :not_run(_)))
      :settle(:blocked(:missing(_))) =>
        @stories[id].outcome is some(:blocked(_)) and @starting == old @starting
      :settle(outcome) => @stories[id].outcome == outcome and @starting == old @starting
    }
  }

  // An input may have come to lead to another maker since the step was brought in.
  @bring_in_makers(id, facts.pending.map(need => need.file) + facts.lost.map(loss => loss.file))
  match decide(@steps[id], facts) {
    :wait => @schedule.wait(id, Set.of(facts.pending.map(need => need.maker)))
    :run(cause) => @prepare(id, @early_read(id, facts) else cause, facts)
    :settle(:blocked(:missing(file))) => @settle(id, :blocked(@explain_absence(file)))
    :settle(outcome) => {
      if outcome is :up_to_date {
        @stories[id].remade_input = @remade_input(id, facts)
        @include_linked_makers(id)
      }

      @settle(id, outcome)
    }
  }
}

fn Builder.explain_absence(edit self, file: Text) -> Obstacle {
  claim match result {
    :missing(named) => named == file and (every maker: Size { not @is_on_route(maker, file) })
    :removed(need) => need.file == file and @is_on_route(need.maker, file)
    else => false
  }

  // The input wasn't held up, so every maker on its route is current.
  maker = @makers_of(file).last() else return :missing(file)
  :removed(Need { file, maker })
}

// Finds an input of the step `id` whose last maker ran in this build. One that leads through the
// step's own output isn't counted.
fn Builder.remade_input(edit self, id: Size, facts: Facts) -> Text? {
  claim if result is some(file) {
    facts.inputs.has(file)
      and (any maker, story in @stories {
        @is_on_route(maker, file) and story.outcome is some(:built)
      })
  }

  for file, _ in facts.inputs {
    found = @makers_of(file)
    maker = found.last() else continue
    if @stories[maker].outcome is some(:built) and not found.has(id) { return file }
  }

  none
}

fn Builder.settle(edit self, id: Size, outcome: Outcome) {
  require @stories[id].outcome is none

  @stories[id].outcome = outcome
  @attempts.swap_remove(id)
  @schedule.settle([id])
}

// A cycle through reported inputs may be out of date, so it's only real if none of its steps can
// move.
fn Builder.break_deadlock(edit self, group: [Size]) {
  members = Set.of(group)
  var needs = List<Need>()
  for id in group {
    facts = Facts { ..@facts(id), is_deadlocked: true }
    is_stuck =
      decide(@steps[id], facts) is :wait and facts.pending.all(need => members.has(need.maker))
    if not is_stuck { return @take_turn(id, facts) }
    needs.push(facts.pending[0])
  }

  for at, id in group { @stories[id].outcome = :blocked(:cycle(needs[at])) }
  @schedule.settle(group)
}
