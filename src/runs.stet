// Starts commands, and records what each one read and made.
part of builder

// A step that changes its own input would otherwise run forever. Reading a file too early doesn't
// count, since that can only happen once for each maker.
const max_tries = 4

type Run {
  before: Map<Text, Look>,  // how the inputs that were known looked before it began
  outputs: List<Text>,      // as the journal names them
  first_round: Int,
  last_round: Int? = none,
  began: FileTime? = none,
}

fn Builder.report(self, id: Size) -> Report {
  Report { state_folder: "{@viewer.root}/{state_folder}", step: id }
}

// Whether `maker`'s command has been running at any time since `reader`'s latest run began.
fn Builder.has_run_since(self, maker: Size, reader: Size) -> Bool {
  reading = @runs.get(reader) else return false
  making = @runs.get(maker) else return false
  not (making.last_round is some(last) and last <= reading.first_round)
}

// Whether `maker`'s latest run began only after `reader`'s had ended.
fn Builder.has_run_after(self, maker: Size, reader: Size) -> Bool {
  ended = @runs.get(reader)?.last_round else return false
  @runs.get(maker) is some(making) and ended <= making.first_round
}

// Finds an input that was made after the step's latest run had read it. That's the cause to give
// even if other inputs changed too, since it decides whether the run counts as a try.
fn Builder.early_read(edit self, id: Size, facts: Facts) -> Cause? {
  claim if result is some(cause) {
    cause is :read_too_early(file, name, is_certain)
      and facts.attempt is some(attempt)
      and facts.inputs.get(file) is some(content)
      and not is_same(attempt.trace.inputs.get(file), content)
      and (any maker, step in @steps {
        step.name == name
          and @is_on_route(maker, file)
          and @has_run_since(maker, id)
          and is_certain == @has_run_after(maker, id)
      })
  }

  attempt = try facts.attempt
  for file, content in facts.inputs {
    if attempt.trace.has_read(file, content) { continue }
    maker = @other_makers(id, file).first_where(maker => @has_run_since(maker, id)) else continue
    return :read_too_early(file, @steps[maker].name, @has_run_after(maker, id))
  }

  none
}

fn Builder.prepare(edit self, id: Size, cause: Cause, facts: Facts) {
  // The step is only given up on after four runs that didn't follow an early read.
  claim if @stories.get(id)?.outcome is some(:failed(:keeps_changing(_)))
      and (old @stories)[id].outcome is none {
    (old @stories)[id].runs.count(each => each is not :read_too_early(_, _, _)) >= 4
  }

  // If it starts, how each known input looked is kept, to compare with when it ends.
  claim if succeeds and @stories.get(id) is some(story) and story.outcome is none {
    @runs.get(id) is some(run)
      and (every file, _ in facts.inputs {
        run.before.get(file) is some(look) and @viewer.looks.get(file) == look
      })
  }

  tries = (@stories[id].runs + [cause]).count(each => each is not :read_too_early(_, _, _))
  if tries > max_tries { return @settle(id, :failed(:keeps_changing(cause))) }

  var before = Map<Text, Look>()
  for file, _ in facts.inputs { before[file] = @viewer.look(file) }
  @stories[id].runs.push(cause)
  makers.follow_outputs(edit @makers, @viewer.root, id, @steps[id])
  clear_outputs(@steps[id]) catch e {
    if e.reason is :canceled { fail e }
    return @settle(id, :failed(:not_run(e.unquoted())))
  }

  outputs = @steps[id].outputs.flat_map(output => @names_of_output(output))
  @runs[id] = Run { before, outputs, first_round: @round }
  @schedule.start(id)
  @starting.push(id)
}

// A command that found an old or half-written output might add to it, or leave it as it is.
fn clear_outputs(step: Step) {
  for file in step.outputs {
    io.make_folders(places.path(places.folder_of(file)), durable: false)
    io.remove(places.path(file), durable: false)
  }
}

fn Builder.start_commands(edit self, edit running: Commands) {
  // A run is marked as unfinished on the disk before its command can write anything.
  claim before Commands.start(_, _, step, _) {
    any Journal.add(_, entries) returned _ {
      entries.any(entry => entry is :started(name) and name == step.name)
    }
  }

  // So is each of its outputs.
  claim before Commands.start(_, id, _, _) {
    any Journal.add(_, entries) returned _ {
      (old @runs).get(id) is some(run) and run.is_distrusted_by(entries)
    }
  }

  claim before Journal.add(_, entries) {
    entries.all(entry => entry is :started(_) | :distrusted(_, _))
  }

  // Each step that's due is started.
  claim if succeeds {
    every id in old @starting { Commands.start(id: id) called }
  }

  starting = replace(edit @starting, [])
  if starting.is_empty() { return }

  @journal.add(starting.map(id => Entry.started(@steps[id].name)) + @distrust_outputs(starting))
  began = @viewer.next_tick()
  for id in starting {
    io.print_error("running {@steps[id].name}")
    @runs[id].began = began
    running.start(id, @steps[id], @report(id).begin())
  }
}

spec fn Run.is_distrusted_by(self, entries: [Entry]) -> Bool {
  @outputs.all(output => entries.any(entry => entry is :distrusted(file, _) and file == output))
}

fn Builder.distrust_outputs(self, starting: [Size]) -> List<Entry> {
  claim result.all(entry => entry is :distrusted(_, _))
  claim every id in starting { @runs.get(id) is some(run) and run.is_distrusted_by(result) }

  var entries = List<Entry>()
  for id in starting {
    leftover = Leftover { step: @steps[id].name }
    entries += @runs[id].outputs.map(file => Entry.distrusted(file, leftover))
  }

  entries
}

spec fn Builder.name_of(self, ending: Ending) -> Text? { @steps.get(ending.step)?.name }

// Whether the file was an output of a run that ended by itself.
spec fn Builder.has_finished(self, endings: [Ending], file: Text) -> Bool {
  endings.any(ending => {
    ending.is_natural() and @runs.get(ending.step) is some(run) and run.outputs.has(file)
  })
}

fn Builder.record(edit self, endings: [Ending]) {
  // A step's mark is only cleared if its command ended by itself, and then it always is.
  claim every name: Text {
    if (old @journal).past(name).is_unfinished and not @journal.past(name).is_unfinished {
      endings.any(ending => @name_of(ending) == name and ending.is_natural())
    }
  }

  claim if succeeds {
    every ending in endings {
      if ending.is_natural() {
        @name_of(ending) is some(name) and not @journal.past(name).is_unfinished
      }
    }
  }

  // The same goes for trusting a file again.
  claim every file: Text {
    if (old @journal).leftovers.has(file) and not @journal.leftovers.has(file) {
      (old self).has_finished(endings, file)
    }
  }

  // No end is saved if the build had been told to stop by then, whether or not it had noticed.
  claim before Journal.add(_, _) { last Signals.received returned :quiet }

  // Only a command that exits with 0 is recorded as a success.
  claim before Journal.add(_, entries) {
    every entry in entries {
      if entry is :succeeded(name, _) {
        endings.any(
          ending => (old self).name_of(ending) == name and ending.ended.status is :exited(0)
        )
      }
    }
  }

  // A success is saved with the trace that was made of its run.
  claim before Journal.add(_, entries) {
    every entry in entries {
      if entry is :succeeded(name, trace) {
        any Builder.attempt_of(_, ending) returned attempt {
          (old self).name_of(ending) == name
            and attempt.failure is none
            and identical(attempt.trace, trace)
        }
      }
    }
  }

  // The signal may have reached the commands too, and one that handles it may exit with 0.
  if @stop.has_heard() { fail Interrupted {} }

  @viewer.refresh()
  @round += 1
  var entries = List<Entry>()
  for at, ending in endings {
    invariant identical(@journal, old @journal) and identical(@steps, old @steps)
    invariant every entry in entries {
      if entry is :trusted(file) {
        (old self).has_finished(endings, file)
      } else {
        entry.is_end()
          and endings.any(other => @name_of(other) == entry.step() and other.is_natural())
      }
    }

    invariant every other in endings[..at] {
      if other.is_natural() {
        entries.any(entry => entry.is_end() and @name_of(other) == entry.step())
      }
    }

    attempt = @attempt_of(ending)
    name = @steps[ending.step].name

    // An interrupted run gets no entry, and so stays unfinished.
    if not ending.is_interrupted() {
      entries += @runs[ending.step].outputs.map(file => Entry.trusted(file))
      entries.push(
        if attempt.failure is none { :succeeded(name, attempt.trace) } else { :failed(name) }
      )
    }

    @attempts[ending.step] = attempt
    @runs[ending.step].last_round = @round
    @schedule.end(ending.step)
  }

  @journal.add(entries)
}

// The file has this content now, and no other step has been making it since the run of `id` began.
// If it was a known input, it looks just as it did before, unless it leads through that run's
// output.
spec fn Builder.held_still(self, id: Size, file: Str, content: Content) -> Bool {
  @viewer.has_seen(file, content)
    and @viewer.routes.get(file) is some(route)
    and route.all(
      place => not (@makers.get(place) is some(maker) and maker != id and @has_run_since(maker, id))
    )
    and @runs.get(id) is some(run)
    and (if run.before.get(file) is some(before) and not @is_on_route(id, file) {
      @viewer.looks.get(file) == before
    })
}

// `files` has the name, or else everything on its route but the outputs of the step `id`.
spec fn Builder.is_watched(self, id: Size, name: Text, files: [Text]) -> Bool {
  files.has(name)
    or (@viewer.routes.get(name) is some(route)
      and route.all(
        place => files.has(places.shorten(@viewer.root, place)) or @makers.get(place) == id
      ))
}

spec fn Builder.is_unreadable(self, file: Str) -> Bool {
  @viewer.looks.get(file) is some(look) and look.content is :unreadable(_)
}

fn Builder.attempt_of(edit self, ending: Ending) -> Attempt {
  claim identical(self, Builder { ..old self, viewer: @viewer })

  // The trace has the command and every declared file, and no content that may not have been read.
  claim if succeeds {
    @steps.get(ending.step) is some(step)
      and result.trace.command == step.command
      and (every file in step.inputs { result.trace.inputs.has(file) })
      and (every file in step.outputs { result.trace.outputs.has(file) })
      and (every file, content in result.trace.inputs {
        content is :unsteady or @held_still(ending.step, file, content)
      })
  }

  // It has every reported file too, however the run ended, apart from the step's own outputs. One
  // that can't be read may be left out, and then the run fails.
  claim if succeeds {
    any Report.collect(_) returned reported {
      any Builder.files_to_watch(_, id, names) returned watched {
        id == ending.step
          and names == reported.names
          and (every file in watched {
            result.trace.has_reported(file) or (result.failure is not none and @is_unreadable(file))
          })
      }
    }
  }

  claim if succeeds and result.failure is none {
    ending.ended.status is :exited(0) and ending.ended.complete
  }

  id = ending.step
  step = @steps[id]
  var trace = Trace {
    command: @steps[id].command,
    inputs: Map(),
    reported: [],
    outputs: @viewer.contents(step.outputs),
  }

  var failure = ending.failure() else output_failure(trace.outputs)
  for file in step.inputs { trace.inputs[file] = @content_read(id, file) }

  reported = @report(id).collect()
  if reported.problem is some(why) {
    if tasks.is_canceled() { fail Interrupted {} }
    failure = failure else :unreadable("its report", why)
  }

  trace.read_back = @read_back(id, reported.names, trace.outputs)
  watched = @files_to_watch(id, reported.names) + @linked_outputs(id)
  for at, file in watched {
    invariant every name, content in trace.inputs {
      content is :unsteady or @held_still(id, name, content)
    }

    invariant every done in watched[..at] {
      trace.has_reported(done) or (failure is not none and @is_unreadable(done))
    }

    content = @content_read(id, file)

    // Looking at one more file leaves the earlier looks as they were.
    prove every name, earlier in trace.inputs {
      earlier is :unsteady or @held_still(id, name, earlier)
    }

    if content is :unreadable(why)
        and @maker_of(file) is none
        and @left_on_route(id, file) is none {
      failure = failure else :unreadable(file, why)
    } else {
      trace.inputs[file] = content
      trace.reported.push(file)
    }
  }

  Attempt { trace, failure }
}

fn Builder.files_to_watch(edit self, id: Size, reported: [Text]) -> List<Text> {
  claim identical(self, Builder { ..old self, viewer: @viewer }) and @viewer.remembers(old @viewer)
  claim every name in reported { @is_watched(id, name, result) }

  var files = List<Text>()
  for name in reported { files.append(@stand_ins(id, name)) }

  files
}

// The names to watch for one that the step `id` reported.
fn Builder.stand_ins(edit self, id: Size, name: Text) -> List<Text> {
  claim identical(self, Builder { ..old self, viewer: @viewer }) and @viewer.remembers(old @viewer)
  claim @is_watched(id, name, result)

  // A step may read back its own output, and that's no input. But a link that leads to the output
  // is one, and so is all that the output leads to.
  route = @viewer.route(name)
  others = route.filter(place => @makers.get(place) != id)
  if others.size < route.size {
    return others.map(place => places.shorten(@viewer.root, place))
  }

  @with_twin(name, route)
}

// An absolute name may have come from $PWD, and then a copy of the project reads its own file
// instead. Nothing shows whether it did, so the file is watched under both names.
fn Builder.with_twin(self, name: Text, route: [Text]) -> List<Text> {
  if not name.starts_with("/") { return [name] }

  twins = ([name] + route).filter_map(place => places.relative(@viewer.root, place))
  [name] + twins.first_items(1)
}

// For each output that the step `id` reported, the names to watch if it stops being one.
fn Builder.read_back(
  edit self,
  id: Size,
  reported: [Text],
  outputs: Contents,
) -> Map<Text, Contents> {
  claim identical(self, Builder { ..old self, viewer: @viewer }) and @viewer.remembers(old @viewer)

  var names_at = Map<Text, List<Text>>()
  for name in reported {
    route = @viewer.route(name)
    for place in route.filter(place => @makers.get(place) == id) {
      names_at.get_or_insert(place, []).append(@with_twin(name, route))
    }
  }

  var found = Map<Text, Contents>()
  if names_at.is_empty() { return found }

  for output, content in outputs {
    place = places.of_output(@viewer.root, output).last() else panic("a route has an end")
    names = names_at.get(place) else continue
    found[output] = Map.of(names, name => (name, content))
  }

  found
}

// The other steps' outputs and leftovers that this one's outputs are links to. They count as read,
// since a link is judged by what it leads to.
fn Builder.linked_outputs(edit self, id: Size) -> List<Text> {
  claim identical(self, Builder { ..old self, viewer: @viewer }) and @viewer.remembers(old @viewer)

  var files = List<Text>()
  for output in @steps[id].outputs {
    for place in @viewer.route(output) {
      if (@makers.get(place) is some(maker) and maker != id) or @left_at(id, place) is not none {
        files.push(places.shorten(@viewer.root, place))
      }
    }
  }

  files
}

// What a command that has just ended saw in a file. That's what is there now, provided that the
// file held still for the whole run.
fn Builder.content_read(edit self, id: Size, file: Str) -> Content {
  claim identical(self, Builder { ..old self, viewer: @viewer }) and @viewer.remembers(old @viewer)
  claim if succeeds { result is :unsteady or @held_still(id, file, result) }

  if @other_makers(id, file).any(maker => @has_run_since(maker, id)) { return :unsteady }

  after = @viewer.look(file)
  route = @viewer.route(file)
  own_output = route.find_where(place => @makers.get(place) == id)
  held_still = if @runs[id].before.get(file) is some(before) and own_output is none {
    before == after
  } else {
    // What comes after the step's own output is watched under its own name.
    began = @runs[id].began else panic("only a command that was started can end")
    not route[..own_output else route.size].any(place => places.may_have_changed(place, began))
  }

  if held_still { after.content } else { :unsteady }
}

fn output_failure(outputs: Contents) -> Failure? {
  claim match result {
    none => every _, content in outputs { content is not :absent | :unreadable(_) }
    some(:output_not_made(file)) => outputs.get(file) is some(:absent)
    some(:unreadable(file, why)) => outputs.get(file) is some(:unreadable(found)) and found == why
    some(_) => false
  }

  for file, content in outputs {
    match content {
      :absent => return :output_not_made(file)
      :unreadable(why) => return :unreadable(file, why)
      :bytes(_) | :unsteady => {}
    }
  }

  none
}
