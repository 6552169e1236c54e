// Starts commands, and records what each one read and made.
part of builder

// A step that changes its own input would otherwise run forever.
const max_reruns = 3

// A command that's running, and how the inputs that were known looked before it began.
type Run { before: Map<Text, Look> }

fn Builder.prepare(edit self, id: Size, cause: Cause, facts: Facts) {
  if @stories[id].runs.size > max_reruns { return @settle(id, :failed(:keeps_changing(cause))) }

  var before = Map<Text, Look>()
  for file, _ in facts.inputs { before[file] = @viewer.look(file) }
  @stories[id].runs.push(cause)
  clear_outputs(@steps[id]) catch e {
    if e.reason is :canceled { fail e }
    return @settle(id, :failed(:not_run(e.unquoted())))
  }

  @runs[id] = Run { before }
  @schedule.start(id)
  @starting.push(id)
}

// A command that found an old or half-written output might add to it, or leave it as it is.
fn clear_outputs(step: Step) {
  for file in step.outputs {
    io.make_folders(places.path(places.folder_of(file)), durable: false)
    io.remove(places.path(file), durable: false)
  }
}

fn Builder.start_commands(edit self) {
  starting = replace(edit @starting, [])
  if starting.is_empty() { return }

  @journal.add(starting.map(id => Entry.started(@steps[id].name)))
  _ = @viewer.next_tick()
  for id in starting {
    io.print_error("running {@steps[id].name}")
    @commands.start(id, @steps[id])
  }
}

fn Builder.record(edit self, endings: [Ending]) {
  // The signal may have reached the commands too, and one that handles it may exit with 0.
  if tasks.is_canceled() { fail Interrupted {} }

  @viewer.refresh()
  var entries = List<Entry>()
  for ending in endings {
    attempt = @attempt_of(ending)
    name = @steps[ending.step].name
    match attempt.failure {
      none => entries.push(:succeeded(name, attempt.trace))
      some(:killed(_) | :left_processes) => {}  // It was interrupted, so it stays unfinished.
      some(_) => entries.push(:failed(name))
    }

    @attempts[ending.step] = attempt
    @schedule.end(ending.step)
  }

  @journal.add(entries)
}

fn Builder.attempt_of(edit self, ending: Ending) -> Attempt {
  step = @steps[ending.step]
  run = @runs.swap_remove(ending.step) else panic("only a command that was started can end")
  var inputs = Contents()
  for file in step.inputs {
    after = @viewer.look(file)
    inputs[file] = if run.before[file] == after { after.content } else { :unsteady }
  }

  trace = Trace { command: step.command, inputs, reported: [], outputs: @outputs_of(step) }
  Attempt { failure: ending.failure else output_failure(trace.outputs), trace }
}

fn output_failure(outputs: Contents) -> Failure? {
  for file, content in outputs {
    match content {
      :absent => return :output_not_made(file)
      :unreadable(why) => return :unreadable(file, why)
      :bytes(_) | :unsteady => {}
    }
  }

  none
}
