// Gets steps ready to run, and starts their commands.
part of builder

// A step that changes its own input would otherwise run forever. Reading a file too early doesn't
// count, since that can only happen once for each maker.
const max_tries = 4

fn Builder.prepare(edit self, id: Size, cause: Cause, facts: Facts) {
  // The step is only given up on after four runs that didn't follow an early read.
  claim if @stories.get(id)?.outcome is some(:failed(:keeps_changing(_)))
      and (old @stories)[id].outcome is none {
    (old @stories)[id].runs.count(each => each is not :read_too_early(_, _, _)) >= 4
  }

  // If it starts, how each known input looked is kept, to compare with when it ends.
  claim if succeeds and @stories.get(id) is some(story) and story.outcome is none {
    @runs.get(id) is some(run)
      and (every file, _ in facts.inputs {
        run.before.get(file) is some(look) and @viewer.looks.get(file) == look
      })
  }

  tries = (@stories[id].runs + [cause]).count(each => each is not :read_too_early(_, _, _))
  if tries > max_tries { return @settle(id, :failed(:keeps_changing(cause))) }

  var before = Map<Text, Look>()
  for file, _ in facts.inputs { before[file] = @viewer.look(file) }
  @stories[id].runs.push(cause)
  makers.follow_outputs(edit @makers, @viewer.root, id, @steps[id])
  clear_outputs(@steps[id]) catch e {
    if e.reason is :canceled { fail e }
    return @settle(id, :failed(:not_run(e.unquoted())))
  }

  outputs = @steps[id].outputs.flat_map(output => @names_of_output(output))
  @runs[id] = Run { before, outputs, first_round: @round }
  @schedule.start(id)
  @starting.push(id)
}

// A command that found an old or half-written output might add to it, or leave it as it is.
fn clear_outputs(step: Step) {
  for file in step.outputs {
    io.make_folders(places.path(places.folder_of(file)), durable: false)
    io.remove(places.path(file), durable: false)
  }
}

fn Builder.start_commands(edit self, edit running: Commands) {
  // A run is marked as unfinished on the disk before its command can write anything.
  claim before Commands.start(_, _, step, _) {
    any Journal.add(_, entries) returned _ {
      entries.any(entry => entry is :started(name) and name == step.name)
    }
  }

  // And each of its outputs is recorded as a leftover.
  claim before Commands.start(_, id, _, _) {
    any Journal.add(_, entries) returned _ {
      (old @runs).get(id) is some(run) and run.has_leftovers_in(entries)
    }
  }

  claim before Journal.add(_, entries) { entries.all(entry => entry is :started(_) | :left(_, _)) }

  // Each step that's due is started.
  claim if succeeds {
    every id in old @starting { Commands.start(id: id) called }
  }

  starting = replace(edit @starting, [])
  if starting.is_empty() { return }

  @journal.add(starting.map(id => Entry.started(@steps[id].name)) + @leftover_entries(starting))
  began = @viewer.next_tick()
  for id in starting {
    io.print_error("running {@steps[id].name}")
    @runs[id].began = began
    running.start(id, @steps[id], @report(id).begin())
  }
}

spec fn Run.has_leftovers_in(self, entries: [Entry]) -> Bool {
  @outputs.all(output => entries.any(entry => entry is :left(file, _) and file == output))
}

fn Builder.leftover_entries(self, starting: [Size]) -> List<Entry> {
  claim result.all(entry => entry is :left(_, _))
  claim every id in starting { @runs.get(id) is some(run) and run.has_leftovers_in(result) }

  var entries = List<Entry>()
  for id in starting {
    leftover = Leftover { step: @steps[id].name }
    entries += @runs[id].outputs.map(file => Entry.left(file, leftover))
  }

  entries
}
