// Works out what a run read and made, once its command has ended. `examine_run` does the whole job.
// The `inputs_` functions find which undeclared files count as read, and `content_read` finds what
// the command saw in each.
part of builder

// The file has this content now, and no other step has been making it since the run of `id` began.
// If it was a known input, it looks just as it did before, unless it leads through that run's
// output.
spec fn Builder.held_still(self, id: Size, file: Str, content: Content) -> Bool {
  @viewer.has_seen(file, content)
    and @viewer.routes.get(file) is some(route)
    and route.all(
      place => not (@makers.get(place) is some(maker) and maker != id and @has_run_since(maker, id))
    )
    and @runs.get(id) is some(run)
    and (if run.before.get(file) is some(before) and not @is_on_route(id, file) {
      @viewer.looks.get(file) == before
    })
}

// `files` has the name, or else everything on its route but the outputs of the step `id`.
spec fn Builder.is_watched(self, id: Size, name: Text, files: [Text]) -> Bool {
  files.has(name)
    or (@viewer.routes.get(name) is some(route)
      and route.all(
        place => files.has(places.shorten(@viewer.root, place)) or @makers.get(place) == id
      ))
}

spec fn Builder.is_unreadable(self, file: Str) -> Bool {
  @viewer.looks.get(file) is some(look) and look.content is :unreadable(_)
}

fn Builder.examine_run(edit self, ending: Ending) -> Attempt {
  claim identical(self, Builder { ..old self, viewer: @viewer })

  // The trace has the command and every declared file, and no content that may not have been read.
  claim if succeeds {
    @steps.get(ending.step) is some(step)
      and result.trace.command == step.command
      and (every file in step.inputs { result.trace.inputs.has(file) })
      and (every file in step.outputs { result.trace.outputs.has(file) })
      and (every file, content in result.trace.inputs {
        content is :unsteady or @held_still(ending.step, file, content)
      })
  }

  // It has every reported file too, however the run ended, apart from the step's own outputs. One
  // that can't be read may be left out, and then the run fails.
  claim if succeeds {
    any Report.collect(_) returned reported {
      any Builder.inputs_from_report(_, id, names) returned watched {
        id == ending.step
          and names == reported.names
          and (every file in watched {
            result.trace.has_reported(file) or (result.failure is not none and @is_unreadable(file))
          })
      }
    }
  }

  claim if succeeds and result.failure is none {
    ending.ended.status is :exited(0) and ending.ended.complete
  }

  id = ending.step
  step = @steps[id]
  var trace = Trace {
    command: @steps[id].command,
    inputs: Map(),
    reported: [],
    outputs: @viewer.contents(step.outputs),
  }

  var failure = ending.failure() else output_failure(trace.outputs)
  for file in step.inputs { trace.inputs[file] = @content_read(id, file) }

  reported = @report(id).collect()
  if reported.problem is some(why) {
    if tasks.is_canceled() { fail Interrupted {} }
    failure = failure else :unreadable("its report", why)
  }

  trace.read_back = @inputs_if_dropped(id, reported.names, trace.outputs)
  watched = @inputs_from_report(id, reported.names) + @inputs_from_output_links(id)
  for at, file in watched {
    invariant every name, content in trace.inputs {
      content is :unsteady or @held_still(id, name, content)
    }

    invariant every done in watched[..at] {
      trace.has_reported(done) or (failure is not none and @is_unreadable(done))
    }

    content = @content_read(id, file)

    // Looking at one more file leaves the earlier looks as they were.
    prove every name, earlier in trace.inputs {
      earlier is :unsteady or @held_still(id, name, earlier)
    }

    if content is :unreadable(why)
        and @makers_of(file).is_empty()
        and @left_on_route(id, file) is none {
      failure = failure else :unreadable(file, why)
    } else {
      trace.inputs[file] = content
      trace.reported.push(file)
    }
  }

  Attempt { trace, failure }
}

// The files to watch for all the names that the step `id` reported.
fn Builder.inputs_from_report(edit self, id: Size, reported: [Text]) -> List<Text> {
  claim identical(self, Builder { ..old self, viewer: @viewer }) and @viewer.remembers(old @viewer)
  claim every name in reported { @is_watched(id, name, result) }

  var files = List<Text>()
  for name in reported { files.append(@inputs_from_name(id, name)) }

  files
}

// The files to watch for one of those names. Usually that's just the name itself.
fn Builder.inputs_from_name(edit self, id: Size, name: Text) -> List<Text> {
  claim identical(self, Builder { ..old self, viewer: @viewer }) and @viewer.remembers(old @viewer)
  claim @is_watched(id, name, result)

  // A step may read back its own output, and that's no input. But a link that leads to the output
  // is one, and so is all that the output leads to.
  route = @viewer.route(name)
  others = route.filter(place => not @is_own_output(id, place))
  if others.size < route.size {
    return others.map(place => places.shorten(@viewer.root, place))
  }

  @with_relative_name(name, route)
}

// An absolute name may have come from $PWD, and then a copy of the project reads its own file
// instead. Nothing shows whether it did, so the file is watched under both names.
fn Builder.with_relative_name(self, name: Text, route: [Text]) -> List<Text> {
  if not name.starts_with("/") { return [name] }

  relative = ([name] + route).filter_map(place => places.relative(@viewer.root, place))
  [name] + relative.first_items(1)
}

// For each of its own outputs that the step `id` reported, the files to watch if it's dropped from
// the step's outputs.
fn Builder.inputs_if_dropped(
  edit self,
  id: Size,
  reported: [Text],
  outputs: Contents,
) -> Map<Text, Contents> {
  claim identical(self, Builder { ..old self, viewer: @viewer }) and @viewer.remembers(old @viewer)

  var names_at = Map<Text, List<Text>>()
  for name in reported {
    route = @viewer.route(name)
    for place in route.filter(place => @is_own_output(id, place)) {
      names_at.get_or_insert(place, []).append(@with_relative_name(name, route))
    }
  }

  var found = Map<Text, Contents>()
  if names_at.is_empty() { return found }

  for output, content in outputs {
    place = places.end_of_output(@viewer.root, output)
    names = names_at.get(place) else continue
    found[output] = Map.of(names, name => (name, content))
  }

  found
}

// The other steps' outputs and leftovers that this one's outputs are links to. They count as read,
// since a link is judged by what it leads to.
fn Builder.inputs_from_output_links(edit self, id: Size) -> List<Text> {
  claim identical(self, Builder { ..old self, viewer: @viewer }) and @viewer.remembers(old @viewer)

  var files = List<Text>()
  for output in @steps[id].outputs {
    for place in @viewer.route(output) {
      if (@makers.get(place) is some(maker) and maker != id) or @left_at(id, place) is not none {
        files.push(places.shorten(@viewer.root, place))
      }
    }
  }

  files
}

// What a command that has just ended saw in a file. That's what is there now, provided that the
// file held still for the whole run.
fn Builder.content_read(edit self, id: Size, file: Str) -> Content {
  claim identical(self, Builder { ..old self, viewer: @viewer }) and @viewer.remembers(old @viewer)
  claim if succeeds { result is :unsteady or @held_still(id, file, result) }

  if @other_makers_of(id, file).any(maker => @has_run_since(maker, id)) { return :unsteady }

  after = @viewer.look(file)
  route = @viewer.route(file)
  own_output = route.find_where(place => @is_own_output(id, place))
  seems_untouched = if @runs[id].before.get(file) is some(before) and own_output is none {
    before == after
  } else {
    // What comes after the step's own output is watched under its own name.
    began = @runs[id].began else panic("only a command that was started can end")
    not route[..own_output else route.size].any(place => places.may_have_changed(place, began))
  }

  if seems_untouched { after.content } else { :unsteady }
}

fn output_failure(outputs: Contents) -> Failure? {
  claim match result {
    none => every _, content in outputs { content is not :absent | :unreadable(_) }
    some(:output_not_made(file)) => outputs.get(file) is some(:absent)
    some(:unreadable(file, why)) => outputs.get(file) is some(:unreadable(found)) and found == why
    some(_) => false
  }

  for file, content in outputs {
    match content {
      :absent => return :output_not_made(file)
      :unreadable(why) => return :unreadable(file, why)
      :bytes(_) | :unsteady => {}
    }
  }

  none
}
