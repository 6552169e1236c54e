// Which steps the build needs: those that were asked for, and the makers of a needed step's inputs.
part of builder

// Whether the step declares the file, or reported it at its last success.
spec fn Builder.is_known_input(self, id: Int, file: Text) -> Bool {
  @steps.get(id) is some(step)
    and (step.declares(file)
      or (@journal.past(step.name).last_success is some(trace) and trace.reported.has(file)))
}

// Whether `maker` makes a known input of a needed step, or a link on the way to one.
spec fn Builder.feeds_needed(self, maker: Int) -> Bool {
  any id in @schedule.needed {
    any file, _ in @viewer.routes { @is_known_input(id, file) and @is_on_route(maker, file) }
  }
}

// The steps are needed from now on, and so is all that they're known to need. That isn't left to
// their turns, since a build that's stopped first has to account for those steps too.
fn Builder.bring_in(edit self, steps: [Size]) {
  claim identical(self, Builder { ..old self, viewer: @viewer, schedule: @schedule })
  claim every id in steps { @schedule.needed.has(id) }
  claim every id in old @schedule.needed { @schedule.needed.has(id) }

  // No other step is brought in without a reason.
  claim every id in @schedule.needed {
    (old @schedule.needed).has(id) or steps.has(id) or @feeds_needed(id)
  }

  var unexplored = @schedule.need(steps)
  while @schedule.needed.size < @steps.size and unexplored.pop() is some(id) {
    invariant every step in unexplored { @schedule.needed.has(step) }
    invariant every step in @schedule.needed {
      (old @schedule.needed).has(step) or steps.has(step) or @feeds_needed(step)
    }

    found = @makers_to_bring_in(id, @known_inputs(id))
    prove every maker in found { @feeds_needed(maker) }
    unexplored += @schedule.need(found)
  }
}

fn Builder.known_inputs(self, id: Size) -> List<Text> {
  claim every file in result { @is_known_input(id, file) }

  @steps[id].inputs.map(file => Text(file)) + @journal.last_reported(@steps[id].name)
}

fn Builder.bring_in_makers(edit self, id: Size, files: [Text]) {
  @bring_in(@makers_to_bring_in(id, files))
}

// A skipped step's output may be a link to a file that had no maker when the step last ran, and so
// wasn't reported. The output is only right once that file has been made, so its maker matters to
// the build as much as the step does.
fn Builder.include_linked_makers(edit self, id: Size) {
  // If every step is asked for, there's none to add, and following the links would only cost time.
  if @asked.size == @steps.size { return }

  for output in copy @steps[id].outputs {
    linked = @other_makers_of(id, output)
    if @asked.has(id) { @ask_for(linked) } else { @bring_in(linked) }
  }
}

// The steps are needed, and the build only succeeds if they end up current.
fn Builder.ask_for(edit self, steps: [Size]) {
  @asked.extend(steps)
  @bring_in(steps)
}

// For each input of the step `id`, the first other step on its route that's yet to settle. If that
// one makes a link, it may send it elsewhere, so what comes after it has to wait for a later turn.
fn Builder.makers_to_bring_in(edit self, id: Size, files: [Text]) -> List<Size> {
  claim identical(self, Builder { ..old self, viewer: @viewer }) and @viewer.remembers(old @viewer)
  claim every maker in result {
    any file in files { @is_on_route(maker, file) }
  }

  var found = List<Size>()
  for file in files {
    next = @other_makers_of(id, file).first_where(maker => @stories[maker].outcome is none)
    if next is some(maker) { found.push(maker) }
  }

  found
}
