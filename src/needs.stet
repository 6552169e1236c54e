// Which steps the build needs: those that were asked for, and the makers of a needed step's inputs.
part of builder

// The steps are needed from now on, and so is all that they're known to need. That isn't left to
// their turns, since a build that's stopped first has to account for those steps too.
fn Builder.bring_in(edit self, steps: [Size]) {
  var unexplored = List<Size>()
  for id in steps {
    if @schedule.need(id) { unexplored.push(id) }
  }

  while @schedule.needed.size < @steps.size and unexplored.pop() is some(id) {
    for maker in @next_makers(id, @known_inputs(id)) {
      if @schedule.need(maker) { unexplored.push(maker) }
    }
  }
}

// What the step declares, and what it reported at its last success.
fn Builder.known_inputs(self, id: Size) -> List<Text> {
  @steps[id].inputs.map(file => Text(file)) + @journal.last_reported(@steps[id].name)
}

fn Builder.bring_in_makers(edit self, id: Size, files: [Text]) {
  @bring_in(@next_makers(id, files))
}

// A skipped step's output may be a link to a file that had no maker when the step last ran, and so
// wasn't reported. The output is only right once that file has been made.
fn Builder.bring_in_linked(edit self, id: Size) {
  if @asked.size == @steps.size { return }

  for output in copy @steps[id].outputs {
    found = @other_makers(id, output)
    @bring_in(found)
    if @asked.has(id) { @asked.extend(found) }
  }
}

// For each input of the step `id`, the first other step on its route that's yet to settle. If that
// one makes a link, it may send it elsewhere, so what comes after it has to wait for a later turn.
fn Builder.next_makers(edit self, id: Size, files: [Text]) -> List<Size> {
  var found = List<Size>()
  for file in files {
    next = @other_makers(id, file).first_where(maker => @stories[maker].outcome is none)
    if next is some(maker) { found.push(maker) }
  }

  found
}
