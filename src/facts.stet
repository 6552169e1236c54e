// Gathers the facts for a step's turn.
part of builder

// Whether the name was last seen to lead to one of `maker`'s outputs, or through one.
spec fn Builder.is_on_route(self, maker: Int, file: Str) -> Bool {
  @viewer.routes.get(file) is some(route)
    and route.any(place => @makers.get(place) is some(found) and found == maker)
}

// Each step on the file's route is current, apart from the step `id` if it only reported the file.
spec fn Builder.may_look_at(self, id: Int, file: Str, is_declared: Bool) -> Bool {
  @viewer.routes.get(file) is some(route) and route.all(place => {
    @makers.get(place) is none
      or (@makers.get(place) is some(maker)
        and (@stories.get(maker)?.outcome is some(:built | :up_to_date)
          or (maker == id and not is_declared)))
  })
}

spec fn Builder.is_pending(self, need: Need) -> Bool {
  @is_on_route(need.maker, need.file)
    and @stories.get(need.maker) is some(story)
    and story.outcome is none
}

spec fn Builder.has_lost(self, maker: Int, file: Str) -> Bool {
  @is_on_route(maker, file) and @stories.get(maker)?.outcome is some(:failed(_) | :blocked(_))
}

spec fn Builder.is_lost(self, id: Int, loss: Loss) -> Bool {
  match loss.maker {
    :step(maker) => @has_lost(maker, loss.file)
    :gone(name) => @viewer.routes.get(loss.file) is some(route)
      and route.any(place => @left_at(id, place) == name)
  }
}

// No interrupted run left anything on the file's route, apart from the outputs of the step `id`.
spec fn Builder.avoids_leftovers(self, id: Int, file: Str) -> Bool {
  @viewer.routes.get(file) is some(route) and route.all(place => @left_at(id, place) is none)
}

fn Builder.facts(edit self, id: Size) -> Facts {
  claim if succeeds { id < @steps.size and result.cover(@steps[id]) }

  // The history is this step's own, and each content is what the viewer saw.
  claim if succeeds {
    identical(result.past, @journal.past(@steps[id].name))
      and identical(result.attempt, @attempts.get(id))
      and (every file, content in result.inputs { @viewer.has_seen(file, content) })
      and (every file, content in result.outputs { @viewer.has_seen_output(file, content) })
  }

  // Each input is filed by what has become of its maker.
  claim if succeeds {
    (every file, _ in result.inputs { @may_look_at(id, file, @steps[id].declares(file)) })
      and (every need in result.pending { @is_pending(need) })
      and (every loss in result.lost { @is_lost(id, loss) })
  }

  // What an interrupted run left is never offered as an input.
  claim if succeeds {
    every file, _ in result.inputs { @avoids_leftovers(id, file) }
  }

  if not tasks.yield_now() { fail Interrupted {} }
  step = @steps[id]
  var facts = Facts { past: @journal.past(step.name), attempt: @attempts.get(id) }
  files = facts.input_files(step)
  for file, is_declared in files {
    invariant every name, _ in files { _rest.has(name) or facts.account_for(name) }
    invariant every name, _ in facts.inputs { files.has(name) }
    invariant every need in facts.pending { files.get(need.file) == need.is_declared }
    invariant every loss in facts.lost { files.get(loss.file) == loss.is_declared }
    invariant every name, _ in facts.inputs { @may_look_at(id, name, step.declares(name)) }
    invariant every need in facts.pending { @is_pending(need) }
    invariant every loss in facts.lost { @is_lost(id, loss) }
    invariant every name, _ in facts.inputs { @avoids_leftovers(id, name) }

    if @held_up_by(id, file, is_declared) is some(maker) {
      if @stories[maker].outcome is none {
        facts.pending.push(Need { file, maker, is_declared })
      } else {
        facts.lost.push(Loss { file, maker: :step(maker), is_declared })
      }
    } else if @left_on_route(id, file) is some(name) {
      facts.lost.push(Loss { file, maker: :gone(name), is_declared })
    } else {
      facts.inputs[file] = @viewer.look(file).content
    }
  }

  facts.outputs = @viewer.contents(step.outputs)
  facts.leftover_output = @leftover_output(step)
  facts
}

// The step that keeps this input from the step `id`, because it's yet to settle or didn't succeed.
// If it makes a link, where that will lead is anyone's guess, so later makers don't count for now.
fn Builder.held_up_by(edit self, id: Size, file: Text, is_declared: Bool) -> Size? {
  claim identical(self, Builder { ..old self, viewer: @viewer }) and @viewer.remembers(old @viewer)
  claim if result is some(maker) {
    @is_pending(Need { file, maker, is_declared }) or @has_lost(maker, file)
  } else {
    @may_look_at(id, file, is_declared)
  }

  // A reported name may lead through the step's own output, and that's no cycle.
  found = if is_declared { @makers_of(file) } else { @other_makers_of(id, file) }
  found.first_where(maker => not @stories[maker].is_current())
}
