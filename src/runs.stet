// Each step's latest run in this build, and whether it came before or overlapped another's.
part of builder

type Run {
  before: Map<Text, Look>,  // how the inputs that were known looked before it began
  outputs: List<Text>,      // as the journal names them
  first_round: Int,
  last_round: Int? = none,
  began: FileTime? = none,
}

fn Builder.report(self, id: Size) -> Report {
  Report { state_folder: "{@viewer.root}/{state_folder}", step: id }
}

// Whether `maker`'s command has been running at any time since `reader`'s latest run began.
fn Builder.has_run_since(self, maker: Size, reader: Size) -> Bool {
  reading = @runs.get(reader) else return false
  making = @runs.get(maker) else return false
  not (making.last_round is some(last) and last <= reading.first_round)
}

// Whether `maker`'s latest run began only after `reader`'s had ended.
fn Builder.has_run_after(self, maker: Size, reader: Size) -> Bool {
  ended = @runs.get(reader)?.last_round else return false
  @runs.get(maker) is some(making) and ended <= making.first_round
}

// Finds an input that was made after the step's latest run had read it. That's the cause to give
// even if other inputs changed too, since it decides whether the run counts as a try.
fn Builder.early_read(edit self, id: Size, facts: Facts) -> Cause? {
  claim if result is some(cause) {
    cause is :read_too_early(file, name, is_certain)
      and facts.attempt is some(attempt)
      and facts.inputs.get(file) is some(content)
      and not is_same(attempt.trace.inputs.get(file), content)
      and (any maker, step in @steps {
        step.name == name
          and @is_on_route(maker, file)
          and @has_run_since(maker, id)
          and is_certain == @has_run_after(maker, id)
      })
  }

  attempt = try facts.attempt
  for file, content in facts.inputs {
    if attempt.trace.has_read(file, content) { continue }
    maker = @other_makers_of(id, file).first_where(maker => @has_run_since(maker, id)) else continue
    return :read_too_early(file, @steps[maker].name, @has_run_after(maker, id))
  }

  none
}
