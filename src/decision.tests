import ./freshness { Content }

fn only(name: Str, content: Content) -> Contents { Map.of_pairs([(name, content)]) }

const compile = Step { name: "compile", command: "cc", inputs: ["a.c"], outputs: ["a.o"] }

const last_run = Trace {
  command: "cc",
  inputs: only("a.c", :bytes("1")),
  reported: [],
  outputs: only("a.o", :bytes("2")),
}

const unchanged = Facts {
  past: Past { last_success: last_run },
  inputs: last_run.inputs,
  outputs: last_run.outputs,
}

const edited = Facts { ..unchanged, inputs: only("a.c", :bytes("9")) }

test "a step runs if it's new or changed, and otherwise is skipped" {
  expect decide(compile, unchanged) == :settle(:up_to_date)
  expect decide(compile, edited) == :run(:changed(:input("a.c")))
  expect decide(compile, Facts { ..unchanged, past: Past {} }) == :run(:never_succeeded)
  expect decide(compile, Facts { ..unchanged, outputs: only("a.o", :bytes("9")) })
    == :run(:changed(:output("a.o")))
}

test "an interrupted step runs again even if its outputs look right, unless it has none" {
  facts = Facts { ..unchanged, past: Past { last_success: last_run, is_unfinished: true } }
  expect decide(compile, facts) == :run(:interrupted)
  expect decide(Step { ..compile, outputs: [] }, Facts { ..facts, outputs: Map() })
    == :settle(:up_to_date)
}

test "a run counts, for better or worse, only if its inputs still stand" {
  passed = Attempt { trace: last_run }
  failed = Attempt { trace: last_run, failure: :exited(1) }
  expect decide(compile, Facts { ..unchanged, attempt: passed }) == :settle(:built)
  expect decide(compile, Facts { ..unchanged, attempt: failed }) == :settle(:failed(:exited(1)))
  expect decide(compile, Facts { ..edited, attempt: each(passed, failed) })
    == :run(:changed(:input("a.c")))
}

test "a declared input has to be made, and has to exist" {
  need = Need { file: "a.c", maker: 1 }
  expect decide(compile, Facts { pending: [need] }) == :wait
  loss = Loss { file: "a.c", maker: each(:step(1), :gone("gen")) }
  expect decide(compile, Facts { lost: [loss] }) == :settle(:blocked(:lost(loss)))
  expect decide(compile, Facts { inputs: only("a.c", :absent) })
    == :settle(:blocked(:missing("a.c")))
}
