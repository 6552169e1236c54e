const compile = Step { name: "compile", command: "cc", inputs: ["a.c"], outputs: ["a.o"] }

const last_run = Trace {
  command: "cc",
  inputs: Map.of_pairs([("a.c", :bytes("1")), ("a.h", :bytes("2")), ("local.h", :absent)]),
  reported: ["a.h", "local.h"],
  outputs: Map.of_pairs([("a.o", :bytes("3"))]),
}

fn only(name: Str, content: Content) -> Contents { Map.of_pairs([(name, content)]) }

test "nothing has changed when the contents are the same" {
  expect last_run.input_change(compile, last_run.inputs) is none
  expect last_run.output_change(last_run.outputs) is none
}

test "a change to the step's declaration is named" {
  expect last_run.input_change(Step { ..compile, command: "cc " }, Map()) == :command
  expect last_run.input_change(Step { ..compile, inputs: ["a.c", "b"] }, Map()) == :input_added("b")
  expect last_run.input_change(Step { ..compile, inputs: [] }, Map()) == :input_dropped("a.c")
}

test "declaring an input that was already reported changes nothing" {
  expect last_run.input_change(Step { ..compile, inputs: ["a.h", "a.c"] }, last_run.inputs) is none
}

test "an input may be edited, removed or created" {
  expect last_run.input_change(compile, only("a.c", :bytes("9"))) == :input("a.c")
  expect last_run.input_change(compile, only("a.h", :absent)) == :input("a.h")
  expect last_run.input_change(compile, only("local.h", :bytes("9"))) == :input("local.h")
}

test "an input whose content wasn't known always counts as changed" {
  content = each(Content.unsteady, :unreadable("denied"))
  unknown = only("a.c", content)
  expected: Change = if content is :unsteady { :input_unsteady("a.c") } else { :input("a.c") }
  expect Trace { ..last_run, inputs: unknown }.input_change(compile, unknown) == expected
}

test "an output may be edited, removed or newly declared" {
  expect last_run.output_change(only("a.o", :bytes("9"))) == :output("a.o")
  expect last_run.output_change(only("a.o", :absent)) == :output_missing("a.o")
  expect last_run.output_change(only("a.map", :bytes("3"))) == :output("a.map")
}
