// Builds whose files are, or lead to, /dev/null or another device.
import server/scenarios { read_file, write_file }
import ./project { build, declare, in_empty_project, step, with_project }

test "a step may report /dev/null, and write to it" with scenarios {
  steps = [
    step("n", "include /dev/null; write e", "", "e"),
    step("m", "depfile f: /dev/null; say noise; write /dev/null; read e; write f", "e", "f"),
  ]

  with_project(steps, () => {
    expect build() == ["ran n: it had no earlier success", "ran m: it had no earlier success"]
    expect build() == ["skipped n: nothing changed", "skipped m: nothing changed"]
  })
}

// What the user puts at the name `in`, and what a step reads there unless it's refused.
table Input    | command: Str                   | text: Str? {
  empty        | "write in"                     | ""
  full         | "say x; write in"              | "x"
  null         | "link /dev/null in"            | ""
  null_by_link | "link nothing in"              | ""
  null_in_dev  | "link devices/../dev//null in" | ""
  other_device | "link /dev/zero in"            | none
  folder       | "link /dev in"                 | none
}

type Inputs = List<Input> where it.size <= 12

test "/dev/null is an empty file by any route, unlike a folder or another device" (
  inputs: Inputs,
  is_declared: Bool,
) with scenarios {
  set_time_limit(120s)
  verb = if is_declared { "read" } else { "include" }
  command = "touch /dev/null; {verb} in; write result"
  in_empty_project(() => {
    write_file("/dev/zero", "")
    declare([step("user", "link /dev/null nothing; link /dev devices", "", "")])
    _ = build()
    var made: Text? = none
    for number, input in inputs {
      declare([step("user", "# {number}; remove in; {input.command}", "", "")])
      _ = build()
      declare([step("use", command, if is_declared { "in" } else { "" }, "result")])
      text = input.text else {
        expect build(exit_code: 1)[0].starts_with(if is_declared { "blocked" } else { "failed" })
        continue
      }

      is_current = made == text and read_file("result") == text
      line = build()[0]
      expect line.starts_with("skipped") == is_current and not line.contains("again")
      expect read_file("result") == text
      made = text
    }
  })
}

test "touching /dev/null doesn't rerun a step that reads it through a linked folder"
    with scenarios {
  in_empty_project(() => {
    declare([step("user", "link /dev devices", "", "")])
    _ = build()
    declare([step("use", "touch /dev/null; include devices/null", "", "")])
    expect build() == ["ran use: it had no earlier success"]
  })
}

test "an output can't be a link to /dev/null" with scenarios {
  in_empty_project(() => {
    declare([step("a", "link /dev/null a", "", "a")])
    expect build(exit_code: 1)[0].starts_with("failed a: a can't be read")
  })
}
