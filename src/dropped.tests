// Builds in which a step reports one of its own outputs, which is then dropped from its outputs.
import server/scenarios { read_file, remove_file, write_file }
import ./plan { Step }
import ./project { build, declare, in_empty_project, step }

test "an edit is seen in a reported file that's no longer an output" with scenarios {
  command = "seed cfg 1; include cfg; write o"
  in_empty_project(() => {
    declare([step("a", command, "", "o cfg")])
    expect build("-j 1") == ["ran a: it had no earlier success"]
    declare([step("a", command, "", "o")])
    expect build("-j 1") == ["skipped a: nothing changed"]
    write_file("cfg", "2")
    expect build("-j 1") == ["ran a: input cfg changed"]
    expect read_file("o") == "2"
  })
}

// The step `a` reads out/cfg, which it first makes if it's missing. The folder out is a link.
table Spelling | name: Str {
  plain        | "out/cfg"
  dotted       | "./out//cfg"
  absolute     | "/here/out/cfg"
  real_folder  | "real/cfg"
  file_link    | "alias"
}

// What the build file says of out/cfg.
type Role = own_output | source | declared_input | other_output

type Edit = nothing | write_first_text | write_other_text | remove
data Round { role: Role, edit_before: Edit, keeps_log: Bool }
type Rounds = List<Round> where it.size <= 8

fn Round.steps(self, name: Str) -> List<Step> {
  command = "seed out/cfg first; include {name}; write o; remove log; write log"
  outputs = if @keeps_log { "o log" } else { "o" }
  match @role {
    :own_output => [step("a", command, "", "{outputs} out/cfg")]
    :source => [step("a", command, "", outputs)]
    :declared_input => [step("a", command, name, outputs)]
    :other_output => [
      step("a", command, "", outputs),
      step("g", "sleep 1; say made; write out/cfg", "", "out/cfg"),
    ]
  }
}

test "a step runs just when a file that it reported has changed, whoever makes that file now" (
  spelling: Spelling,
  later: Rounds,
) with scenarios {
  set_time_limit(120s)
  name = spelling.name
  in_empty_project(() => {
    declare([step("user", "folder real; link real out; link out/cfg alias", "", "")])
    _ = build()
    var last = Round { role: :own_output, edit_before: :nothing, keeps_log: true }
    declare(last.steps(name))
    _ = build()
    for round in later {
      match round.edit_before {
        :nothing => {}
        :write_first_text => write_file("real/cfg", "first")
        :write_other_text => write_file("real/cfg", "other")
        :remove => remove_file("real/cfg")
      }

      was_read = read_file("o")
      found = if round.role is :other_output { some("made") } else { read_file("real/cfg") }
      declare(round.steps(name))
      if round.role is :declared_input and found is none {
        expect build("-t a", exit_code: 1)[0].starts_with("blocked a: input {name} is missing")
        continue
      }

      line = build("-t a")[0]
      expect read_file("o") == read_file("real/cfg")
      if round.role is :other_output { expect read_file("o") == "made" }
      has_new_output = (round.keeps_log and not last.keeps_log)
        or (round.role is :own_output and last.role is not :own_output)
      expect line.starts_with(if found != was_read or has_new_output { "ran" } else { "skipped" })
      if found != was_read and round.role is not :own_output {
        expect line.starts_with("ran a: input {name} changed")
      }

      if line.starts_with("ran") { last = round }
    }
  })
}

test "dropping one output doesn't make an input of another" with scenarios {
  command = "seed cfg 1; seed env 1; include cfg; include env; write o"
  in_empty_project(() => {
    declare([step("a", command, "", "o cfg env")])
    _ = build()
    declare([step("a", command, "", "o env")])
    write_file("env", "2")
    expect build() == ["ran a: output env wasn't what it last made"]
  })
}
