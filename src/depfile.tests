import server/scenarios { read_file, write_file }
import ./project { build, step, with_project }

test "rules may be continued, repeated or empty" {
  expect prerequisites("") == []
  expect prerequisites("a.o a.d : a.c \\\n a.h \\\r\n b.h\n\na.h:\nb.o: é.c # note\n").join("|")
    == "a.c|a.h|b.h|é.c"
}

test "names are unescaped as gcc escapes them" {
  expect prerequisites(`my\ a.o: my\ a.c \#1.h $$x.h a\b.h c\\\ d.h e:f.h`).join("|")
    == `my a.c|#1.h|$x.h|a\b.h|c\ d.h|e:f.h`
}

test "a plain list of files isn't taken for an empty rule" {
  expect prerequisites("a.c\na.h\n") fails NotARule {}
}

table Piece | text: Str {
  backslash | `\`
  space     | " "
  newline   | "\n"
  colon     | ":"
  hash      | "#"
  dollar    | "$"
  letter    | "é"
}

test "no mix of escapes gives an empty name" (pieces: List<Piece>) {
  names = prerequisites("a: " + pieces.map(piece => piece.text).join("")) catch NotARule(_) {
    return
  }

  expect names.all(name => not name.is_empty())
}

// Each name, and how a rule spells it.
table Name | meant: Str | written: Str {
  plain    | "a.c"      | "a.c"
  accented | "é.h"      | "é.h"
  spaced   | "my a.h"   | `my\ a.h`
  hashed   | "#1.h"     | `\#1.h`
  sharp    | "C#.txt"   | "C#.txt"
  numbered | "no #1.h"  | `no\ #1.h`
  dollar   | "$x.h"     | "$$x.h"
  colon    | "x:y.h"    | "x:y.h"
}

table Targets   | written: Str {
  one           | "a.o"
  two           | "a.o a.d"
  sharp         | "C#.o"
  escaped_space | `my\ a.o`
  escaped_colon | `a\:b.o`
  backslash     | `a\\`
}

table Gap   | written: Str {
  nothing   | ""
  space     | " "
  tab       | "\t"
  continued | "\\\n"
}

data Rule {
  targets: Targets,
  before: Gap,
  is_double_colon: Bool,
  after: Gap,
  names: List<Name>,
  has_comment: Bool,
}

fn Rule.line(self) -> Text {
  colon = if @is_double_colon { "::" } else { ":" }
  names = @names.map(name => name.written).join(" ")
  comment = if @has_comment { " # see: this" } else { "" }
  "{@targets.written}{@before.written}{colon}{@after.written}{names}{comment}\n"
}

test "every rule gives just its prerequisites, however it's spaced" (rules: List<Rule>) {
  expect prerequisites(rules.map(rule => rule.line()).join(""))
    == rules.flat_map(rule => rule.names.map(name => Text(name.meant)))
}

test "a word that ends in a colon ends the targets, even after another colon" {
  expect prerequisites("x:y.o: a.c\nC:/b.o : b.c\n").join("|") == "a.c|b.c"
}

test "a comment may follow any gap, or the colon that ends the targets" {
  expect prerequisites("a.o:" + each(Gap.all).written + "#b.h c.h") == []
}

test "a colon that's escaped or in a comment doesn't make a rule" {
  expect prerequisites(each(`a.o\:a.c`, "a.c #x:y")) fails NotARule {}
}

// Spells a name as gcc does. Some other tools escape its colons too, and some leave a # as it is.
// That can't be told from a comment or from an escape, if it comes first or after a backslash.
fn escape(name: Str, escapes_colons: Bool, escapes_hashes: Bool) -> Text {
  var written = "", backslashes = 0
  for char in name.chars {
    match char {
      ' ' => written += `\`.repeat(backslashes + 1)
      '#' if escapes_hashes or written.is_empty() or backslashes > 0 => written += `\`
      ':' if escapes_colons => written += `\`
      '$' => written += "$"
      else => {}
    }

    written.push_char(char)
    backslashes = if char == '\\' { backslashes + 1 } else { 0 }
  }

  written
}

test "the file that a tool meant is watched, whatever is in its name" (
  names: List<List<Piece>>,
  escapes_colons: Bool,
  escapes_hashes: Bool,
) {
  // No rule can name a file with a newline.
  meant = names.map(pieces => pieces.map(piece => piece.text).join("").replace("\n", "") + ".h")
  written = meant.map(name => escape(name, escapes_colons, escapes_hashes)).join(" ")
  found = prerequisites("a.o: {written}")
  expect meant.all(name => found.has(name))
}

test "only a name with a backslash before a colon has two readings" {
  expect prerequisites(`a\:o: a.c my\ a\:b.h c:d.h`).join("|") == `a.c|my a:b.h|c:d.h|my a\:b.h`
}

test "a depfile reports inputs too, and one that isn't understood fails its step" with scenarios {
  with_project(
    [step("a", "depfile a.o: source", "", ""), step("b", "depfile source", "", "")],
    () => {
      write_file("source", "one")
      expect build(exit_code: 1)[1].starts_with("failed b: its report can't be read: the depfile")
      write_file("source", "two")
      expect build(exit_code: 1)[0] == "ran a: input source changed"
    },
  )
}

test "a depfile needs no space after its colon" with scenarios {
  with_project([step("c", "depfile a.o:a.c x:y.h; write a.o", "", "a.o")], () => {
    for file in ["a.c", "x:y.h"] { write_file(file, "one") }
    expect build() == ["ran c: it had no earlier success"]
    file = each("a.c", "x:y.h")
    write_file(file, "two")
    expect build() == ["ran c: input {file} changed"]
  })
}

test "an edit is seen in a header whose name has a backslash before a colon" with scenarios {
  with_project([step("c", `depfile a.o: a\:b.h; read a\:b.h; write out/a`, "", "out/a")], () => {
    write_file(`a\:b.h`, "one")
    _ = build()
    write_file(`a\:b.h`, "two")
    expect build() == [`ran c: input a\:b.h changed`]
    expect read_file("out/a") == "two"
  })
}

test "a # only begins a depfile's comment where it begins a word" with scenarios {
  steps = ["a", "b", "c"].map(name => {
    step(name, "read {name}.d; write $DEPFILE; write {name}.o", "", "{name}.o")
  })

  with_project(steps, () => {
    write_file("a.d", "a.o: src/C#.txt src/main.rs\n")
    write_file("b.d", "b.o: src/F#.txt\n\nsrc/F#.txt:\n\n# env-dep:MODE=fast\n")
    write_file("c.d", "#c.o: src/F#.txt\nc.o: src/C\\#.txt #old src/main.rs\n")
    for file in ["src/C#.txt", "src/F#.txt", "src/main.rs"] { write_file(file, "one") }
    expect build("-j 1") == steps.map(each => "ran {each.name}: it had no earlier success")
    for file in ["src/F#.txt", "src/main.rs"] { write_file(file, "two") }
    expect build("-j 1") == [
      "ran a: input src/main.rs changed",
      "ran b: input src/F#.txt changed",
      "skipped c: nothing changed",
    ]
  })
}
