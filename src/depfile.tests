test "rules may be continued, repeated or empty" {
  expect prerequisites("") == []
  expect prerequisites("a.o a.d : a.c \\\n a.h \\\r\n b.h\n\na.h:\nb.o: é.c # note\n").join("|")
    == "a.c|a.h|b.h|é.c"
}

test "names are unescaped as gcc escapes them" {
  expect prerequisites(`my\ a.o: my\ a.c \#1.h $$x.h a\b.h c\\\ d.h e:f.h`).join("|")
    == `my a.c|#1.h|$x.h|a\b.h|c\ d.h|e:f.h`
}

test "a plain list of files isn't taken for an empty rule" {
  expect prerequisites("a.c\na.h\n") fails NotARule {}
}

table Piece | text: Str {
  backslash | `\`
  space     | " "
  newline   | "\n"
  colon     | ":"
  hash      | "#"
  dollar    | "$"
  letter    | "é"
}

test "no mix of escapes gives an empty name" (pieces: List<Piece>) {
  names = prerequisites("a: " + pieces.map(piece => piece.text).join("")) catch NotARule(_) {
    return
  }

  expect names.all(name => not name.is_empty())
}
