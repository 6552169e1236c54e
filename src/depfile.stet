// Reads the Makefile rules that compilers write for -M and -MD, such as "a.o: a.c a.h".

pub data NotARule {}

pub NotARule is Shown {
  fn text(self) -> LogLine { "the depfile has a line that isn't a rule" }
}

// Some tools write \: for a colon. But gcc doesn't, so from it that's part of the name.
type Colons = escaped | as_written

// Returns what every rule depends on, whatever its target is. A name with \: is given both ways.
pub fn prerequisites(text: Str) -> List<Text> {
  var names = List<Text>()
  for line in text.replace("\\\r\n", " ").replace("\\\n", " ").lines() {
    names.append(read_rule(line, :escaped))
    if line.contains(`\:`) {
      names.append(read_rule(line, :as_written).filter(name => name.contains(`\:`)))
    }
  }

  names
}

fn read_rule(line: Str, colons: Colons) -> List<Text> {
  found = after_targets(line, colons) else after_targets(with_space_after_colon(line), colons)
  found else fail NotARule {}
}

// Returns none if the line has words, but none that ends in a colon.
fn after_targets(line: Str, colons: Colons) -> List<Text>? {
  words = split_words(line, colons)
  if words.is_empty() { return words }
  last_target = try words.find_where(word => word.ends_with(":"))
  copy words[last_target + 1..]
}

// Ends a word at the first unescaped colon, so that "a.o:a.c" becomes "a.o: a.c".
fn with_space_after_colon(line: Str) -> Text {
  var is_escaped = false
  for at, byte in line.bytes {
    if byte == ':' and not is_escaped {
      end = line.skip(at, ":")  // Some rules have two.
      return "{line[..end]} {line[end..]}"
    }

    is_escaped = byte == '\\' and not is_escaped
  }

  line
}

fn split_words(line: Str, colons: Colons) -> List<Text> {
  var words = List<Text>(), word = "", backslashes = 0
  for char in line.replace("$$", "$").chars {
    match char {
      // Backslashes are doubled only before a space, and an odd one keeps that space in the name.
      ' ' | '\t' => {
        word.truncate(word.size - backslashes.ceil_div(2))
        if backslashes % 2 == 1 { word.push_char(char) } else { words.push(replace(edit word, "")) }
      }
      ':' if colons is :as_written => word.push_char(char)
      '#' | ':' if backslashes > 0 => {
        _ = word.pop()
        word.push_char(char)
      }
      '#' if word.is_empty() => break
      else => word.push_char(char)
    }

    backslashes = if char == '\\' { backslashes + 1 } else { 0 }
  }

  (words + [word]).filter(found => not found.is_empty())
}
