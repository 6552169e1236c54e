// Reads the Makefile rules that compilers write for -M and -MD, such as "a.o: a.c a.h".

pub data NotARule {}

pub NotARule is Shown {
  fn text(self) -> LogLine { "the depfile has a line that isn't a rule" }
}

// Returns what every rule depends on, whatever its target is.
pub fn prerequisites(text: Str) -> List<Text> {
  var names = List<Text>()
  for line in text.replace("\\\r\n", " ").replace("\\\n", " ").lines() {
    words = split_words(line)
    if words.is_empty() { continue }
    last_target = words.find_where(word => word.ends_with(":")) else fail NotARule {}
    names.extend(words[last_target + 1..])
  }

  names
}

fn split_words(line: Str) -> List<Text> {
  var words = List<Text>(), word = "", backslashes = 0
  for char in line.replace("$$", "$").chars {
    match char {
      // Backslashes are doubled only before a space, and an odd one keeps that space in the name.
      ' ' | '\t' => {
        word.truncate(word.size - backslashes.ceil_div(2))
        if backslashes % 2 == 1 { word.push_char(char) } else { words.push(replace(edit word, "")) }
      }
      '#' | ':' if backslashes > 0 => {
        _ = word.pop()
        word.push_char(char)
      }
      '#' => break
      else => word.push_char(char)
    }

    backslashes = if char == '\\' { backslashes + 1 } else { 0 }
  }

  (words + [word]).filter(found => not found.is_empty())
}
