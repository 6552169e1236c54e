// What earlier runs have done. The file has a line of JSON for each start and end of a command.
import io
import json { Json }
import ./freshness { Trace }

pub type Entry = started(step: Text) | failed(step: Text) | succeeded(step: Text, trace: Trace)

Entry is Json { is_saved = true }

// `is_unfinished` means that the step's latest run began, and wasn't seen to end by itself.
pub data Past { last_success: Trace? = none, is_unfinished: Bool = false }

pub fn Entry.step(self) -> Str {
  match self {
    :started(step) | :failed(step) | :succeeded(step, _) => step
  }
}

fn Past.apply(edit self, entry: Entry) {
  claim @is_unfinished == (entry is :started(_))

  // Only a success replaces the last one.
  claim if entry is :succeeded(_, trace) {
    @last_success is some(kept) and identical(kept, trace)
  } else {
    identical(@last_success, old @last_success)
  }

  @is_unfinished = entry is :started(_)
  if entry is :succeeded(_, trace) { @last_success = trace }
}

// It keeps steps that have left the build file too, since a change of branch may bring them back.
pub type Journal { file: Path, steps: Map<Text, Past> = Map() }

// A line that can't be read, as after a power cut, is dropped. That can't make a wrong output pass
// for current, since an older success only counts while the files match it.
pub fn Journal.open(file: Path) -> Journal {
  var journal = Journal { file }, lines = 0, damaged = 0
  if not io.exists(file) { return journal }

  io.reader(file).each_line(line => {
    lines += 1
    journal.apply(json.decode_saved<Entry>(line)) catch _ { damaged += 1 }
  })

  if damaged > 0 {
    io.print_error(
      "rebuild: dropped {damaged.with_noun("damaged line", "damaged lines")} of {file.display()}"
    )
  }

  // A build adds two lines for each step that it runs.
  if damaged > 0 or lines > 2 * journal.steps.size { journal.compact() }
  journal
}

pub fn Journal.past(self, step: Str) -> Past { @steps.get(step) else Past {} }

// The entries are on the disk when this returns.
pub fn Journal.add(edit self, entries: [Entry]) {
  claim if succeeds { io.append_lines returned _ }

  // A step's mark is only cleared by an entry for its end, and is if no entry starts it again.
  claim every step: Text {
    if (old self).past(step).is_unfinished and not @past(step).is_unfinished {
      entries.any(entry => entry.step() == step and entry is not :started(_))
    }
  }

  claim if succeeds and entries.all(entry => entry is not :started(_)) {
    every entry in entries { not @past(entry.step()).is_unfinished }
  }

  claim if succeeds and entries.all(entry => entry is :started(_)) {
    every entry in entries { @past(entry.step()).is_unfinished }
  }

  io.append_lines(@file, entries.map(entry => entry.line()).join(""))
  for entry in entries { @apply(entry) }
}

fn Entry.line(self) -> Text { json.encode(self) + "\n" }

fn Journal.apply(edit self, entry: Entry) {
  @steps.get_or_insert(entry.step(), Past {}).apply(entry)
}

fn Journal.compact(self) {
  io.save_with(@file, add => {
    for step, past in @steps {
      if past.last_success is some(trace) { add(Entry.succeeded(step, trace).line()) }
      if past.is_unfinished { add(Entry.started(step).line()) }
    }
  })
}
