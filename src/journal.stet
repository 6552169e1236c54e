// What earlier runs have done. The file has a line of JSON for each start and end of a command, and
// for each change to a leftover.
import io
import json { Json }
import system { FileTime }
import ./freshness { Trace }
import ./plan { Step }

pub type Entry =
  | started(step: Text)
  | failed(step: Text)
  | succeeded(step: Text, trace: Trace)
  | left(file: Text, leftover: Leftover)
  | released(file: Text)

// These two keep the names that existing journals have for them.
Entry is Json {
  is_saved = true
  left as "distrusted"
  released as "trusted"
}

// `is_unfinished` means that the step's latest run began, and wasn't seen to end by itself.
pub data Past { last_success: Trace? = none, is_unfinished: Bool = false }

// An output of a run that began, and wasn't seen to end by itself. `noted` is how the file stood in
// the first build that found no step making it.
pub data Leftover { step: Text, noted: Standing? = none }

// A missing file has no time, and only a file that can be read has a digest.
pub data Standing { modified: FileTime?, sha256: Text? = none }

pub fn Standing.is_missing(self) -> Bool { @modified is none }

// Whether the file has been written, touched or removed. A chmod or a copy with its times is none
// of those.
pub fn Standing.differs_from(self, noted: Standing) -> Bool {
  @modified != noted.modified
    or (@sha256 is some(now) and noted.sha256 is some(before) and now != before)
}

// Returns none if the entry is about a file.
pub fn Entry.step(self) -> Str? {
  match self {
    :started(step) | :failed(step) | :succeeded(step, _) => step
    :left(_, _) | :released(_) => none
  }
}

pub spec fn Entry.is_end(self) -> Bool { self is :failed(_) | :succeeded(_, _) }

fn Past.apply(edit self, entry: Entry) {
  claim @is_unfinished == (entry is :started(_))

  // Only a success replaces the last one.
  claim if entry is :succeeded(_, trace) {
    @last_success is some(kept) and identical(kept, trace)
  } else {
    identical(@last_success, old @last_success)
  }

  @is_unfinished = entry is :started(_)
  if entry is :succeeded(_, trace) { @last_success = trace }
}

// It keeps steps that have left the build file too, since a change of branch may bring them back.
pub type Journal {
  file: Path,
  steps: Map<Text, Past> = Map(),
  pub readonly leftovers: Map<Text, Leftover> = Map(),
}

// A line that can't be read, as after a power cut, is dropped. That can't make a wrong output pass
// for current, since an older success only counts while the files match it.
pub fn Journal.open(file: Path) -> Journal {
  var journal = Journal { file }, step_lines = 0, damaged = 0
  if not io.exists(file) { return journal }

  io.reader(file).each_line(line => {
    entry = json.decode_saved<Entry>(line) catch _ {
      damaged += 1
      return
    }

    if entry.step() is not none { step_lines += 1 }
    journal.apply(entry)
  })

  if damaged > 0 {
    io.print_error(
      "rebuild: dropped {damaged.with_noun("damaged line", "damaged lines")} of {file.display()}"
    )
  }

  // A build adds two of these for each step that it runs, and the others only come with them.
  if damaged > 0 or step_lines > 2 * journal.steps.size { journal.compact() }
  journal
}

pub fn Journal.past(self, step: Str) -> Past { @steps.get(step) else Past {} }

pub fn Journal.last_reported(self, step: Str) -> [Text] {
  past = @steps.get(step) else return []
  trace = past.last_success else return []
  trace.reported
}

// This isn't saved, since a later build file may give the step those outputs again.
pub fn Journal.adopt_dropped_outputs(edit self, step: Step) {
  edit past = @steps.get(step.name) else return
  if edit past.last_success is some(trace) { trace.adopt_dropped_outputs(step) }
}

// The entries are on the disk when this returns.
pub fn Journal.add(edit self, entries: [Entry]) {
  claim if succeeds { io.append_lines returned _ }

  // A step's mark is only cleared by an entry for its end, and is if no entry starts it again.
  claim every step: Text {
    if (old self).past(step).is_unfinished and not @past(step).is_unfinished {
      entries.any(entry => entry.step() == step and entry.is_end())
    }
  }

  claim if succeeds and entries.all(entry => entry is not :started(_)) {
    every entry in entries {
      if entry.step() is some(step) { not @past(step).is_unfinished }
    }
  }

  claim if succeeds and entries.all(entry => not entry.is_end()) {
    every entry in entries {
      if entry.step() is some(step) { @past(step).is_unfinished }
    }
  }

  // A leftover is only released by an entry that says so.
  claim every file: Text {
    if (old @leftovers).has(file) and not @leftovers.has(file) {
      entries.any(entry => entry is :released(named) and named == file)
    }
  }

  io.append_lines(@file, entries.map(entry => entry.line()).join(""))
  for entry in entries { @apply(entry) }
}

fn Entry.line(self) -> Text { json.encode(self) + "\n" }

fn Journal.apply(edit self, entry: Entry) {
  match entry {
    :started(step) | :failed(step) | :succeeded(step, _) =>
      @steps.get_or_insert(step, Past {}).apply(entry)
    :left(file, leftover) => @leftovers[file] = leftover
    :released(file) => @leftovers.swap_remove(file)
  }
}

fn Journal.compact(self) {
  io.save_with(@file, add => {
    for step, past in @steps {
      if past.last_success is some(trace) { add(Entry.succeeded(step, trace).line()) }
      if past.is_unfinished { add(Entry.started(step).line()) }
    }

    for file, leftover in @leftovers { add(Entry.left(file, leftover).line()) }
  })
}
