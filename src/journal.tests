import system { FakeDisk }

with Fs, Disk, FileInfo, FileControl = FakeDisk.new()

fn trace_of(command: Str) -> Trace {
  Trace { command, inputs: Map.of_pairs([("in", :absent)]), reported: ["in"], outputs: Map() }
}

type Event =
  | started
  | failed
  | succeeded(command: Text)
  | left
  | noted(nanos: Int?, sha256: Text?)
  | released

test "a journal reads back the same, before and after it's compacted" (
  events: List<(Bool, Event)>,
) {
  var journal = Journal.open("journal")
  for (is_first, event) in events {
    step: Text = if is_first { "a" } else { "b" }
    entry: Entry = match event {
      :started => :started(step)
      :failed => :failed(step)
      :succeeded(command) => :succeeded(step, trace_of(command))
      :left => :left("{step}.o", Leftover { step })
      :noted(nanos, sha256) => {
        noted = Standing { modified: nanos.map(n => FileTime.from_nanos(n)), sha256 }
        :left("{step}.o", Leftover { step, noted })
      }
      :released => :released("{step}.o")
    }

    journal.add([entry])
  }

  for _ in 0..2 {
    reopened = Journal.open("journal")
    for step in ["a", "b"] { expect reopened.past(step) == journal.past(step) }
    expect reopened.leftovers == journal.leftovers
  }

  if events.is_empty() { return }
  lines = io.read_text("journal").lines().map(line => json.decode_saved<Entry>(line))
  expect lines.count(entry => entry.step() is not none) <= 4
}

test "a success whose line was cut short leaves the step unfinished" {
  var journal = Journal.open("journal")
  journal.add([:succeeded("a", trace_of("old")), :started("a")])
  line = Entry.succeeded("a", trace_of("new")).line()
  io.open_to_write("journal").add(line.bytes[..each(0..line.size - 1)])

  expect Journal.open("journal").past("a")
    == Past { last_success: trace_of("old"), is_unfinished: true }
}

test "a damaged line is dropped from the file, and the others are kept" {
  started = Entry.started("a").line()
  io.save("journal", "garbage\n" + started)
  expect Journal.open("journal").past("a").is_unfinished
  expect io.read_text("journal") == started
}

test "a journal from before leftovers were kept still opens" {
  io.save("journal", `{"started":"a"}` + "\n")
  journal = Journal.open("journal")
  expect journal.past("a").is_unfinished and journal.leftovers.is_empty()
}

test "entries about leftovers are spelled as existing journals have them" {
  expect Entry.left("g", Leftover { step: "a" }).line()
    == `{"distrusted":["g",{"step":"a"}]}` + "\n"
  expect Entry.released("g").line() == `{"trusted":"g"}` + "\n"
}

test "a file has changed if its time or its bytes have, but not if it just can't be read" {
  noted = Standing { modified: FileTime.from_seconds(1), sha256: "1" }
  expect Standing { ..noted, sha256: "2" }.differs_from(noted)
  expect Standing { ..noted, modified: each(some(FileTime.from_seconds(0)), none) }.differs_from(
    noted
  )
  expect not Standing { ..noted, sha256: each(noted.sha256, none) }.differs_from(noted)
}

test "a success that was saved without the outputs that it read back still opens" {
  trace = `{"command":"c","inputs":{},"reported":[],"outputs":{}}`
  io.save("journal", `{"succeeded":["a",` + trace + "]}\n")
  expect Journal.open("journal").past("a").last_success?.command == "c"
}
