import system { FakeDisk }

with Fs, Disk, FileInfo, FileControl = FakeDisk.new()

fn trace_of(command: Str) -> Trace {
  Trace { command, inputs: Map.of_pairs([("in", :absent)]), reported: ["in"], outputs: Map() }
}

type Event = started | failed | succeeded(command: Text)

test "a journal reads back the same, before and after it's compacted" (
  events: List<(Bool, Event)>,
) {
  var journal = Journal.open("journal")
  for (is_first, event) in events {
    step: Text = if is_first { "a" } else { "b" }
    entry: Entry = match event {
      :started => :started(step)
      :failed => :failed(step)
      :succeeded(command) => :succeeded(step, trace_of(command))
    }

    journal.add([entry])
  }

  for _ in 0..2 {
    reopened = Journal.open("journal")
    for step in ["a", "b"] { expect reopened.past(step) == journal.past(step) }
  }

  if not events.is_empty() { expect io.read_text("journal").lines().size <= 4 }
}

test "a success whose line was cut short leaves the step unfinished" {
  var journal = Journal.open("journal")
  journal.add([:succeeded("a", trace_of("old")), :started("a")])
  line = Entry.succeeded("a", trace_of("new")).line()
  io.open_to_write("journal").add(line.bytes[..each(0..line.size - 1)])

  expect Journal.open("journal").past("a")
    == Past { last_success: trace_of("old"), is_unfinished: true }
}

test "a damaged line is dropped from the file, and the others are kept" {
  started = Entry.started("a").line()
  io.save("journal", "garbage\n" + started)
  expect Journal.open("journal").past("a").is_unfinished
  expect io.read_text("journal") == started
}
