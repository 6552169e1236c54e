// Records how commands ended.
part of builder

spec fn Builder.name_of(self, ending: Ending) -> Text? { @steps.get(ending.step)?.name }

// Whether the file was an output of a run that ended by itself.
spec fn Builder.has_finished(self, endings: [Ending], file: Text) -> Bool {
  endings.any(ending => {
    ending.is_natural() and @runs.get(ending.step) is some(run) and run.outputs.has(file)
  })
}

fn Builder.record(edit self, endings: [Ending]) {
  // A step's mark is only cleared if its command ended by itself, and then it always is.
  claim every name: Text {
    if (old @journal).past(name).is_unfinished and not @journal.past(name).is_unfinished {
      endings.any(ending => @name_of(ending) == name and ending.is_natural())
    }
  }

  claim if succeeds {
    every ending in endings {
      if ending.is_natural() {
        @name_of(ending) is some(name) and not @journal.past(name).is_unfinished
      }
    }
  }

  // The same goes for releasing a leftover.
  claim every file: Text {
    if (old @journal).leftovers.has(file) and not @journal.leftovers.has(file) {
      (old self).has_finished(endings, file)
    }
  }

  // No end is saved if the build had been told to stop by then, whether or not it had noticed.
  claim before Journal.add(_, _) { last Signals.received returned :quiet }

  // Only a command that exits with 0 is recorded as a success.
  claim before Journal.add(_, entries) {
    every entry in entries {
      if entry is :succeeded(name, _) {
        endings.any(
          ending => (old self).name_of(ending) == name and ending.ended.status is :exited(0)
        )
      }
    }
  }

  // A success is saved with the trace that was made of its run.
  claim before Journal.add(_, entries) {
    every entry in entries {
      if entry is :succeeded(name, trace) {
        any Builder.examine_run(_, ending) returned attempt {
          (old self).name_of(ending) == name
            and attempt.failure is none
            and identical(attempt.trace, trace)
        }
      }
    }
  }

  // The signal may have reached the commands too, and one that handles it may exit with 0.
  if @stop.has_heard() { fail Interrupted {} }

  @viewer.refresh()
  @round += 1
  var entries = List<Entry>()
  for at, ending in endings {
    invariant identical(@journal, old @journal) and identical(@steps, old @steps)
    invariant every entry in entries {
      if entry is :released(file) {
        (old self).has_finished(endings, file)
      } else {
        entry.is_end()
          and endings.any(other => @name_of(other) == entry.step() and other.is_natural())
      }
    }

    invariant every other in endings[..at] {
      if other.is_natural() {
        entries.any(entry => entry.is_end() and @name_of(other) == entry.step())
      }
    }

    attempt = @examine_run(ending)
    name = @steps[ending.step].name

    // An interrupted run gets no entry, and so stays unfinished.
    if not ending.is_interrupted() {
      entries += @runs[ending.step].outputs.map(file => Entry.released(file))
      entries.push(
        if attempt.failure is none { :succeeded(name, attempt.trace) } else { :failed(name) }
      )
    }

    @attempts[ending.step] = attempt
    @runs[ending.step].last_round = @round
    @schedule.end(ending.step)
  }

  @journal.add(entries)
}
