import tasks
import server/scenarios { start_command, wait }
import ./builder { Builder }
import ./plan { BuildFile }
import ./project { step }

// Builds without being canceled at a signal, as a real build does until it next waits. Prints
// whether the step's end was saved.
fn slow_to_notice() -> u8 {
  listen(1m, stop => {
    {
      declared = BuildFile { steps: [step("a", "sleep 2; write a", "", "a")] }
      var build = Builder.new("build.json", declared, :all, 1, stop)
      build.build()
    } catch _ {}

    journal = io.read_text(".rebuild/journal") catch _ { return 1 }
    Console.print("{journal.contains("succeeded")}")
    0
  })
}

test "a run that ends after a signal isn't saved, even if the build hasn't been canceled yet"
    with scenarios {
  signal = each<SignalKind?>(none, :int, :term, :hup)
  scenarios.run(slow_to_notice, autostart: false, other_programs: _ => project.shell(), () => {
    process = start_command("")
    wait(1s)
    if signal is some(kind) { process.signal(kind) }
    expect process.wait_for_exit(1m) == 0 and process.stdout() == "{signal is none}\n"
  })
}
