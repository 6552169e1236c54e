// Builds that are stopped by a signal.
import tasks
import server/scenarios { read_file, remove_file, run_command, start_command, wait, write_file }
import ./builder { Builder }
import ./plan { BuildFile }
import ./project { build, step, with_project }

test "an interrupted step runs again, even if it left the bytes of its last success"
    with scenarios {
  steps = [
    step("a", "read source; write a; sleep 10", "source", "a"),
    step("b", "write b", "", "b"),
  ]
  with_project(steps, () => {
    write_file("source", "one")
    _ = build()
    remove_file("a")
    process = start_command("")
    wait(1s)
    process.signal(each(:int, :term, :hup, :kill))
    expect process.wait_for_exit(5s) is some(code) and code > 128
    expect read_file("a") == "one"
    expect build() == ["ran a: its last run was interrupted", "skipped b: nothing changed"]
  })
}

test "Ctrl-C still gives an account, and finished work is kept" with scenarios {
  with_project([step("a", "write a", "", "a"), step("b", "sleep 10; write b", "a", "b")], () => {
    process = start_command("")
    wait(1s)
    process.signal(:int)
    expect process.wait_for_exit(5s) == 130
    expect process.stdout().lines() == [
      "ran     a: it had no earlier success",
      "stopped b: the build was stopped first (it had to run because it had no earlier success)",
      "2 steps, 1 ran, 1 stopped",
    ]
    expect build() == ["skipped a: nothing changed", "ran b: its last run was interrupted"]
  })
}

test "a run that ends after a stop signal was sent is interrupted, however late that's heard"
    with scenarios {
  ending = each("", "fail")
  with_project([step("a", "say half; write g; sleep 2; {ending}", "", "g")], () => {
    process = start_command("")
    wait(1s)
    process.signal(:stop)
    process.signal(each(:int, :term, :hup))
    wait(2s)
    process.signal(:cont)
    expect process.wait_for_exit(5s) is some(code) and code > 128
    expect process.stdout().starts_with("stopped a")
    expect run_command("").stdout.contains("its last run was interrupted")
  })
}

// Builds without being canceled at a signal, as a real build does until it next waits. Prints
// whether the step's end was saved.
fn slow_to_notice() -> u8 {
  listen(1m, stop => {
    {
      declared = BuildFile { steps: [step("a", "sleep 2; write a", "", "a")] }
      var slow = Builder.new("build.json", declared, :all, 1, stop)
      slow.build()
    } catch _ {}

    journal = io.read_text(".rebuild/journal") catch _ { return 1 }
    Console.print("{journal.contains("succeeded")}")
    0
  })
}

test "a run that ends after a signal isn't saved, even if the build hasn't been canceled yet"
    with scenarios {
  signal = each<SignalKind?>(none, :int, :term, :hup)
  scenarios.run(slow_to_notice, autostart: false, other_programs: _ => project.shell(), () => {
    process = start_command("")
    wait(1s)
    if signal is some(kind) { process.signal(kind) }
    expect process.wait_for_exit(1m) == 0 and process.stdout() == "{signal is none}\n"
  })
}
