import ./decision { Loss }

test "each step has a line, and the totals come last" {
  stories = [
    Story { name: "a", runs: [:interrupted, :changed(:input("a.c"))], outcome: :built },
    Story { name: "b", outcome: :up_to_date, remade_input: "a.o" },
    Story { name: "c", runs: [:changed(:command)], outcome: :failed(:exited(2)) },
    Story { name: "d", outcome: :blocked(:lost(Loss { file: "c.o", maker: :step(2) })) },
    Story { name: "e", outcome: :blocked(:lost(Loss { file: "d.o", maker: :step(3) })) },
    Story { name: "f" },
  ]

  expect write(stories, Set.of([0, 1, 2, 3, 4, 5])) == """
    ran     a: its last run was interrupted; then again because input a.c changed
    skipped b: a.o was made again, but came out unchanged
    failed  c: exit code 2 (it had to run because its command changed)
    blocked d: it needs c.o from c, which failed
    blocked e: it needs d.o from d, which was blocked
    stopped f: the build was stopped first
    6 steps, 1 ran, 1 skipped, 1 failed, 2 blocked, 1 stopped

    """
  expect write([], Set()) == "0 steps\n"
}

test "a name can't add a line to the account" (name: Text) {
  story = Story { name, outcome: :blocked(:missing("a\n{name}")) }
  expect write([story], Set.of([0])).lines().size == 2
}

test "steps that aren't needed are only counted" {
  var stories = List.filled_by(10_002, id => Story { name: "s{id}" })
  stories[7].outcome = :up_to_date
  expect write(stories, Set.of([9, 7])).lines() == [
    "skipped s7: nothing changed",
    "stopped s9: the build was stopped first",
    "10,002 steps, 1 skipped, 1 stopped, 10,000 not needed",
  ]
}
