import ./decision { Loss }

test "each step has a line, and the totals come last" {
  stories = [
    Story { name: "a", runs: [:interrupted, :changed(:input("a.c"))], outcome: :built },
    Story { name: "b", outcome: :up_to_date, remade_input: "a.o" },
    Story { name: "c", runs: [:changed(:command)], outcome: :failed(:exited(2)) },
    Story { name: "d", outcome: :blocked(:lost(Loss { file: "c.o", maker: :step(2) })) },
    Story { name: "e", outcome: :blocked(:lost(Loss { file: "d.o", maker: :step(3) })) },
    Story { name: "f" },
  ]

  expect write(stories) == """
    ran     a: its last run was interrupted; then again because input a.c changed
    skipped b: a.o was made again, but came out unchanged
    failed  c: exit code 2 (it had to run because its command changed)
    blocked d: it needs c.o from c, which failed
    blocked e: it needs d.o from d, which was blocked
    stopped f: the build was stopped first
    6 steps, 1 ran, 1 skipped, 1 failed, 2 blocked, 1 stopped

    """
  expect write([]) == "0 steps\n"
}

test "a name can't add a line to the account" (name: Text) {
  expect write([Story { name, outcome: :blocked(:missing("a\n{name}")) }]).lines().size == 2
}
