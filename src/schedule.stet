// Which step's turn it is. A step is known by its position in the build file. What it waits for is
// said afresh at each of its turns, because a run may reveal new inputs.
import graph { Graph }

pub type Jobs = Int where it >= 1, "must be at least 1"

pub type Schedule {
  step_count: Size,
  pub readonly jobs: Jobs,
  pub readonly needed: Set<Size> = Set(),  // Only these get turns.
  pub readonly running: Set<Size> = Set(),
  ended: List<Size> = [],
  untried: Heap<Size> = Heap(),            // the steps that are yet to have their first turn
  released: Deque<Size> = Deque(),         // the steps that have done waiting
  waiting: Map<Size, Set<Size>> = Map(),   // the steps that each one still waits for
  waiters: Map<Size, List<Size>> = Map(),  // the steps that have ever waited for each one
}
  claim @running.size <= @jobs
  claim every step in @running { @needed.has(step) }
  claim every method {
    every step in old @needed { @needed.has(step) }
  }

pub fn Schedule.new(step_count: Size, jobs: Jobs) -> Schedule {
  claim result.jobs == jobs

  Schedule { step_count, jobs }
}

// Returns those of the steps that weren't needed already.
pub fn Schedule.need(edit self, steps: [Size]) -> ignorable List<Size> {
  claim every step: Size {
    @needed.has(step) == ((old @needed).has(step) or steps.has(step))
  }

  claim every step: Size {
    result.has(step) == (steps.has(step) and not (old @needed).has(step))
  }

  var added = List<Size>()
  for step in steps {
    if not @needed.add(step) { continue }
    @untried.push(step, comes_first)
    added.push(step)
  }

  added
}

fn comes_first(step: Size, other: Size) -> Bool { step < other }

pub fn Schedule.has_room(self) -> Bool { @running.size < @jobs }

// Gives a step its turn, which has to end with `wait`, `start` or `settle`.
pub fn Schedule.next(edit self) -> Size? {
  if not @has_room() { return none }
  @ended.pop() else @untried.pop(comes_first) else @released.pop_front()
}

// The step's next turn comes when all of `makers` have settled.
pub fn Schedule.wait(edit self, step: Size, take makers: Set<Size>) {
  require not makers.is_empty() and @needed.has_all(makers)

  for maker in makers { @waiters.get_or_insert(maker, []).push(step) }
  @waiting[step] = makers
}

pub fn Schedule.start(edit self, step: Size) {
  require @has_room() and @needed.has(step) and not @running.has(step)

  @waiting.swap_remove(step)
  @running.add(step)
}

// A step whose command has ended goes first, since others may be waiting for it.
pub fn Schedule.end(edit self, step: Size) {
  require @running.has(step)

  @running.swap_remove(step)
  @ended.push(step)
}

// The steps get no more turns in this build, even if they were waiting for each other.
pub fn Schedule.settle(edit self, steps: [Size]) {
  for step in steps { @waiting.swap_remove(step) }
  for step in steps { @release_waiters(step) }
}

fn Schedule.release_waiters(edit self, step: Size) {
  waiters = @waiters.swap_remove(step) else return
  for waiter in waiters {
    edit makers = @waiting.get(waiter) else continue
    makers.swap_remove(step)
    if makers.is_empty() {
      @waiting.swap_remove(waiter)
      @released.push_back(waiter)
    }
  }
}

// Returns each group of steps that wait in a cycle, and for nothing outside their group.
pub fn Schedule.deadlocks(self) -> List<List<Size>> {
  waits = Graph.filled_by(@step_count, (edit edges, step) => {
    if @waiting.get(step) is some(makers) {
      for maker in makers { edges.add(maker) }
    }
  })

  groups = waits.strongly_connected_components()
  var found = List<List<Size>>()
  for label, group in groups.to_lists() {
    is_closed = group.all(step => {
      @waiting.get(step) is some(makers) and makers.all(maker => groups.labels[maker] == label)
    })

    if is_closed { found.push(group.sorted().map(step => Size(step))) }
  }

  found
}
