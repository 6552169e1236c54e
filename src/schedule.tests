fn all_needed(step_count: Size) -> Schedule {
  var schedule = Schedule.new(step_count, 2)
  for step in 0..step_count { schedule.need([step]) }
  schedule
}

// Gives each step its first turn, in which it waits for those at its position in `makers`.
fn all_waiting(makers: [List<Size>]) -> Schedule {
  var schedule = all_needed(makers.size)
  while schedule.next() is some(step) { schedule.wait(step, Set.of(makers[step])) }
  schedule
}

test "no turn is given while every job is taken" {
  var schedule = all_needed(3)
  while schedule.next() is some(step) { schedule.start(step) }
  expect schedule.running.keys() == [0, 1]
  schedule.end(1)
  expect schedule.next() == 1
  expect schedule.next() == 2
}

test "a step's turn comes when the last of its makers settles" {
  var schedule = all_waiting([[1, 2], [2], [1]])
  schedule.start(2)
  schedule.settle([1])
  expect schedule.next() is none
  schedule.end(2)
  expect schedule.next() == 2
  schedule.settle([2])
  expect schedule.next() == 0
  expect schedule.next() is none
}

test "a cycle that also waits for another isn't yet a deadlock" {
  expect all_waiting([[1], [0, 2], [3], [2], [0]]).deadlocks() == [[2, 3]]
  expect all_waiting([[0], [2], [1]]).deadlocks().sorted() == [[0], [1, 2]]
}

test "settling a cycle gives turns only to the steps outside it" {
  var schedule = all_waiting([[1], [0], [1]])
  schedule.settle([0, 1])
  expect schedule.next() == 2
  expect schedule.next() is none
}

test "only needed steps get turns, and first turns go in order, however late a step is needed" {
  var schedule = Schedule.new(5, 2)
  schedule.need([4, 1, 2, 1])
  expect schedule.next() == 1
  schedule.wait(1, Set.of([2]))
  expect schedule.next() == 2
  schedule.settle([2])
  expect schedule.need([0, 2]) == [0]
  for step in [0, 4, 1] { expect schedule.next() == step }
  expect schedule.next() is none
}
