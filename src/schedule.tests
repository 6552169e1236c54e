// Gives each step its first turn, in which it waits for those at its position in `makers`.
fn all_waiting(makers: [List<Size>]) -> Schedule {
  var schedule = Schedule.new(makers.size, 2)
  while schedule.next() is some(step) { schedule.wait(step, Set.of(makers[step])) }
  schedule
}

test "no turn is given while every job is taken" {
  var schedule = Schedule.new(3, 2)
  while schedule.next() is some(step) { schedule.start(step) }
  expect schedule.running.keys() == [0, 1]
  schedule.end(1)
  expect schedule.next() == 1
  expect schedule.next() == 2
}

test "a step's turn comes when the last of its makers settles" {
  var schedule = all_waiting([[1, 2], [2], [1]])
  schedule.start(2)
  schedule.settle([1])
  expect schedule.next() is none
  schedule.end(2)
  expect schedule.next() == 2
  schedule.settle([2])
  expect schedule.next() == 0
  expect schedule.next() is none
}

test "a cycle that also waits for another isn't yet a deadlock" {
  expect all_waiting([[1], [0, 2], [3], [2], [0]]).deadlocks() == [[2, 3]]
  expect all_waiting([[0], [2], [1]]).deadlocks().sorted() == [[0], [1, 2]]
}

test "settling a cycle gives turns only to the steps outside it" {
  var schedule = all_waiting([[1], [0], [1]])
  schedule.settle([0, 1])
  expect schedule.next() == 2
  expect schedule.next() is none
}
