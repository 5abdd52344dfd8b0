fn hour(number: Int) -> Moment { Moment.epoch() + number * 1h }

fn Task.move_at(edit self, number: Int, stage: Stage) {
  @advance(hour(number))
  @move_to(stage.name, stage)
}

test "a task waits in the backlog without aging" {
  var task = Task("Backlog", :waiting, hour(0))
  task.advance(hour(50))
  expect task.age == 0s and task.waiting_time == 50h and not task.is_in_progress()
}

test "a task that moves backward keeps aging" {
  var task = Task("Backlog", :waiting, hour(0))
  task.move_at(2, :active)
  task.move_at(5, :waiting)
  task.advance(hour(9))
  expect task.age == 7h and task.is_in_progress()
  expect task.working_time == 3h and task.waiting_time == 6h
}

test "blocked time is waiting, and a block lasts until the task is unblocked or done" {
  var task = Task("Doing", :active, hour(0))
  task.block("needs a key")
  task.move_at(1, :active)
  task.advance(hour(4))
  task.unblock()
  task.advance(hour(6))
  expect task.blocked_time == 4h and task.waiting_time == 4h and task.working_time == 2h

  task.block("again")
  task.move_at(7, :done)
  task.block("too late")
  expect task.blocked_by is none
}

test "a reopened task goes on from the age that it had, and has only its latest finish" {
  var task = Task("Doing", :active, hour(0))
  task.move_at(3, :done)
  task.move_at(100, :active)
  expect task.age == 3h and task.finished_at is none and task.reopenings == 1

  task.move_at(102, :done)
  task.move_at(200, :done)
  expect task.age == 5h and task.finished_at == hour(102) and task.done_time == 195h
}

test "a task that's split off is as old as its parent" {
  var parent = Task("Doing", :active, hour(0)), child = Task("Backlog", :waiting, hour(8))
  parent.advance(hour(8))
  child.inherit_age(parent)
  child.advance(hour(10))
  expect child.age == 10h and child.working_time == 0s and child.waiting_time == 2h
}
