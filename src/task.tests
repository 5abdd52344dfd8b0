fn hour(number: Int) -> Moment { Moment.epoch() + number * 1h }

fn Task.move_at(edit self, number: Int, stage: Stage) {
  @advance(hour(number))
  @move_to(stage.name, stage)
}

test "a task waits in the backlog without aging" {
  var task = Task("Backlog", :waiting, hour(0))
  task.advance(hour(50))
  expect task.age == 0s and task.waiting_time == 50h and not task.is_in_progress()
}

test "a task that moves backward keeps aging" {
  var task = Task("Backlog", :waiting, hour(0))
  task.move_at(2, :active)
  task.move_at(5, :waiting)
  task.advance(hour(9))
  expect task.age == 7h and task.is_in_progress()
  expect task.working_time == 3h and task.waiting_time == 6h
}

test "blocked time is waiting, and a block lasts until the task is unblocked or done" {
  var task = Task("Doing", :active, hour(0))
  task.block("needs a key")
  task.move_at(1, :active)
  task.advance(hour(4))
  task.unblock()
  task.advance(hour(6))
  expect task.blocked_time == 4h and task.waiting_time == 4h and task.working_time == 2h

  task.block("again")
  task.move_at(7, :done)
  task.block("too late")
  expect task.blocked_by is none
}

test "a reopened task goes on from the age that it had, and has only its latest finish" {
  var task = Task("Doing", :active, hour(0))
  task.move_at(3, :done)
  task.move_at(100, :active)
  expect task.age == 3h and task.finished_at is none and task.reopenings == 1

  task.move_at(102, :done)
  task.move_at(200, :done)
  expect task.age == 5h and task.finished_at == hour(102) and task.done_time == 195h
}

test "a task that's split off is as old as its parent" {
  var parent = Task("Doing", :active, hour(0)), child = Task("Backlog", :waiting, hour(8))
  parent.advance(hour(8))
  child.inherit_age(parent)
  child.advance(hour(10))
  expect child.age == 10h and child.working_time == 0s and child.waiting_time == 2h

  // Its own age runs from its own start, wherever it goes next.
  expect not child.has_been_active and child.own_age == 0s
  child.move_at(11, :active)
  child.move_at(12, :waiting)
  child.advance(hour(14))
  expect child.age == 14h and child.own_age == 3h
}

test "a canceled task's times stand still, and go on when it comes back without its block" {
  var task = Task("Doing", :active, hour(0))
  task.advance(hour(2))
  task.block("needs a key")
  task.move_at(3, :canceled)
  task.block("too late")
  task.move_at(50, :canceled)
  task.advance(hour(100))
  expect task.age == 3h and task.working_time == 2h and task.waiting_time == 1h
  expect task.canceled_time == 97h and task.blocked_by is none and not task.is_in_progress()

  task.move_at(100, :waiting)
  task.advance(hour(104))
  expect task.age == 7h and task.waiting_time == 5h and task.blocked_time == 1h
  expect task.is_in_progress() and task.reopenings == 0
}

test "canceling a done task undoes its finish, and it's finished again only once it's open" {
  var task = Task("Doing", :active, hour(0))
  task.move_at(3, :done)
  task.move_at(10, :canceled)
  expect task.finished_at is none and task.reopenings == 1

  task.move_at(15, :done)
  expect task.finished_at is none and task.reopenings == 1

  task.move_at(20, :waiting)
  task.move_at(20, :done)
  expect task.finished_at == hour(20) and task.own_age == 3h and task.reopenings == 2
}
