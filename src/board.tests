import ./sample { blocked, day, moved, planned, reopened, split, stages, unblocked, unplanned }

test "a board counts each task in the column that it's in" {
  events = [
    moved(day(0), "a", "Doing"),
    moved(day(0), "b", "Backlog"),
    moved(day(1), "a", "Review"),
    blocked(day(1), "b"),
    moved(day(2), "a", "Done"),
    unblocked(day(3), "b"),
    reopened(day(3), "a", "Doing"),
  ]

  expect rebuild(stages, events, day(1)).counts == Counts {
    columns: Map.of_pairs([("Doing", 0), ("Backlog", 1), ("Review", 1)]),
    waiting: 2,
    in_progress: 1,
    blocked: 1,
  }

  expect rebuild(stages, events, day(2)).counts is Counts { done: 1, in_progress: 0, .. }
  expect rebuild(stages, events, day(3)).counts is Counts { done: 0, active: 1, blocked: 0, .. }
}

test "age is passed down a chain of splits, even to a task that the board had already posted" {
  events = [
    moved(day(0), "a", "Doing"),
    split(day(2), "a", "b", "Backlog"),
    moved(day(3), "c", "Doing"),
    split(day(4), "b", "c", "Doing"),
  ]

  board = rebuild(stages, events, day(5))
  expect board.tasks.values().map(task => task.age) == [120h, 120h, 120h]
  expect board.tasks["a"].column == "Doing" and board.tasks["c"].working_time == 48h
}

test "a split passes on the release that its task has at that point, to a task that has none" {
  events = [
    moved(day(0), "a", "Doing"),
    moved(day(0), "dropped", "Backlog"),
    planned(day(0), "dropped", "1.0"),
    unplanned(day(0), "dropped"),
    split(day(1), "a", "too soon", "Backlog"),
    planned(day(1), "a", "2.0"),
    split(day(1), "a", "part", "Done"),
    split(day(1), "a", "dropped", "Backlog"),
    unplanned(day(2), "a"),
    split(day(3), "a", "part", "Doing"),
  ]

  tasks = rebuild(stages, events, day(4)).tasks
  expect tasks["a"].release is none and tasks["too soon"].release is none
  expect tasks["part"].release == "2.0" and tasks["dropped"].release == "2.0"
}

// To undo a wrong move, a board withdraws it.
test "a move has its effects even if another takes the task back at the same moment" {
  events = [
    moved(day(0), "listed", "Backlog"),
    moved(day(0), "held up", "Doing"),
    blocked(day(0), "held up"),
    moved(day(0), "shipped", "Done"),
    moved(day(10), "listed", "Doing"),
    moved(day(10), "listed", "Backlog"),
    moved(day(10), "held up", "Done"),
    moved(day(10), "held up", "Doing"),
    moved(day(10), "shipped", "Doing"),
    moved(day(10), "shipped", "Done"),
  ]

  tasks = rebuild(stages, events, day(30)).tasks
  expect tasks["listed"].is_in_progress() and tasks["listed"].age == 20 * 24h
  expect tasks["held up"].blocked_by is none and tasks["held up"].reopenings == 1
  expect tasks["shipped"].finished_at == day(10)
  expect tasks["shipped"].has_been_active and tasks["shipped"].own_age == 0s
}

test "an unmapped column counts as waiting, and is still reported once it has no tasks" {
  events = [moved(day(0), "a", "QA"), moved(day(2), "a", "Done")]
  early = rebuild(stages, events, day(1))
  expect early.counts.waiting == 1 and early.unmapped_columns() == ["QA"]
  expect early.unmapped_with_tasks() == ["QA"]

  later = rebuild(stages, events, day(2))
  expect later.unmapped_columns() == ["QA"] and later.unmapped_with_tasks().is_empty()
}
