import ./event { Event }
import ./sample { blocked, day, moved, reopened, split, stages }

// Tasks that start on day 0, and take 1, 2, 3 and so on days.
fn finished_tasks(count: Int) -> List<Event> {
  List.filled_by(count, i => moved(day(0), "{i}", "Doing"))
    + List.filled_by(count, i => moved(day(i + 1), "{i}", "Done"))
}

fn limit_on(events: [Event], number: Int) -> Limit {
  limit(board.rebuild(stages, events, day(number)), day(number))
}

test "the limit is the age by which 85% of recent tasks were finished" {
  expect limit_on(finished_tasks(20), 30)
    == Limit { age: 17 * 24h, basis: :recent_tasks, samples: 20 }
  expect limit_on(finished_tasks(10), 85)
    == Limit { age: 9 * 24h, basis: :recent_tasks, samples: 10 }
}

test "with under ten recent tasks that were worked on, the limit is two weeks" {
  fallback = Limit { age: 14 * 24h, basis: :default, samples: 9 }
  expect limit_on(finished_tasks(10), 86) == fallback
  expect limit_on(finished_tasks(9) + [moved(day(20), "skipped", "Done")], 30) == fallback
}

test "parts that are split straight into done don't raise the limit, and so hide no old task" {
  var events = [moved(day(-100), "epic", "Doing")] + finished_tasks(10)
  events.push(moved(day(11), "listed", "Backlog"))
  events.push(moved(day(11), "skipped", "Done"))
  for part in ["new", "listed", "skipped"] { events.push(split(day(20), "epic", part, "Done")) }
  expect limit_on(events, 30) == Limit { age: 9 * 24h, basis: :recent_tasks, samples: 10 }

  // One that's then worked on counts like any other, at the one day that it took.
  events.extend([reopened(day(21), "new", "Doing"), moved(day(22), "new", "Done")])
  expect limit_on(events, 30) == Limit { age: 9 * 24h, basis: :recent_tasks, samples: 11 }
}

test "a split that names tasks in done doesn't change the ages that they were finished by" {
  var events = [moved(day(-100), "epic", "Doing")] + finished_tasks(10)
  for part in ["0", "1"] { events.push(split(day(20), "epic", part, "Done")) }
  expect limit_on(events, 30) == Limit { age: 9 * 24h, basis: :recent_tasks, samples: 10 }
}

test "old tasks are those in progress past the limit, wherever they've moved" {
  events = [
    moved(day(0), "untouched", "Backlog"),
    moved(day(0), "finished", "Doing"),
    moved(day(0), "sent back", "Doing"),
    moved(day(1), "tied", "Doing"),
    moved(day(1), "blocked", "Doing"),
    blocked(day(2), "blocked"),
    moved(day(5), "at the limit", "Doing"),
    moved(day(9), "sent back", "Backlog"),
    moved(day(9), "finished", "Done"),
  ]

  expect older_than(board.rebuild(stages, events, day(10)), 5 * 24h)
    == ["sent back", "blocked", "tied"]
}
