import ./event { Event }
import ./sample { day, moved, reopened, stages }

fn weekly_on(events: [Event], number: Int) -> List<Size> {
  now = day(number) + 9h
  past_weeks(board.rebuild(stages, events, now), Zone.new_utc(), time.date(now))
    .map(week => week.finished)
}

test "only whole weeks count, including those in which nothing was finished" {
  events = [
    moved(day(0) + 9h, "a", "Done"),
    moved(day(7), "b", "Done"),
    moved(day(28), "c", "Done"),
  ]
  expect weekly_on([], 28).is_empty() and weekly_on(events, 13).is_empty()
  expect weekly_on(events, 14) == [1]
  expect weekly_on(events, each(28, 34)) == [1, 0, 0]
  expect weekly_on(events, 35) == [1, 0, 0, 1]
}

test "only the last twelve weeks count" {
  events = [moved(day(0), "a", "Done"), moved(day(7), "b", "Done")]
  expect weekly_on(events, 84).size == 12 and weekly_on(events, 84).sum() == 2
  expect weekly_on(events, 91).size == 12 and weekly_on(events, 91).sum() == 1
}

test "a reopened task adds to one week's pace, and to none while it's open" {
  events = [moved(day(0), "a", "Done"), reopened(day(8), "a", "Doing"), moved(day(15), "a", "Done")]
  expect weekly_on(events, 7) == [1]
  expect weekly_on(events, 14) == [0, 0]
  expect weekly_on(events, 21) == [0, 0, 1]
}

test "a finish starts the weeks even if it's undone at the same moment" {
  events = [moved(day(0), "a", "Done"), moved(day(0), "a", "Backlog")]
  expect weekly_on(events, 14) == [0, 0]
}

test "a drop that's dated before the first finish takes that finish away, and its weeks" {
  (first, second) = (moved(day(0), "a", "Done"), moved(day(14), "b", "Done"))
  expect weekly_on([first, second], 21) == [1, 0, 1]
  expect weekly_on([moved(day(-1), "a", "Dropped"), first, second], 21) == [1]
}

type PastDay = Int where 0 <= it <= 120
type OpenColumn = Int where 0 <= it <= 3

test "cards that have never been done don't change the weeks, whatever their dates" (
  finishes: List<PastDay>,
  open_moves: List<(PastDay, OpenColumn)>,
) {
  var events = List<Event>()
  for i, number in finishes { events.push(moved(day(number), "done {i}", "Done")) }
  events.sort_by(event => event.at)
  without_them = weekly_on(events, 120)

  for i, (number, column) in open_moves {
    events.push(moved(day(number), "open {i % 3}", ["Backlog", "Doing", "QA", "Dropped"][column]))
  }

  events.sort_by(event => event.at)
  expect weekly_on(events, 120) == without_them
}
