import tzdata
import ./sample { day, moved, planned, reopened, stages, unplanned }

fn utc_days(events: [Event], first: Int, last: Int, now: Moment) -> List<Day> {
  days(stages, events, Zone.new_utc(), time.date(day(first)), time.date(day(last)), now)
}

test "a day has the counts at its end, and midnight belongs to the next" {
  events = [
    moved(day(1), "a", "Doing"),
    moved(day(1) + 9h, "b", "Doing"),
    moved(day(3), "a", "Done"),
  ]
  found = utc_days(events, 0, 3, day(3) + 9h)
  expect found.map(each => each.counts.active) == [0, 2, 2, 1]
  expect found.map(each => each.finished) == [0, 0, 0, 1]
  expect utc_days(events, 1, 1, day(1) + 8h)[0].counts.active == 1
}

test "a reopened task is finished on one day only" {
  events = [
    moved(day(0), "a", "Done"),
    reopened(day(1), "a", "Doing"),
    moved(day(2), "a", "Done"),
    moved(day(3), "a", "Archive"),
  ]

  found = utc_days(events, 0, 3, day(4))
  expect found.map(each => each.counts.done) == [1, 0, 1, 1]
  expect found.map(each => each.finished) == [0, 0, 1, 0]
  expect utc_days(events, 0, 0, day(4))[0].finished == 0
}

test "a release has a finish only if it had the task at the end of that day" {
  events = [
    moved(day(0), "joins that day", "Done"),
    moved(day(0), "joins later", "Done"),
    moved(day(0), "leaves that day", "Done"),
    moved(day(0), "reopened", "Done"),
    planned(day(0), "leaves that day", "2.0"),
    planned(day(0), "reopened", "2.0"),
    planned(day(0) + 23h, "joins that day", "2.0"),
    planned(day(0) + 23h, "leaves that day", "2.1"),
    planned(day(1), "joins later", "2.0"),
    unplanned(day(2), "joins that day"),
    reopened(day(3), "reopened", "Doing"),
  ]

  found = days(stages, events, Zone.new_utc(), time.date(day(0)), time.date(day(2)), day(4), "2.0")
  expect found.map(each => each.counts.done) == [2, 3, 2]
  expect found.map(each => each.finished) == [1, 0, 0]
}

test "days follow the team's clocks when they change" {
  // 2027-03-14 has 23 hours in New York, and ends at 04:00 UTC.
  new_york = tzdata.load("America/New_York") else panic("that's a zone")
  events = [moved(day(70) + 3h, "a", "Done"), moved(day(70) + 4h, "b", "Done")]
  found = days(stages, events, new_york, time.date(day(68)), time.date(day(70)), day(71))
  expect "{found[1].date}" == "2027-03-14" and found.map(each => each.finished) == [0, 1, 1]
}

test "a day that the zone skipped has no finishes" {
  samoa = tzdata.load("Pacific/Apia") else panic("that's a zone")
  first = Date { year: 2011, month: 12, day: 29 }
  events = [moved(first.start_of_day() + 34h, "a", "Done")]
  found = days(stages, events, samoa, first, first.with_day(31), day(0))
  expect found.map(each => each.finished) == [0, 0, 1]
}
