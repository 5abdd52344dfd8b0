// How many tasks a team finishes in each day or week.
import time { Date }
import zone { Zone }
import ./board { Board, finish_in }
import ./task { Task }

const max_past_weeks = 12

pub data Week { monday: Date, finished: Size }

// Returns the latest whole weeks, oldest first: those that have ended, and began no earlier than
// the team's first finish. Before that, a week without a finish may just not have been reported.
pub fn past_weeks(board: Board, team_zone: Zone, today: Date) -> List<Week> {
  // Of the last twelve weeks, it has as many as began once some task had been finished.
  claim if today.monday().plus_days(-7 * 12) is some(monday) {
    if period_edges(team_zone, monday, 12, 7) returns starts {
      result.size == starts[..12].count(start => had_finished_by(board, start))
    }
  }

  // They follow each other, up to the one before this. Each has the tasks that were last finished
  // from its Monday's first moment up to the next Monday's.
  claim every i, week in result {
    time.days_between(week.monday, today.monday()) == 7 * (result.size - i)
  }

  claim every week in result { has_its_finishes(board, team_zone, week) }

  first_finish =
    board.tasks.values().filter_map(task => task.first_finished_at).min() else return []
  first = today.monday().plus_days(-7 * max_past_weeks) else panic("today is after the year 0")
  edges = period_edges(team_zone, first, max_past_weeks, 7)
  var weeks = List<Week>()
  finishes = board.finishes(none)
  for i, finished in finished_between(finishes, edges) {
    invariant weeks.size == edges[..i].count(start => had_finished_by(board, start))
    invariant weeks.size == 0 or edges[i] >= first_finish
    invariant every j, week in weeks {
      time.days_between(first, week.monday) == 7 * (i - weeks.size + j)
    }

    invariant every week in weeks { has_its_finishes(board, team_zone, week) }

    prove finished == finishes.count(at => edges[i] <= at < edges[i + 1])
    proof finishes_are_counted(board.tasks.values(), finishes, edges[i], edges[i + 1])
    prove finished == board.tasks.values()
      .count(task => task.finished_at is some(at) and edges[i] <= at < edges[i + 1])
    if edges[i] >= first_finish {
      monday = first.plus_days(7 * i) else panic("a past Monday is a date")
      weeks.push(Week { monday, finished })
    }
  }

  weeks
}

// Returns the pace of some of a team's tasks, given their finishes. It has those of the team's
// weeks that began no earlier than the first of these finishes.
pub fn weeks_of_part(team_weeks: [Week], team_zone: Zone, finishes: [Moment]) -> List<Week> {
  claim result.map(week => week.monday)
    == team_weeks
      .filter(week => finishes.any(at => at <= team_zone.start_of_day(week.monday)))
      .map(week => week.monday)
  claim every week in result {
    week.monday.plus_days(7) is some(next_monday)
      and week.finished == finishes.count(at => {
        team_zone.start_of_day(week.monday) <= at < team_zone.start_of_day(next_monday)
      })
  }

  first_finish = finishes.min() else return []
  team_weeks.filter(week => team_zone.start_of_day(week.monday) >= first_finish).map(week => {
    edges = period_edges(team_zone, week.monday, 1, 7)
    Week { ..week, finished: finished_between(finishes, edges)[0] }
  })
}

proof fn finishes_are_counted(tasks: [Task], finishes: [Moment], start: Moment, end: Moment) {
  require finishes == tasks.filter_map(task => finish_in(task, none))

  claim finishes.count(at => start <= at < end)
    == tasks.count(task => task.finished_at is some(at) and start <= at < end)
}

spec fn had_finished_by(board: Board, moment: Moment) -> Bool {
  board.tasks.values().any(task => task.first_finished_at is some(at) and at <= moment)
}

spec fn has_its_finishes(board: Board, team_zone: Zone, week: Week) -> Bool {
  next_monday = week.monday.plus_days(7) else return false
  (start, end) = (team_zone.start_of_day(week.monday), team_zone.start_of_day(next_monday))
  week.finished
    == board.tasks.values().count(task => task.finished_at is some(at) and start <= at < end)
}

// Returns when each of `count` periods of `days` days begins in the zone, and when the last ends.
pub fn period_edges(team_zone: Zone, first: Date, count: Size, days: Size) -> List<Moment> {
  claim result.size == count + 1
  claim every i, edge in result {
    first.plus_days(i * days) is some(date) and edge == team_zone.start_of_day(date)
  }

  List.filled_by(count + 1, i => {
    team_zone.start_of_day(first.plus_days(i * days) else panic("no period is after this year"))
  })
}

// Returns how many of the finishes are from each edge up to the next.
pub fn finished_between(finishes: [Moment], edges: [Moment]) -> List<Int> {
  require edges.size > 0 and edges.is_sorted()

  claim result.size == edges.size - 1
  claim every i, count in result { count == finishes.count(at => edges[i] <= at < edges[i + 1]) }

  // None counts twice.
  claim result.sum() <= finishes.size

  var counts = List<Int>()
  for i in 0..edges.size - 1 {
    invariant counts.sum() == count_between(finishes, edges[0], edges[i])

    counts.push(count_between(finishes, edges[i], edges[i + 1]))
  }

  counts
}

fn count_between(finishes: [Moment], start: Moment, end: Moment) -> Int {
  finishes.count(at => start <= at < end)
}
