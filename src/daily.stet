// The board's counts at the end of each day.
import time { Date }
import zone { Zone }
import ./board { Board, Stages }
import ./counts { Counts }
import ./event { Event }
import ./pace

pub data Day { date: Date, counts: Counts, finished: Int }

// Returns the days from `first` through `last`. Today's counts are those at `now`. The events have
// to be in time order. Given a `release`, each day counts only the tasks that were in it at that
// day's end.
pub fn days(
  stages: Stages,
  events: [Event],
  team_zone: Zone,
  first: Date,
  last: Date,
  now: Moment,
  release: Text? = none,
) -> List<Day> {
  claim result.map(day => day.date) == first.through(last)

  // Each day counts as many tasks by column as it does by stage.
  claim every day in result { adds_up(day.counts) }

  dates = first.through(last)
  edges = pace.period_edges(team_zone, first, dates.size, 1)
  past = events[..events.partition_point(event => event.at <= now)]
  var board = Board(stages, release), applied = 0, closing_counts = List<Counts>()
  var moved_each_day = List<Set<Text>>()
  for day_end in edges[1..] {
    invariant every counts in closing_counts { adds_up(counts) }

    day_start = applied
    while applied < past.size and past[applied].at < day_end {
      board.apply(past[applied])
      applied += 1
    }

    if release is none {
      closing_counts.push(board.counts)
    } else {
      closing_counts.push(board.release_counts)
      moved_each_day.push(moved_in_release(board, past[day_start..applied], release))
    }
  }

  // A reopening after the last day takes its task out of an earlier day's `finished` too.
  for event in past[applied..] { board.apply(event) }
  finished = if release is none {
    pace.finished_between(board, edges)
  } else {
    List.filled_by(dates.size, i => moved_each_day[i].count(id => {
      board.tasks[id].finished_at is some(at) and edges[i] <= at < edges[i + 1]
    }))
  }

  List.filled_by(dates.size, i => Day {
    date: dates[i],
    counts: closing_counts[i],
    finished: finished[i],
  })
}

// Returns the release's tasks that these events put in a column. Only those can have been finished
// by them.
fn moved_in_release(board: Board, events: [Event], release: Text?) -> Set<Text> {
  var ids = Set<Text>()
  for event in events {
    if event.placement() is some(placed) and board.tasks[placed.task].is_in(release) {
      ids.add(placed.task)
    }
  }

  ids
}

spec fn adds_up(counts: Counts) -> Bool {
  counts.columns.values().sum() == counts.waiting + counts.active + counts.done + counts.canceled
}
