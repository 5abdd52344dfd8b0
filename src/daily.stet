// The board's counts at the end of each day.
import time { Date }
import zone { Zone }
import ./board { Board, Counts, Stages }
import ./event { Event }
import ./pace

pub data Day { date: Date, counts: Counts, finished: Int }

// Returns the days from `first` through `last`. Today's counts are those at `now`. The events have
// to be in time order.
pub fn days(
  stages: Stages,
  events: [Event],
  team_zone: Zone,
  first: Date,
  last: Date,
  now: Moment,
) -> List<Day> {
  claim result.map(day => day.date) == first.through(last)

  // Each day counts as many tasks by column as it does by stage.
  claim every day in result { adds_up(day.counts) }

  dates = first.through(last)
  edges = pace.period_edges(team_zone, first, dates.size, 1)
  past = events[..events.partition_point(event => event.at <= now)]
  var board = Board(stages), applied = 0, closing_counts = List<Counts>()
  for day_end in edges[1..] {
    invariant every counts in closing_counts { adds_up(counts) }

    while applied < past.size and past[applied].at < day_end {
      board.apply(past[applied])
      applied += 1
    }

    closing_counts.push(board.counts)
  }

  // A reopening after the last day takes its task out of an earlier day's `finished` too.
  for event in past[applied..] { board.apply(event) }
  finished = pace.finished_between(board, edges)
  List.filled_by(dates.size, i => Day {
    date: dates[i],
    counts: closing_counts[i],
    finished: finished[i],
  })
}

spec fn adds_up(counts: Counts) -> Bool {
  counts.columns.values().sum() == counts.waiting + counts.active + counts.done
}
