// A team's or a release's counts at the end of each day.
import time { Date }
import zone { Zone }
import ./board { Board, Stages }
import ./counts { Counts }
import ./event { Event }
import ./pace
import ./release_tally { ReleaseTally }

pub data Day { date: Date, counts: Counts, finished: Int }

// What the days are counted from: a whole board, or one release of it.
trait Tally {
  take_event(edit self, event: Event, day_start: Moment)

  counts_now(self) -> Counts
    claim adds_up(result)

  standing_finishes(self) -> List<Moment>
}

Board is Tally {
  fn take_event(edit self, event: Event, _day_start: Moment) { @apply(event) }
  fn counts_now(self) -> Counts { @counts }
  fn standing_finishes(self) -> List<Moment> { @finishes(none) }
}

ReleaseTally is Tally {
  fn take_event(edit self, event: Event, day_start: Moment) { @apply(event, day_start) }
  fn counts_now(self) -> Counts { @counts }
  fn standing_finishes(self) -> List<Moment> { @finishes.values() }
}

// Returns the days from `first` through `last`. Today's counts are those at `now`. The events have
// to be in time order. Given a `release`, each day counts only the tasks that were in it at that
// day's end.
pub fn days(
  stages: Stages,
  events: [Event],
  team_zone: Zone,
  first: Date,
  last: Date,
  now: Moment,
  release: Text? = none,
) -> List<Day> {
  claim result.map(day => day.date) == first.through(last)

  // Each day counts as many tasks by column as it does by stage.
  claim every day in result { adds_up(day.counts) }

  dates = first.through(last)
  edges = pace.period_edges(team_zone, first, dates.size, 1)
  past = events[..events.partition_point(event => event.at <= now)]
  match release {
    none => count_days(Board(stages), past, dates, edges)
    some(name) => count_days(ReleaseTally(stages, name), past, dates, edges)
  }
}

// `edges` has when each of the dates begins, and when the last one ends.
fn count_days<T: Tally>(
  take tally: T,
  events: [Event],
  dates: [Date],
  edges: [Moment],
) -> List<Day> {
  claim result.map(day => day.date) == dates
  claim every day in result { adds_up(day.counts) }

  var applied = 0, closing_counts = List<Counts>()
  for i in 0..dates.size {
    invariant every counts in closing_counts { adds_up(counts) }

    while applied < events.size and events[applied].at < edges[i + 1] {
      tally.take_event(events[applied], edges[i])
      applied += 1
    }

    closing_counts.push(tally.counts_now())
  }

  // A reopening after the last day takes its task out of an earlier day's `finished` too.
  for event in events[applied..] { tally.take_event(event, edges[dates.size]) }
  finished = pace.finished_between(tally.standing_finishes(), edges)
  List.filled_by(dates.size, i => Day {
    date: dates[i],
    counts: closing_counts[i],
    finished: finished[i],
  })
}

spec fn adds_up(counts: Counts) -> Bool {
  counts.columns.values().sum() == counts.waiting + counts.active + counts.done + counts.canceled
}
