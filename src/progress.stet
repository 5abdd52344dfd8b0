// How far along each release is, and when it will be done.
import json { Json }
import time { Date }
import zone { Zone }
import ./board { Board }
import ./forecast { Outcome }
import ./outlook { Outlook, Subject }
import ./pace { Week }
import ./release { Release, Releases, Share }

const max_unlisted = 100

// `chance` is the percent of the forecast's trials that finish on or before `due`.
pub data Progress {
  name: Text,
  due: Date?,
  share: Share?,
  done: Size,
  forecast: Outlook,
  chance: Int?,
}

pub Progress is Json { writes_null = true }

// `releases` has the listed ones, in order of name.
pub data Overview is Json { releases: List<Progress>, unlisted_releases: List<Text> }

// `team_weeks` are the team's own past weeks.
pub fn overview(
  board: Board,
  team_weeks: [Week],
  team_zone: Zone,
  today: Date,
  listed: Releases,
) -> Overview {
  releases = listed.keys()
    .sorted()
    .map(name => of_release(board, team_weeks, team_zone, today, name, listed[name]))
  Overview { releases, unlisted_releases: unlisted(board, listed) }
}

fn of_release(
  board: Board,
  team_weeks: [Week],
  team_zone: Zone,
  today: Date,
  name: Str,
  release: Release,
) -> Progress {
  spec left = result.forecast.remaining
  claim result.name == name and result.due == release.due and result.share == release.share
  claim result.done
    == board.tasks.values().count(task => task.release == name and task.stage is :done)
  claim left == board.tasks.values()
    .count(task => task.release == name and task.stage is not :done | :canceled)

  // It says that nothing is left exactly when that's so, and has no dates past an unmapped column.
  claim (result.forecast.declined?.reason is some(:nothing_left)) == (left == 0)
  claim if result.forecast.finish_by is not none { board.unmapped_with_tasks().is_empty() }

  // With too little history it has no dates.
  claim if result.forecast.finish_by is not none {
    result.forecast.past_weeks.size >= 4
      and result.forecast.past_weeks.map(week => week.finished).sum() >= 10
  }

  // With a share it has the team's weeks, and otherwise its own.
  claim result.forecast.past_weeks
    == if release.share is none {
      pace.weeks_of_part(team_weeks, team_zone, board.finishes(name))
    } else {
      team_weeks
    }

  // Its dates are for the fewest tasks whose share covers those that are left. With no share, all
  // of its weeks' tasks are its own.
  spec needed = (100 * left).ceil_div(release.share else 100)
  claim if left > 0 {
    if outlook.outcome_for(board, result.forecast.past_weeks, needed) returns outcome {
      outlook.shows(result.forecast, outcome, today)
    }
  }

  // It has a chance whenever it has dates and is due, and the chance never contradicts them.
  claim (result.chance is none) == (release.due is none or result.forecast.finish_by is none)
  claim if result.chance is some(percent)
      and result.forecast.finish_by is some(dates)
      and release.due is some(due) {
    (percent >= 50) == (dates.p50 <= due)
      and (percent >= 85) == (dates.p85 <= due)
      and (percent >= 95) == (dates.p95 <= due)
  }

  (done, remaining) = count_tasks(board, name)
  basis = basis_of(board, team_weeks, team_zone, name, release.share)
  (outcome, subject) = basis.outcome(board, remaining)
  Progress {
    name,
    due: release.due,
    share: release.share,
    done,
    forecast: outlook.describe(outcome, subject, board, basis.weeks, remaining, today),
    chance: chance_by(outcome, today, release.due),
  }
}

// Returns how many of the release's tasks are done, and how many are open.
fn count_tasks(board: Board, name: Str) -> (Size, Size) {
  (
    board.tasks.count((_, task) => task.release == name and task.stage is :done),
    board.tasks.count((_, task) => task.release == name and task.is_open()),
  )
}

// What a release is forecast from: whose past weeks, and the percent of them that it gets.
data Basis { subject: Subject, weeks: List<Week>, share: Share }

// A release with a share gets that much of the team's pace, and one without gets all of its own.
fn basis_of(board: Board, team_weeks: [Week], team_zone: Zone, name: Str, share: Share?) -> Basis {
  if share is some(percent) {
    return Basis { subject: :team, weeks: team_weeks, share: percent }
  }

  weeks = pace.weeks_of_part(team_weeks, team_zone, board.finishes(name))
  Basis { subject: :release, weeks, share: 100 }
}

// Returns the outcome for that many open tasks, and whom a refusal speaks of.
fn Basis.outcome(self, board: Board, remaining: Size) -> (Outcome, Subject) {
  if remaining == 0 { return (:declined(:nothing_left), :release) }

  // It's done once enough tasks are finished for its share to cover what's left.
  (outlook.outcome_for(board, @weeks, (100 * remaining).ceil_div(@share)), @subject)
}

fn chance_by(outcome: Outcome, today: Date, due: Date?) -> Int? {
  :range(range) = outcome else return none
  range.chance_within(time.days_between(today, try due))
}

// Returns the first names, in order, of the other releases that have open tasks.
fn unlisted(board: Board, listed: Releases) -> List<Text> {
  // It has only releases that it should, and all of them unless it's full.
  claim result.size <= 100 and every name in result { is_unlisted(board, listed, name) }
  claim every name: Text {
    if is_unlisted(board, listed, name) { result.has(name) or result.size == 100 }
  }

  var names = Set<Text>()
  for _, task in board.tasks {
    invariant every name: Text {
      if names.has(name) { is_unlisted(board, listed, name) }
    }

    invariant every id, seen in board.tasks {
      if not _rest.has(id) and seen.is_open() and seen.release is some(name) {
        listed.has(name) or names.has(name)
      }
    }

    if task.is_open() and task.release is some(name) and not listed.has(name) { names.add(name) }
  }

  copy names.keys().sorted().first_items(max_unlisted)
}

spec fn is_unlisted(board: Board, listed: Releases, name: Text) -> Bool {
  not listed.has(name)
    and any _, task in board.tasks { task.release == name and task.stage is not :done | :canceled }
}
