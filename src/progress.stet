// How far along each release is, and when it will be done.
import json { Json }
import time { Date }
import zone { Zone }
import ./board { Board }
import ./forecast { Outcome }
import ./outlook { Outlook, Subject }
import ./pace { Week }
import ./release { Release, Releases, Share }

const max_unlisted = 100

// `chance` is the percent of the forecast's trials that finish on or before `due`.
pub data Progress {
  name: Text,
  due: Date?,
  share: Share?,
  done: Size,
  forecast: Outlook,
  chance: Int?,
}

pub Progress is Json { writes_null = true }

// Returns the listed releases in order of name. `team_weeks` are the team's own past weeks.
pub fn of_listed(
  board: Board,
  team_weeks: [Week],
  team_zone: Zone,
  today: Date,
  listed: Releases,
) -> List<Progress> {
  listed.keys()
    .sorted()
    .map(name => of_release(board, team_weeks, team_zone, today, name, listed[name]))
}

fn of_release(
  board: Board,
  team_weeks: [Week],
  team_zone: Zone,
  today: Date,
  name: Str,
  release: Release,
) -> Progress {
  var finishes = List<Moment>(), remaining = 0
  for _, task in board.tasks {
    if task.release != name { continue }
    if task.finished_at is some(at) { finishes.push(at) } else { remaining += 1 }
  }

  // With a share, it's done once the team has finished enough tasks for that share to cover it.
  (past_weeks, tasks) = if release.share is some(share) {
    (copy team_weeks, (remaining * 100).ceil_div(share))
  } else {
    (pace.weeks_of_part(team_weeks, team_zone, finishes), remaining)
  }

  outcome: Outcome = if remaining == 0 {
    :declined(:nothing_left)
  } else {
    outlook.predict(board, past_weeks, tasks)
  }

  chance = if outcome is :range(range) and release.due is some(due) {
    some(range.chance_within(time.days_between(today, due)))
  } else {
    none
  }

  subject: Subject = if release.share is none or remaining == 0 { :release } else { :team }
  Progress {
    name,
    due: release.due,
    share: release.share,
    done: finishes.size,
    forecast: outlook.describe(outcome, subject, board, past_weeks, remaining, today),
    chance,
  }
}

// Returns the first names, in order, of the other releases that have unfinished tasks.
pub fn unlisted(board: Board, listed: Releases) -> List<Text> {
  var names = Set<Text>()
  for _, task in board.tasks {
    if task.stage is not :done and task.release is some(name) and not listed.has(name) {
      names.add(name)
    }
  }

  copy names.keys().sorted().first_items(max_unlisted)
}
