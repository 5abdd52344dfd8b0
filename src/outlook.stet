// Turns a board into finish dates, or the reason that it has none.
import json { Json }
import time { Date }
import zone { Zone }
import ./board { Board }
import ./forecast { Obstacle, Outcome, max_weeks_ahead, min_finished, min_weeks }
import ./pace { Week }

// The dates by which 50%, 85% and 95% of the trials finished.
pub data Dates { p50: Date, p85: Date, p95: Date }
pub data Declined { reason: Obstacle, message: Text }

// It has either `finish_by` or `declined`.
pub data Outlook is Json {
  remaining: Size,
  finish_by: Dates? = none,
  declined: Declined? = none,
  past_weeks: List<Week>,
}

// Forecasts `tasks` more tasks, or else all of those on the board that are open.
pub fn of_board(board: Board, team_zone: Zone, today: Date, tasks: Size? = none) -> Outlook {
  claim (result.finish_by is none) == (result.declined is not none)
  claim if result.finish_by is not none {
    result.past_weeks.size >= 4 and result.past_weeks.map(week => week.finished).sum() >= 10
  }

  // It forecasts the tasks that aren't done or canceled, from this board's past weeks.
  claim result.remaining
    == (tasks else board.tasks.values().count(task => task.stage is not :done | :canceled))
  claim result.past_weeks == pace.past_weeks(board, team_zone, today)

  // Unless a task is in an unmapped column, it has that forecast's range as dates, or its reason.
  claim if board.unmapped_with_tasks().is_empty() {
    shows(
      result,
      forecast.predict(result.past_weeks.map(week => week.finished), result.remaining),
      today,
    )
  } else {
    result.declined?.reason is some(:unmapped_with_tasks)
  }

  // No date is already upon us, and a surer one is never earlier.
  claim if result.finish_by is some(dates) { today < dates.p50 <= dates.p85 <= dates.p95 }

  past_weeks = pace.past_weeks(board, team_zone, today)
  remaining = tasks else (board.counts.waiting + board.counts.active)
  describe(outcome_for(board, past_weeks, remaining), :team, board, past_weeks, remaining, today)
}

// Returns the range for that many of the board's tasks, or what stands in its way.
pub fn outcome_for(board: Board, past_weeks: [Week], tasks: Size) -> Outcome {
  // An unmapped column may be a done one, and then both the pace and the work left would be wrong.
  if not board.unmapped_with_tasks().is_empty() { return :declined(:unmapped_with_tasks) }
  forecast.predict(past_weeks.map(week => week.finished), tasks)
}

// Whose weeks or tasks a refusal's message speaks of.
pub type Subject = team | release

pub fn describe(
  outcome: Outcome,
  subject: Subject,
  board: Board,
  take past_weeks: List<Week>,
  remaining: Size,
  today: Date,
) -> Outlook {
  claim shows(result, outcome, today)
  claim result.remaining == remaining and result.past_weeks == old past_weeks

  match outcome {
    :range(range) => {
      dates = Dates {
        p50: days_after(today, range.p50),
        p85: days_after(today, range.p85),
        p95: days_after(today, range.p95),
      }

      Outlook { remaining, finish_by: dates, past_weeks }
    }
    :declined(reason) => {
      weekly = past_weeks.map(week => week.finished)
      declined = Declined { reason, message: explain(reason, subject, board, weekly) }
      Outlook { remaining, declined, past_weeks }
    }
  }
}

// Whether the outlook has the outcome's range as dates, or its reason.
pub spec fn shows(outlook: Outlook, outcome: Outcome, today: Date) -> Bool {
  match outcome {
    :range(range) => outlook.declined is none
      and outlook.finish_by is some(dates)
      and time.days_between(today, dates.p50) == range.p50
      and time.days_between(today, dates.p85) == range.p85
      and time.days_between(today, dates.p95) == range.p95
    :declined(reason) => outlook.finish_by is none and outlook.declined?.reason == reason
  }
}

fn days_after(today: Date, days: Int) -> Date {
  today.plus_days(days) else panic("ten years from today is a date")
}

fn explain(reason: Obstacle, subject: Subject, board: Board, weekly: [Size]) -> Text {
  match reason {
    :unmapped_with_tasks =>
      "A lead has to map these columns first: {board.unmapped_with_tasks().join(", ")}."
    :too_few_weeks =>
      "A forecast needs {min_weeks} whole weeks of history, and the {subject} has {weekly.size}. "
        + "Weeks are counted from the {subject}'s first finished task."
    :too_few_finished => "A forecast needs {min_finished} finished tasks, and the last {weekly.size} whole weeks have {weekly.sum()}."
    :nothing_left if subject is :release => "The release has no unfinished tasks."
    :nothing_left if board.counts.canceled > 0 => "Every task is done or canceled."
    :nothing_left => "Every task is done."
    :too_far_off => "At the {subject}'s recent pace, this could take over {max_weeks_ahead} weeks."
  }
}
