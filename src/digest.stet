// The route for the morning digest.
import format { Flat }
import json { Json }
import time { Date }
import server/http { Request, SignedIn }
import server/verbs { Verbs }
import ./aging
import ./outlook { Outlook }
import ./progress { Overview }
import ./query
import ./state { max_columns, max_events }
import ./task_list { TaskResponse }
import ./team_view { TeamView }

const max_listed = 1000

pub fn add_routes(edit router: http.Router<Text>) { router.read("GET /teams/:team/digest", show) }

data AgeLimit { seconds: Int, basis: aging.Basis, samples: Int }

// How many more events the team may save, and how many more columns they may name.
data Room { events: Int, columns: Int }

// `old_tasks` has the oldest first. If there are too many to list, `old_task_count` says so.
data Digest {
  date: Date,
  last_event_at: Moment?,
  room: Room,
  in_progress: Int,
  blocked: Int,
  unmapped_columns: List<Text>,
  age_limit: AgeLimit,
  old_task_count: Int,
  old_tasks: List<TaskResponse>,
  forecast: Outlook,
  overview: Flat<Overview>,
}

Digest is Json { writes_null = true }

fn show(caller: SignedIn<Text>, request: Request, team: Str) -> Digest {
  query.refuse_any(request)
  team_view.read(caller, request, team, describe)
}

fn describe(view: TeamView) -> Digest {
  TeamView { state, viewer, settings, now } = view
  (team_zone, today) = view.zone_and_today()
  board = view.board()
  limit = aging.limit(board, now)
  old_ids = aging.older_than(board, limit.age)
  forecast = outlook.of_board(board, team_zone, today)
  overview = progress.overview(board, forecast.past_weeks, team_zone, today, settings.releases)
  Digest {
    date: today,
    last_event_at: viewer.last_event_at(state, now),
    room: Room {
      events: max_events - state.events.count_under(viewer.team_id()),
      columns: max_columns - state.columns.count_under(viewer.team_id()),
    },
    in_progress: board.counts.in_progress,
    blocked: board.counts.blocked,
    unmapped_columns: board.unmapped_columns(),
    age_limit: AgeLimit {
      seconds: limit.age.seconds(),
      basis: limit.basis,
      samples: limit.samples,
    },
    old_task_count: old_ids.size,
    old_tasks: old_ids.first_items(max_listed)
      .map(id => task_list.describe(view, id, board.tasks[id])),
    forecast,
    overview: Flat(overview),
  }
}
