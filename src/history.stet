// The route for a team's work-in-progress history.
import error
import json { Json }
import time { Date }
import server/http { Later, Request, SignedIn }
import server/verbs { Verbs }
import ./counts { Counts }
import ./daily { Day }
import ./event { ReleaseName }
import ./query
import ./team_view

const usual_days = 30
const max_days = 366

pub fn add_routes(edit router: http.Router<Text>) { router.read("GET /teams/:team/history", show) }

data Wanted is http.Query { from: Date?, to: Date?, release: ReleaseName? }

data DayResponse is Json {
  date: Date,
  waiting: Int,
  active: Int,
  done: Int,
  canceled: Int,
  in_progress: Int,
  blocked: Int,
  finished: Int,
  columns: Map<Text, Int>,
}

data HistoryResponse is Json { days: List<DayResponse> }

fn show(
  caller: SignedIn<Text>,
  request: Request,
  team: Str,
  sent: Later<Wanted>,
) -> HistoryResponse {
  wanted = query.read(request, sent)
  team_view.read(caller, request, team, view => {
    (team_zone, today) = view.zone_and_today()
    (first, last) = wanted.range(today)
    (stages, events) = (view.settings.stages, view.viewer.events(view.state))
    days = daily.days(stages, events, team_zone, first, last, view.now, wanted.release)
    HistoryResponse { days: days.map(describe) }
  })
}

fn Wanted.range(self, today: Date) -> (Date, Date) {
  last = @to else today
  error.check(last <= today, "`to` is in the future")
  first = error.check_field("to", @from else last.plus_days(1 - usual_days), "is too early")
  error.check(first <= last, "`from` is after the last day")
  error.check(time.days_between(first, last) < max_days, "ask for at most {max_days} days at once")
  (first, last)
}

fn describe(day: Day) -> DayResponse {
  Counts { waiting, active, done, canceled, in_progress, blocked, .. } = day.counts
  var columns = copy day.counts.columns
  columns.retain((_, count) => count > 0)
  DayResponse {
    date: day.date,
    waiting,
    active,
    done,
    canceled,
    in_progress,
    blocked,
    finished: day.finished,
    columns,
  }
}
