// The route for a team's finish dates.
import server/http { Later, Request, SignedIn }
import server/verbs { Verbs }
import ./outlook { Outlook }
import ./query
import ./team_view

pub fn add_routes(edit router: http.Router<Text>) { router.read("GET /teams/:team/forecast", show) }

type TaskCount = Size where it >= 1
data Wanted is http.Query { tasks: TaskCount? }

fn show(caller: SignedIn<Text>, request: Request, team: Str, sent: Later<Wanted>) -> Outlook {
  wanted = query.read(request, sent)
  team_view.read(caller, request, team, view => {
    (team_zone, today) = view.zone_and_today()
    outlook.of_board(view.board(), team_zone, today, wanted.tasks)
  })
}
