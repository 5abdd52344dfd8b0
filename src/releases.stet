// The routes by which a lead lists the team's releases, and its members follow them.
import json { Json }
import server/http { Request, Response, SignedIn }
import server/private_rows { Private }
import server/verbs { Verbs }
import ./access
import ./pace
import ./progress { Overview }
import ./query
import ./release { Releases }
import ./state { database, Team }
import ./team_view

pub fn add_routes(edit router: http.Router<Text>) {
  router.write("PUT /teams/:team/releases", replace_all)
}

pub fn add_figure_routes(edit router: http.Router<Text>) {
  router.read("GET /teams/:team/releases", show)
}

data Listed is Json { releases: Releases }

fn replace_all(caller: SignedIn<Text>, request: Request, team: Str, new: Listed) -> Response {
  database.write(request, caller, (state, tx) => {
    viewer = access.admit_writer(state, tx, caller, team, :manage_team)
    state.teams.put(team, Private(team, Team { ..viewer.team(state), releases: new.releases }))
    http.json_of(200, new)
  })
}

fn show(caller: SignedIn<Text>, request: Request, team: Str) -> Overview {
  query.refuse_any(request)
  team_view.read(caller, request, team, view => {
    (team_zone, today) = view.zone_and_today()
    board = view.board()
    team_weeks = pace.past_weeks(board, team_zone, today)
    progress.overview(board, team_weeks, team_zone, today, view.settings.releases)
  })
}
