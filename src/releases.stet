// The routes by which a lead lists the team's releases, and its members follow them.
import json { Json }
import server/http { Request, Response, SignedIn }
import server/private_rows { Private }
import server/verbs { Verbs }
import ./access
import ./pace
import ./progress { Progress }
import ./query
import ./release { Releases }
import ./state { database, Team }

pub fn add_routes(edit router: http.Router<Text>) {
  router.write("PUT /teams/:team/releases", replace_all)
}

pub fn add_figure_routes(edit router: http.Router<Text>) {
  router.read("GET /teams/:team/releases", show)
}

data Listed is Json { releases: Releases }

fn replace_all(caller: SignedIn<Text>, request: Request, team: Str, new: Listed) -> Response {
  database.write(request, caller, (state, tx) => {
    viewer = access.admit_writer(state, tx, caller, team, :manage_team)
    state.teams.put(team, Private(team, Team { ..viewer.team(state), releases: new.releases }))
    http.json_of(200, new)
  })
}

data ReleasesResponse is Json { releases: List<Progress>, unlisted_releases: List<Text> }

fn show(caller: SignedIn<Text>, request: Request, team: Str) -> ReleasesResponse {
  query.refuse_any(request)
  now = Clock.now()
  database.read(request, state => {
    viewer = access.admit(state, caller, team, :see_figures)
    settings = viewer.team(state)
    team_zone = settings.zone()
    today = team_zone.to_local(now).date
    board = viewer.board(state, now)
    team_weeks = pace.past_weeks(board, team_zone, today)
    ReleasesResponse {
      releases: progress.of_listed(board, team_weeks, team_zone, today, settings.releases),
      unlisted_releases: progress.unlisted(board, settings.releases),
    }
  })
}
